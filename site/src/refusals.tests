import test_tabs { BrowserTab, css, open_blank_tab, wait }
import ./helpers { advise, heading, is_in_sight, note, open_copy_of }

with test_tabs

const long_advice =
  "Start with the widest cloud, then turn back on the narrow one, and mind the clock!"

const advice_refused = "That change wasn't made / Advice is one line of up to 80 characters."

// The advice is still being typed, so the next click leaves its field.
fn typing_too_much(tower: Int) -> BrowserTab {
  tab = open_copy_of(tower)
  tab.set_frame_rate(4)
  tab.type("Advice", long_advice)
  tab
}

fn click_and_wait(tab: BrowserTab, control: Str) {
  tab.click(control)
  wait(1s)
}

test "a refusal stays in front of the verdict that the same click asked for" {
  tab = typing_too_much(6)
  click_and_wait(tab, "Send Pip up")
  expect note(tab) == advice_refused
  wait(10s)
  expect note(tab) == advice_refused and tab.value("Advice") == ""
  tab.click("Close")
  expect note(tab).starts_with("The stair runs out")
}

test "a refusal is shown after the cloud that the same click added" {
  tab = typing_too_much(6)
  click_and_wait(tab, "Add a cloud")
  expect note(tab) == advice_refused and tab.count(css(".recipe")) == 7
}

test "a refusal is shown on the tower that the same click opened" {
  tab = typing_too_much(6)
  click_and_wait(tab, "Tower 2")
  expect note(tab) == advice_refused and heading(tab) == "2. Two Orders of Toast"
}

test "a name's refusal stays in front of the hint that the same click asked for" {
  tab = open_copy_of(6)
  tab.type("Name", "Happy birthday to you, Grandma!")
  click_and_wait(tab, "Hint")
  expect note(tab)
    == "That change wasn't made / A name has 1 to 30 characters, and can't be all spaces."
  expect tab.value("Name") == "Overslept"
  tab.click("Close")
  expect note(tab) == "Hint / Thread Violet next, and flip it."
}

test "on a small phone, a refusal doesn't cover the field that's being typed in" {
  tab = open_copy_of(6)
  tab.resize(360, 640)
  advise(tab, long_advice)
  wait(1s)
  expect note(tab) == advice_refused and tab.is_focused("Advice")
  expect is_in_sight(tab, ".note, :focus", (360, 640))
  field = tab.bounding_box("Advice")
  expect not tab.bounding_boxes(css(".note, .pictures, .tools")).any(it => it.overlaps(field))
}
