import test_tabs { BrowserTab, css, open_blank_tab, open_tab, wait }
import ./helpers { advise, climb_at_once, heading, note, on_pole, open_copy_of, thread }
import ./windows { WindowSize, are_apart, is_in_sight, open_in, phones }

with test_tabs

const long_advice =
  "Start with the widest cloud, then turn back on the narrow one, and mind the clock!"

const advice_refused = "That change wasn't made / Advice is one line of up to 80 characters."

// The advice is still being typed, so the next click leaves its field.
fn typing_too_much(tower: Int) -> BrowserTab {
  tab = open_copy_of(tower)
  tab.set_frame_rate(4)
  tab.type("Advice", long_advice)
  tab
}

fn click_and_wait(tab: BrowserTab, control: Str) {
  tab.click(control)
  wait(1s)
}

test "a refusal stays in front of the verdict that the same click asked for" {
  tab = typing_too_much(6)
  click_and_wait(tab, "Send Pip up")
  expect note(tab) == advice_refused
  wait(10s)
  expect note(tab) == advice_refused and tab.value("Advice") == ""
  tab.click("Close")
  expect note(tab).starts_with("The stair runs out")
}

test "a refusal is shown after the cloud that the same click added" {
  tab = typing_too_much(6)
  click_and_wait(tab, "Add a cloud")
  expect note(tab) == advice_refused and tab.count(css(".recipe")) == 7
}

test "a refusal is shown on the tower that the same click opened" {
  tab = typing_too_much(6)
  click_and_wait(tab, "Tower 2")
  expect note(tab) == advice_refused and heading(tab) == "2. Two Orders of Toast"
}

test "a name's refusal stays in front of the hint that the same click asked for" {
  tab = open_copy_of(6)
  tab.type("Name", "Happy birthday to you, Grandma!")
  click_and_wait(tab, "Hint")
  expect note(tab)
    == "That change wasn't made / A name has 1 to 30 characters, and can't be all spaces."
  expect tab.value("Name") == "Overslept"
  tab.click("Close")
  expect note(tab) == "Hint / Thread Violet next, and flip it."
}

test "on a small phone, a refusal doesn't cover the field that's being typed in" {
  tab = open_copy_of(6)
  tab.resize(360, 640)
  advise(tab, long_advice)
  wait(1s)
  expect note(tab) == advice_refused and tab.is_focused("Advice")
  expect is_in_sight(tab, ".note, :focus", (360, 640))
  expect are_apart(tab, ":focus", ".note, .pictures, .tools")
}

table Press    | window: WindowSize {
  double_click | (1280, 551)
  click        | (820, 1400)
  tap          | (360, 640)
}

// One of each kind that the Puzzle tab has in reach, apart from those that open something.
const controls: List<Text> = [
  "Send Pip up", "Hint", "Undo", "Redo", "Clear", "Add a cloud", "Add a balcony", "Remove Rose",
  "Remove Cat", "Rose is lopsided", "Copy the tower last played", "Stair", "Name", "Tower 2",
  "Make a tower", "Turn the view left", "Do it for me", "Close",
]

// Types in Advice, in a browser of its own, and leaves it by pressing the control.
fn leave_by(press: Press, control: Str, typed: Str) -> BrowserTab {
  tab = open_in(press.window, "/?workshop", has_touch: press == :tap, browser: "typed {typed.size}")
  tab.set_frame_rate(4)

  // This gives Undo, Redo and Clear something to do.
  tab.click("Stair")
  thread(tab, "Rose Sky")
  tab.click("Undo")
  tab.click("Puzzle")
  if control is "Do it for me" | "Close" { tab.click("Hint") }
  tab.focus("Advice")
  tab.paste("Advice", typed)

  // On a phone, this puts a control of the lists just where the note is going to be.
  tab.scroll_by(css(".tower"), 0.0, tab.bounding_box(control).y - 470.0)
  match press {
    :double_click => tab.double_click(control)
    :click => tab.click(control)
    :tap => tab.tap(control)
  }

  wait(1s)
  tab
}

test "any press that leaves refused text does just what it would have, behind the refusal" {
  set_time_limit(240s)
  (press, control) = (each(Press.all), each(controls))
  usual = leave_by(press, control, "").screen()
  tab = leave_by(press, control, long_advice)
  expect note(tab) == advice_refused and is_in_sight(tab, ".note", press.window)
  tab.press_in("Close", "enter")
  expect tab.screen() == usual
}

test "a refusal outlasts the choice in a list that the press opened, and goes at the next move" {
  tab = typing_too_much(6)
  click_and_wait(tab, "Cat's height")
  tab.type("Cat's height", "12")
  expect note(tab) == advice_refused and tab.is_focused("Rabbit's height")
  tab.click("Undo")
  expect note(tab) == ""
}

test "after any way of leaving the field, a later key or click is another move" {
  (way, is_by_key) = (each("enter", "tab", "Stair", "Send Pip up"), each(false, true))
  tab = typing_too_much(6)
  if way is "enter" | "tab" { tab.press(way) } else { click_and_wait(tab, way) }
  expect note(tab) == advice_refused
  if is_by_key { tab.press_in("Share", "h") } else { tab.click("Hint") }
  expect note(tab) == "Hint / Thread Violet next, and flip it."
}

test "so is a drag, by the mouse or by a finger" {
  tab = typing_too_much(6)
  click_and_wait(tab, "Stair")
  expect note(tab) == advice_refused
  if each(false, true) {
    tab.finger_down("Move Rose", 5.0, 5.0)
    wait(1s)
    tab.finger_move(css(".threaded"), 100.0, 100.0)
    wait(1s)
    tab.finger_up()
  } else {
    tab.drag("Move Rose", css(".threaded"))
  }

  expect on_pole(tab) == "Rose" and note(tab) == ""
}

test "a press that's itself refused gives both reasons, and one with no way up gets its hint" {
  tab = typing_too_much(12)
  click_and_wait(tab, "Add a cloud")
  expect note(tab) == "{advice_refused} A tower has at most 10 clouds."
  tab.type("Pip's start", "11:58")
  tab.type("Advice", long_advice)
  click_and_wait(tab, "Hint")
  expect note(tab) == advice_refused
  tab.click("Close")
  expect note(tab).starts_with("Hint / There's no way up")
}

test "the end of a climb doesn't take away a refusal that came during it" {
  tab = open_copy_of(12)
  tab.set_frame_rate(4)
  tab.click("Stair")
  thread(tab, "Violet")
  tab.click("Puzzle")
  tab.click("Send Pip up")
  tab.click("Add a cloud")
  expect tab.is_visible("Skip ahead")
  wait(10s)
  expect note(tab) == "That change wasn't made / A tower has at most 10 clouds."
  tab.click("Close")
  expect note(tab).starts_with("The stair runs out")
}

test "a dialog that the press opens in front of a refusal gives it too" {
  set_time_limit(120s)
  (control, window) = (each("Share", "How to play"), each(phones))
  tab = typing_too_much(6)
  tab.resize(window.0, window.1)
  click_and_wait(tab, control)
  expect tab.has_text(css("dialog"), "Advice is one line of up to 80 characters.")
  expect is_in_sight(tab, "dialog .reason", window)
  expect tab.bounding_box(css("dialog .reason")).y > tab.bounding_box(css("dialog")).y
  tab.press("escape")
  expect note(tab) == advice_refused
}

test "on a phone, a refusal never covers the field that the typing goes on in" {
  set_time_limit(120s)
  window = each(phones)
  tab = open_copy_of(6)
  tab.resize(window.0, window.1)
  for (field, key) in [("Name", "enter"), ("Name", "tab"), ("Advice", "enter"), ("Advice", "tab")] {
    tab.paste(field, long_advice)
    tab.scroll_by(css(".tower"), 0.0, -5000.0)
    tab.press(key)
    wait(1s)
    expect is_in_sight(tab, ".note, :focus", window)
    expect are_apart(tab, ":focus", ".note, .pictures, .tools")
    tab.click("Close")
  }
}

test "a refusal doesn't follow the maker Back, or Forward again" {
  set_time_limit(120s)
  (target, is_tap) = (each("Name", "Stair", css("h2")), each(false, true))
  tab = open_blank_tab()
  if is_tap { tab.add_touch_screen() }
  tab.set_frame_rate(4)
  tab.visit("/?tower=6")
  tab.click("Make a tower")
  tab.type("Advice", long_advice)
  if is_tap { tab.tap(target) } else { tab.click(target) }
  wait(1s)
  expect note(tab) == advice_refused
  tab.back()
  expect heading(tab) == "6. Overslept" and note(tab) == ""
  tab.forward()
  expect heading(tab) == "The workshop" and note(tab) == "" and tab.value("Advice") == ""
}

test "a refusal that a tower's link brought along doesn't come Back to the workshop" {
  tab = typing_too_much(6)
  click_and_wait(tab, "Tower 2")
  expect heading(tab) == "2. Two Orders of Toast" and note(tab) == advice_refused
  tab.back()
  expect heading(tab) == "The workshop" and note(tab) == ""
}

// The moves that begin with no key or press in this page, and the tower that each ends on.
table Outside           | heading: Str {
  back                  | "6. Overslept"
  forward               | "2. Two Orders of Toast"
  change_in_another_tab | "The workshop"
}

test "however the field was left, a move from outside the page leaves no refusal anywhere" {
  set_time_limit(240s)
  move = each(Outside.all)
  way = each("enter", "tab", "twice", "Name", "Cat's height", "Hint", "Share", "How to play")
  tab = open_copy_of(6)
  tab.resize(1280, 800)
  tab.set_frame_rate(4)
  tab.click("Tower 2")
  tab.back()
  tab.type("Advice", long_advice)
  match way {
    "enter" | "tab" => tab.press(way)
    "twice" => tab.double_click("Name")
    else => tab.click(way)
  }

  wait(1s)
  expect tab.has_text(css("body"), "That change wasn't made")
  match move {
    :back => tab.back()
    :forward => tab.forward()
    :change_in_another_tab => open_tab("/?workshop").click("Add a cloud")
  }

  expect tab.texts(css(".brief h2")) == [move.heading]
  expect not tab.has_text(css("body"), "That change wasn't made")
}

test "a double click on Close puts away a refusal, and not the verdict behind it" {
  tab = open_copy_of(12)
  climb_at_once(tab)
  tab.click("Add a cloud")
  expect note(tab) == "That change wasn't made / A tower has at most 10 clouds."
  tab.double_click("Close")
  expect note(tab)
    == "The stair runs out / It ends at height 0, south. "
      + "Cat is still waiting at height 8, south-east."
  tab.click("Close")
  expect note(tab) == ""
}

test "a later refusal takes an earlier one's place, and a change clears it" {
  tab = open_copy_of(12)
  tab.click("Add a cloud")
  tab.click("Add a balcony")
  expect note(tab) == "That change wasn't made / A tower has at most 4 balconies."
  tab.click("Remove Rose")
  expect note(tab) == ""
}

test "a press has only one move, so a second choice in its list clears the refusal" {
  tab = typing_too_much(6)
  click_and_wait(tab, "Pip's gap")
  tab.type("Pip's gap", "3")
  expect note(tab) == advice_refused
  tab.type("Pip's gap", "4")
  expect note(tab) == ""
}
