import test_tabs { BrowserTab, becomes_true, css, open_tab, wait }
import ./helpers { climb_at_once, note, thread }

with test_tabs

fn clock(tab: BrowserTab) -> Text { tab.texts(css(".clock")).join("") }

test "Pip takes her time, and the verdict comes when she's done" {
  set_time_limit(120s)
  tab = open_tab("/")
  tab.set_frame_rate(25)
  thread(tab, "Violet Sky")
  expect clock(tab) == "11:45 15 minutes to noon" and tab.is_visible("Pip needs a gap of 2")
  tab.click("Send Pip up")
  wait(1700ms)
  expect clock(tab) == "11:48 12 minutes to noon" and note(tab) == ""
  expect tab.count(css(".breakfast")) == 0
  wait(1600ms)
  expect tab.texts(css(".orders .state")) == ["lined up", "served"]
  expect tab.texts(css(".tag.served")) == ["4 W"]
  wait(3400ms)
  expect tab.count(css(".breakfast")) == 2 and tab.count(css(".pointer")) == 0
  expect tab.count(css(".confetti")) == 1
  expect clock(tab) == "11:54 6 minutes to noon"
  expect note(tab)
    == "Breakfast is served! / The last plate arrived at 11:54, 6 minutes before noon."
}

test "a failed climb marks the step that's to blame, until the stair is changed" {
  tab = open_tab("/")
  tab.click("Take off Rose")
  thread(tab, "Sky")
  climb_at_once(tab)
  expect note(tab).starts_with("Cat's balcony is missed")
  expect tab.texts(css(".culprit b")) == ["Sky"] and clock(tab).starts_with("11:50")

  // The ring is on the cat's balcony, in the seventh column and four of nine rows up.
  expect tab.attribute(css(".trouble"), "transform") == "translate(192 300)"
  expect tab.count(css(".pointer")) == 1 and tab.count(css(".confetti")) == 0
  tab.click("Undo")
  expect note(tab) == "" and tab.count(css(".culprit")) == 0 and clock(tab).starts_with("11:45")
}

// A tower with just these steps on its pole, once Pip has climbed them.
fn climbed(number: Int, stair: Str) -> BrowserTab {
  tab = open_tab("/?tower={number}")
  if tab.is_enabled("Clear") { tab.click("Clear") }
  thread(tab, stair)
  climb_at_once(tab)
  tab
}

test "a step that's level with a missed balcony is to blame, and not the one above it" {
  tab = climbed(1, "Apricot Sky Rose")
  expect note(tab)
    == "Cat's balcony is missed / Sky is level with it at height 4, but doesn't pass west."
  expect tab.texts(css(".culprit b")) == ["Sky"] and clock(tab).starts_with("11:50")
}

test "changing the stair calls Pip back" {
  tab = open_tab("/")
  tab.click("Send Pip up")
  wait(2s)
  tab.click("Clear")
  wait(10s)
  expect note(tab) == "" and clock(tab).starts_with("11:45")
  tab.click("Send Pip up")
  expect note(tab).starts_with("The stair runs out")
}

test "a double click doesn't skip the climb" {
  tab = open_tab("/")
  tab.double_click("Send Pip up")
  expect note(tab) == "" and tab.is_visible("Skip ahead")
}

test "a double click on Skip ahead doesn't start the climb again" {
  tab = open_tab("/")
  tab.click("Send Pip up")
  wait(1s)
  tab.double_click("Skip ahead")
  expect note(tab).starts_with("The stair runs out")
}

type Gesture = click | double_click | held_c | held_enter | held_space

fn hold(tab: BrowserTab, key: Str) {
  tab.focus(css(".send"))
  tab.key_down(key)
  tab.key_repeat(key)
  tab.key_up(key)
}

test "any one gesture sends Pip up or skips ahead, and never both" {
  set_time_limit(120s)
  gesture = each(Gesture.all)
  tab = open_tab("/")
  tab.set_frame_rate(4)
  for label in ["Skip ahead", "Send Pip up", "Skip ahead"] {
    match gesture {
      :click => tab.click(css(".send"))
      :double_click => tab.double_click(css(".send"))
      :held_c => hold(tab, "c")
      :held_enter => hold(tab, "enter")
      :held_space => hold(tab, "space")
    }

    wait(1s)
    expect tab.texts(css(".send")) == [label]
  }
}

test "someone who wants less motion gets the verdict at once" {
  tab = open_tab("/")
  tab.set_reduced_motion(true)
  tab.click("Send Pip up")
  expect note(tab).starts_with("The stair runs out")
}

test "the clock runs on to the minute at which a cloud is gone" {
  tab = open_tab("/?tower=3")
  expect tab.texts(css(".melts")) == ["till 11:54", "till 11:48"]
  thread(tab, "Butter Apricot")
  climb_at_once(tab)
  expect note(tab).starts_with("Apricot has melted") and clock(tab).starts_with("11:49")
  expect tab.count(css(".cloud-slice.gone")) == 4
    and tab.count(css(".block.gone.tint-apricot")) == 1
  expect tab.count(css(".balloon")) == 1
}

test "a low ceiling blames the step overhead, and is marked on the step below" {
  tab = open_tab("/?tower=7")
  thread(tab, "Apricot Rose")
  tab.click("Flip Rose")
  expect tab.texts(css(".threaded .place")) == ["5 S at 11:50", "2 NE at 11:47"]
  expect tab.attribute("Flip Rose", "aria-pressed") == "true"
  climb_at_once(tab)
  expect tab.texts(css(".culprit b")) == ["Rose"] and tab.count(css(".trouble rect")) == 1
  expect (tab.attribute(css(".trouble"), "transform") else "").starts_with("translate(32 441.8")
}

test "a balcony that's reached at noon isn't served" {
  tab = open_tab("/?tower=6")
  thread(tab, "Rose Butter Mint")
  climb_at_once(tab)
  expect note(tab).starts_with("Noon has struck") and clock(tab) == "12:00 noon"
  expect tab.count(css(".breakfast")) == 0
}

test "a cloud is still there in its last minute" {
  tab = open_tab("/?tower=3")
  thread(tab, "Apricot Sky")
  climb_at_once(tab)
  expect clock(tab).starts_with("11:48") and tab.count(css(".gone")) == 0
}

test "breakfast arrives with Pip, and not a minute before" {
  tab = open_tab("/")
  tab.set_frame_rate(10)
  tab.click("Send Pip up")
  expect becomes_true(10s, () => tab.count(css(".breakfast")) == 1)
  expect clock(tab).starts_with("11:51")
}

test "holding a step in a winning place calls Pip back, and doesn't win" {
  tab = open_tab("/")
  tab.set_frame_rate(4)
  thread(tab, "Sky Violet")
  tab.click("Send Pip up")
  tab.press_in("Move Sky", "space")
  expect tab.is_visible("Skip ahead")
  tab.press("up")
  expect tab.is_visible("Send Pip up")
  wait(10s)
  expect note(tab) == "" and tab.count(css("a.solved")) == 0
}
