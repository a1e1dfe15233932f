import test_tabs { BrowserTab, css, open_tab, wait }
import ./helpers { climb_at_once, note, thread }

with test_tabs

fn clock(tab: BrowserTab) -> Text { tab.texts(css(".clock")).join("") }

test "Pip takes her time, and the verdict comes when she's done" {
  tab = open_tab("/")
  thread(tab, "Violet Sky")
  expect clock(tab) == "11:45 15 minutes to noon" and tab.is_visible("Pip needs a gap of 2")
  tab.click("Send Pip up")
  wait(1700ms)
  expect clock(tab) == "11:48 12 minutes to noon" and note(tab) == ""
  expect tab.count(css(".terrace.served")) == 0
  wait(1600ms)
  expect tab.texts(css(".orders .state")) == ["lined up", "served"]
  expect tab.texts(css(".terrace.served .tag")) == ["4 W"]
  wait(3400ms)
  expect tab.count(css(".terrace.served")) == 2 and tab.count(css(".pointer")) == 0
  expect clock(tab) == "11:54 6 minutes to noon"
  expect note(tab)
    == "Breakfast is served! / The last plate arrived at 11:54, 6 minutes before noon."
}

test "a failed climb marks the step that's to blame, until the stair is changed" {
  tab = open_tab("/")
  tab.click("Take off Rose")
  thread(tab, "Sky")
  climb_at_once(tab)
  expect note(tab).starts_with("Cat's balcony is missed")
  expect tab.texts(css(".culprit b")) == ["Sky"] and clock(tab).starts_with("11:50")

  // The ring is on the cat's balcony, in the seventh column and four of nine rows up.
  expect tab.attribute(css(".trouble"), "transform") == "translate(192 300)"
  expect tab.count(css(".pointer")) == 1
  tab.click("Undo")
  expect note(tab) == "" and tab.count(css(".culprit")) == 0 and clock(tab).starts_with("11:45")
}

test "changing the stair calls Pip back" {
  tab = open_tab("/")
  tab.click("Send Pip up")
  wait(2s)
  tab.click("Clear")
  wait(10s)
  expect note(tab) == "" and clock(tab).starts_with("11:45")
  tab.click("Send Pip up")
  expect note(tab).starts_with("The stair runs out")
}

test "a double click doesn't skip the climb" {
  tab = open_tab("/")
  tab.double_click("Send Pip up")
  expect note(tab) == "" and tab.is_visible("Skip ahead")
}

test "someone who wants less motion gets the verdict at once" {
  tab = open_tab("/")
  tab.set_reduced_motion(true)
  tab.click("Send Pip up")
  expect note(tab).starts_with("The stair runs out")
}
