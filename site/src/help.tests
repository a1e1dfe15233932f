import test_tabs { css, open_tab, role, wait }
import ./helpers { note, on_pole, thread }

with test_tabs

test "the rules open and close, and the game's keys wait meanwhile" {
  tab = open_tab("/")
  tab.click("How to play")
  expect tab.is_visible(role(:dialog, "How to play"))
  expect tab.is_visible("Making a tower") and tab.is_visible(css("dt", text: "Advice"))
  tab.press("h")
  tab.click("Back to the tower")
  expect not tab.is_visible(role(:dialog, "How to play")) and note(tab) == ""
  tab.press("?")
  expect tab.is_visible(role(:dialog, "How to play"))
}

test "a verdict that arrives while the rules are open waits behind them" {
  tab = open_tab("/")
  tab.set_frame_rate(4)
  tab.click("Send Pip up")
  tab.click("How to play")
  expect note(tab) == ""
  wait(30s)
  expect tab.is_visible(role(:dialog, "How to play"))
    and note(tab).starts_with("The stair runs out")
  tab.click("Back to the tower")
  expect note(tab).starts_with("The stair runs out")
}

test "the keys climb, hint, undo and redo" {
  tab = open_tab("/")
  thread(tab, "Violet")
  tab.press("ctrl+z")
  expect on_pole(tab) == "Rose Apricot Butter"
  tab.press("ctrl+shift+z")
  tab.press("h")
  expect note(tab) == "Hint / Thread Sky next."
  tab.press("c")
  tab.press("c")
  expect note(tab).starts_with("The stair runs out")
}

test "Pip and the hints wait for a step that's being held to be put down" {
  tab = open_tab("/")
  tab.set_reduced_motion(true)
  thread(tab, "Sky Violet")
  tab.press_in("Move Sky", "space")
  tab.press("up")
  for key in ["c", "h"] {
    tab.press(key)
    expect note(tab) == "" and tab.count(css("a.solved")) == 0
  }

  tab.press("space")
  expect note(tab) == "" and on_pole(tab) == "Rose Apricot Butter Violet Sky"
}

test "the keys for a climb and a hint are left to a field of the workshop that has the focus" {
  tab = open_tab("/?workshop")
  for field in ["Name", "Advice", "Rose's tint"] {
    for key in ["h", "c"] { tab.press_in(field, key) }
    expect note(tab) == "" and not tab.is_visible("Skip ahead")
  }

  tab.press_in("Share", "h")
  expect note(tab).starts_with("Hint / Thread")
}
