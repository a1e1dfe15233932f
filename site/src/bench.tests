import test_tabs { css, open_tab, role }
import ./helpers { loose, note, on_pole, thread }

with test_tabs

test "each step shows its height, where it ends and when it's passed" {
  tab = open_tab("/")
  expect on_pole(tab) == "Rose Apricot Butter" and loose(tab) == "Sky Violet"
  tab.click(css(".loose .make", text: "Sky 2 thick, 3 wide"))
  expect tab.texts(css(".threaded .place")) == [
    "6 SE at 11:54",
    "4 W at 11:51",
    "3 NE at 11:48",
    "1 SE at 11:46",
  ]
}

test "taking a step off shifts every step above it" {
  tab = open_tab("/")
  tab.click("Take off Rose")
  expect tab.texts(css(".threaded .place")) == ["3 NW at 11:50", "2 E at 11:47"]
  expect loose(tab) == "Rose Sky Violet"
}

test "a step can be moved along the pole, on to it and off it" {
  tab = open_tab("/")
  tab.press_in("Move Rose", "space")
  tab.press("up")
  tab.press("space")
  expect on_pole(tab) == "Apricot Rose Butter"
  tab.drag("Move Sky", css(".threaded"))
  expect on_pole(tab) == "Apricot Rose Butter Sky"
  tab.drag("Move Rose", "Move Violet")
  expect on_pole(tab) == "Apricot Butter Sky" and loose(tab) == "Rose Violet"
}

test "a move is shown while it's being made, and changes nothing if it's called off" {
  tab = open_tab("/")
  tab.press_in("Move Rose", "space")
  tab.press("up")
  expect tab.texts(css(".chart .tint-rose text")) == [":48"]
  tab.press("escape")
  expect tab.texts(css(".chart .tint-rose text")) == [":46"]
  expect on_pole(tab) == "Rose Apricot Butter" and tab.is_disabled("Undo")
}

test "tapping a loose cloud to put a step down beside it doesn't thread that cloud" {
  tab = open_tab("/")
  tab.click("Move Rose")
  tab.click(css(".loose .make", text: "Sky 2 thick, 3 wide"))
  expect on_pole(tab) == "Apricot Butter"
}

test "each change is one step to undo, even clearing the pole" {
  tab = open_tab("/")
  thread(tab, "Violet")
  tab.click("Clear")
  expect on_pole(tab) == "" and tab.is_visible("Choose a cloud to thread it on.")
  tab.click("Undo")
  expect on_pole(tab) == "Rose Apricot Butter Violet"
  tab.click("Undo")
  expect on_pole(tab) == "Rose Apricot Butter" and tab.is_disabled("Undo")
  tab.click("Redo")
  thread(tab, "Sky")
  expect tab.is_disabled("Redo") and tab.is_visible("Every cloud is on the pole.")
}

test "a move is still shown if something is undone while it's being made" {
  tab = open_tab("/?tower=6")
  thread(tab, "Violet Rose Mint")
  tab.click("Flip Violet")
  tab.press_in("Move Rose", "space")
  tab.press("up")
  tab.press("ctrl+z")
  expect tab.texts(css(".chart .tint-rose text")) == [":56", ":57", ":58"]
}

test "the buttons for a hint and a climb put a held step back first" {
  tab = open_tab("/")
  tab.set_reduced_motion(true)
  for is_finger in [false, true] {
    for (button, title) in [("Hint", "Hint"), ("Send Pip up", "The stair runs out")] {
      tab.press_in("Move Rose", "space")
      tab.press("up")
      if is_finger { tab.tap(role(:button, button)) } else { tab.click(role(:button, button)) }
      expect note(tab).starts_with(title) and tab.texts(css(".chart .tint-rose text")) == [":46"]
    }
  }
}

test "going back to another tower with a step in hand changes neither stair" {
  tab = open_tab("/")
  tab.click("Tower 12")
  thread(tab, "Pearl Mint")
  tab.press_in("Move Pearl", "space")
  tab.press("up")
  tab.back()
  tab.press("h")
  expect on_pole(tab) == "Rose Apricot Butter" and note(tab) == "Hint / Thread Violet next."
  tab.forward()
  expect on_pole(tab) == "Pearl Mint"
}
