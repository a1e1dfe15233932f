import test_tabs { BrowserTab, css, open_tab }
import ./helpers { climb_at_once, heading, note, on_pole, thread }
import ./made/samples { address_of, tea }
import ./windows { is_in_sight, open_in }

with test_tabs

test "a hint says what to do, and can do it" {
  tab = open_tab("/")
  thread(tab, "Sky Violet")
  climb_at_once(tab)
  tab.click("Hint")
  expect note(tab) == "Hint / The stair goes wrong at Sky. Take off everything from there up."
  tab.click("Do it for me")
  expect on_pole(tab) == "Rose Apricot Butter" and note(tab) == ""
  tab.click("Hint")
  expect note(tab) == "Hint / Thread Violet next."
  thread(tab, "Violet Sky")
  tab.click("Hint")
  expect note(tab) == "Hint / This stair will do. Send Pip up!"
    and not tab.is_visible("Do it for me")
}

test "a hint knows about flips" {
  tab = open_tab("/?tower=4")
  tab.click("Hint")
  expect note(tab) == "Hint / Thread Rose next, and flip it."
  thread(tab, "Rose")
  tab.click("Hint")
  expect note(tab) == "Hint / Rose is in a good place, but needs flipping."
  tab.click("Do it for me")
  expect tab.attribute("Flip Rose", "aria-pressed") == "true"
}

test "a hint doesn't pull down a stair that only needs a flip" {
  set_time_limit(120s)
  tab = open_tab("/?tower=14")
  thread(tab, "Butter Violet Sky Apricot Lime Rose Mint")
  tab.click("Hint")
  expect note(tab) == "Hint / Violet is in a good place, but needs flipping."

  // Here Mint could stay as it is, but only if the six steps above it came off.
  tab.visit("/?tower=57")
  thread(tab, "Mint Butter Rose Violet Sky Apricot Lime")
  tab.click("Hint")
  expect note(tab) == "Hint / Mint is in a good place, but needs flipping."
}

test "a hint doesn't follow the player to another tower" {
  tab = open_tab("/")
  tab.click("Hint")
  tab.click("Tower 2")
  expect note(tab) == ""
}

test "a closed hint stays closed, and leaves the stair as it was" {
  tab = open_tab("/")
  for is_behind_a_verdict in [false, true] {
    tab.click("Hint")
    expect note(tab) == "Hint / Thread Violet next."
    if is_behind_a_verdict { climb_at_once(tab) }
    tab.click("Close")
    tab.press_in("Move Rose", "space")
    tab.press("up")
    tab.press("escape")
    expect note(tab) == "" and on_pole(tab) == "Rose Apricot Butter"
  }
}

test "the keyboard goes on from a closed note to the lists" {
  tab = open_tab("/")
  tab.click("Hint")
  tab.press_in("Close", "space")
  tab.press("tab")
  expect note(tab) == "" and tab.is_focused("Move Sky")
}

test "closing a verdict leaves its marks and the clock, and the next climb brings it back" {
  tab = open_tab("/?tower=2")
  tab.resize(360, 640)
  thread(tab, "Apricot Rose Sky")
  for _ in 0..2 {
    climb_at_once(tab)
    expect note(tab)
      == "The ceiling is too low / In the south-east, Sky is only 1 above Apricot. "
        + "Pip needs a gap of 2."
    tab.click("Close")
    expect tab.count(css(".note")) == 0 and tab.texts(css(".culprit b")) == ["Sky"]
    expect tab.count(css(".trouble")) == 1 and tab.count(css(".pointer")) == 1
    expect tab.texts(css(".clock b")) == ["11:46"]
  }

  tab.click("Undo")
  expect on_pole(tab) == "Apricot Rose"
}

test "on a laptop, the buttons, a hint and a verdict are in sight without scrolling" {
  set_time_limit(120s)
  window = each((1280, 551), (1093, 525), (1280, 585), (1920, 500))
  tab = open_in(window, "/?tower=1")
  expect is_in_sight(tab, ".tools button", window)
  tab.press("h")
  expect note(tab) == "Hint / Thread Violet next."
  expect tab.texts(css(".note button")) == ["Do it for me", "Close"]
  expect is_in_sight(tab, ".note, .note *", window)

  tab.click("Tower 2")
  thread(tab, "Apricot Rose Sky")
  tab.press("c")
  expect note(tab)
    == "The ceiling is too low / In the south-east, Sky is only 1 above Apricot. "
      + "Pip needs a gap of 2."
  expect is_in_sight(tab, ".note, .note *", window)
}

test "on a laptop, the note for a bad address is in sight" {
  address = address_of(tea())
  tab = open_tab(address[..address.size - 3])
  tab.resize(1280, 551)
  expect heading(tab) == "1. First Light" and note(tab).starts_with("This address doesn't work")
  expect is_in_sight(tab, ".note, .note *", (1280, 551))
}

fn expect_low_ceiling(tab: BrowserTab, has_note: Bool) {
  expect note(tab).starts_with("The ceiling is too low") == has_note
  expect tab.texts(css(".culprit b")) == ["Sky"] and tab.texts(css(".clock b")) == ["11:46"]
  expect tab.count(css(".trouble")) == 1 and tab.count(css(".pointer")) == 1
}

test "a verdict is back after a move that's called off, and a closed note stays closed" {
  tab = open_tab("/?tower=2")
  thread(tab, "Apricot Rose Sky")
  climb_at_once(tab)
  for has_note in [true, false] {
    if not has_note { tab.click("Close") }
    for ending in ["escape", "down space"] {
      tab.press_in("Move Rose", "space")
      tab.press("up")
      expect tab.count(css(".note, .culprit, .trouble, .pointer")) == 0
      for key in ending.split(' ') { tab.press(key) }
      expect_low_ceiling(tab, has_note)
    }
  }

  climb_at_once(tab)
  tab.press_in("Move Rose", "space")
  for key in ["up", "space"] { tab.press(key) }
  expect on_pole(tab) == "Apricot Sky Rose"
  expect tab.count(css(".note, .culprit, .trouble, .pointer")) == 0
}

test "a hint that's behind a verdict shows while a step is held" {
  tab = open_tab("/?tower=1")
  tab.click("Hint")
  climb_at_once(tab)
  verdict = "The stair runs out / It ends at height 4, west. "
    + "Rabbit is still waiting at height 7, south-east."
  expect note(tab) == verdict
  tab.press_in("Move Rose", "space")
  tab.press("up")
  expect note(tab) == "Hint / Thread Violet next."
  tab.press("escape")
  expect note(tab) == verdict
}
