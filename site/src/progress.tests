import test_tabs { BrowserTab, css, open_blank_tab, open_tab, wait }
import ./helpers { climb_at_once, heading, loose, note, on_pole, thread, win_by_hints }

with test_tabs

test "a solved tower is marked, and leads on to the next" {
  tab = open_tab("/")
  climb_at_once(tab)
  expect not tab.is_visible("Next tower") and tab.is_visible("Tower 1")
  thread(tab, "Violet Sky")
  climb_at_once(tab)
  tab.click("Next tower")
  expect heading(tab) == "2. Two Orders of Toast" and tab.address() == "/?tower=2"
  expect note(tab) == "" and on_pole(tab) == "" and tab.is_disabled("Undo")
  expect tab.texts(css("a.solved")) == ["1"]
  tab.back()
  expect heading(tab) == "1. First Light" and on_pole(tab) == "Rose Apricot Butter Violet Sky"
}

test "the open tower and its stair, flips and all, are there on the next visit" {
  tab = open_tab("/?tower=4")
  thread(tab, "Sky Rose")
  tab.click("Flip Rose")
  tab.visit("/")
  expect heading(tab) == "4. Widdershins" and on_pole(tab) == "Sky Rose"
  expect tab.attribute("Flip Rose", "aria-pressed") == "true"
}

test "clearing, undoing and redoing are saved like any other change" {
  tab = open_tab("/")
  tab.click("Clear")
  expect on_pole(open_tab("/")) == ""
  tab.click("Undo")
  expect on_pole(open_tab("/")) == "Rose Apricot Butter"
  tab.click("Redo")
  expect on_pole(open_tab("/")) == ""
}

test "leaving in the middle of a good climb doesn't solve the tower that's opened" {
  tab = open_tab("/")
  thread(tab, "Violet Sky")
  tab.click("Send Pip up")
  wait(1s)
  tab.click("Tower 2")
  wait(10s)
  expect note(tab) == "" and tab.count(css("a.solved")) == 0
}

test "an address that names no tower opens the first" {
  for address in ["/?tower=0", "/?tower=-3", "/?tower=toast", "/?tower=99999999999999999999"] {
    tab = open_tab(address)
    expect heading(tab) == "1. First Light" and tab.address() == "/?tower=1"
  }
}

test "saved steps that the rules don't allow are left out" {
  tab = open_blank_tab()
  picks = `{"tint": "sky", "is_flipped": false}, {"tint": "sky", "is_flipped": false},`
    + `{"tint": "rose", "is_flipped": true}, {"tint": "pearl", "is_flipped": false}`
  tab.store(:local, "spiral-stair", `{"stairs": [[1, [` + picks + `]]]}`)
  tab.visit("/")
  expect on_pole(tab) == "Sky" and loose(tab) == "Rose Apricot Butter Violet"
}

test "two tabs keep each other's work" {
  (first, second) = (open_tab("/?tower=1"), open_tab("/?tower=2"))
  thread(first, "Violet")
  thread(second, "Butter")
  thread(first, "Sky")
  climb_at_once(first)
  expect second.texts(css("a.solved")) == ["1"] and heading(second).starts_with("2.")
  first.click("Tower 2")
  expect on_pole(first) == "Butter"
}

test "a tab that was left open doesn't wipe out the stair that was built in another" {
  first = open_tab("/?tower=2")
  thread(first, "Butter")
  second = open_tab("/?tower=2")
  thread(second, "Violet Sky")
  first.press("ctrl+z")
  expect on_pole(open_tab("/?tower=2")) == "Butter Violet Sky"
  thread(first, "Rose")
  second.reload()
  expect on_pole(second) == "Butter Violet Sky Rose"
}

test "the game can be played when nothing can be saved" {
  tab = open_tab("/")
  tab.set_storage_full(true)
  thread(tab, "Violet Sky")
  climb_at_once(tab)
  expect note(tab).starts_with("Breakfast is served!")
}

test "a save for another tower leaves this tab's verdict and Undo alone" {
  tab = open_tab("/?tower=1")
  thread(tab, "Violet")
  climb_at_once(tab)
  thread(open_tab("/?tower=2"), "Butter")
  expect note(tab).starts_with("The stair runs out") and tab.is_enabled("Undo")
}

test "steps that couldn't be saved stay on the pole when another tab saves" {
  tab = open_tab("/?tower=2")
  thread(tab, "Butter")
  tab.set_storage_full(true)
  thread(tab, "Violet Sky")
  tab.set_storage_full(false)
  thread(open_tab("/?tower=3"), "Rose")
  expect on_pole(tab) == "Butter Violet Sky"
}

test "the towers go on after the handmade ones" {
  tab = open_tab("/")
  tab.click("Tower 13")
  expect heading(tab) == "13. Rosy Porridge" and tab.count(css(".loose .cloud")) == 8
}

// An endless tower has eight clouds, so it takes no more hints than that.
const most_hints = 8

test "an endless tower is marked when it's solved, and the link moves on to the next" {
  set_time_limit(120s)
  tab = open_tab("/?tower=13")
  expect win_by_hints(tab) <= most_hints
  expect tab.texts(css("a.solved")) == ["13"] and tab.is_visible("Next tower")
  tab.click("Tower 1")
  expect tab.texts(css(".towers a")).last() == "14"
}

test "the last tower has no next one" {
  set_time_limit(120s)
  tab = open_tab("/?tower=999999")
  expect win_by_hints(tab) <= most_hints
  expect not tab.is_visible("Next tower")
  tab.visit("/?tower=1000000")
  expect tab.address() == "/?tower=999999"
}
