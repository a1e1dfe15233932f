import test_tabs { BrowserTab, css, open_tab, role, wait }
import ./helpers {
  advise, balconies, climb_at_once, note, on_pole, open_copy_of, rename, thread, under_heading,
  ways_up,
}
import ./made/samples { nudge }

with test_tabs

fn ways_with(tab: BrowserTab, field: Str, choice: Str) -> Text {
  tab.type(field, choice)
  ways_up(tab)
}

fn expect_refused(tab: BrowserTab, why: Str) {
  expect note(tab) == "That change wasn't made / {why}"
  tab.click("Close")
  expect note(tab) == ""
}

test "the gap and the balconies can be changed, and the original is left as it was" {
  tab = open_copy_of(1)
  expect ways_with(tab, "Pip's gap", "3") == "12 ways up" and tab.is_visible("Pip needs a gap of 3")
  expect ways_with(tab, "Pip's gap", "4") == "8 ways up"
  for _ in 0..2 { tab.click("Undo") }
  expect ways_up(tab) == "18 ways up" and tab.value("Pip's gap") == "2"

  tab.type("Rabbit's height", "4")
  expect_refused(tab, "Cat is at height 4, and no two balconies can be level.")
  expect tab.value("Rabbit's height") == "7" and tab.is_disabled("Undo") and tab.is_enabled("Redo")
  tab.click("Remove Cat")
  for _ in 0..2 {
    expect balconies(tab) == ["Cat height 7, SE"] and ways_up(tab) == "More than 20 ways up"
    expect tab.value("Cat's height") == "7" and tab.value("Name") == "First Light"
    tab.reload()
  }

  tab.click("Tower 1")
  expect on_pole(tab) == "Rose Apricot Butter"
  expect balconies(tab) == ["Cat height 4, W lined up", "Rabbit height 7, SE"]
}

test "a start that's too late leaves no way up, and Hint says so" {
  tab = open_copy_of(6)
  expect tab.texts(css(".clock b")) == ["11:52"] and ways_up(tab) == "1 way up"
  expect ways_with(tab, "Pip's start", "11:53") == "No way up"
  tab.click("Hint")
  expect note(tab) == "Hint / There's no way up this tower, however the clouds are threaded."
  expect ways_with(tab, "Pip's start", "11:50") == "8 ways up" and note(tab) == ""
  expect ways_with(tab, "Pip's start", "11:15") == "8 ways up"
  tab.click("Stair")
  expect tab.count(css(".loose .cloud")) == 6 and tab.count(css(".melts")) == 0
}

test "moving the start leaves the melting times as they read" {
  tab = open_copy_of(3)
  expect tab.texts(css(".clock b")) == ["11:42"]
  expect ways_with(tab, "Pip's start", "11:38") == "18 ways up"
  expect ways_with(tab, "Pip's start", "11:35") == "More than 20 ways up"
  expect ways_with(tab, "Pip's start", "11:40") == "6 ways up"
  tab.click("Stair")
  expect tab.texts(css(".melts")) == ["till 11:54", "till 11:48"]

  tab.click("Puzzle")
  tab.type("Rose's melting time", "never melts")
  tab.type("Sky's melting time", "till 11:15")
  tab.type("Violet's melting time", "till 11:59")
  tab.click("Stair")
  expect tab.texts(css(".melts")) == ["till 11:48", "till 11:15", "till 11:59"]
  thread(tab, "Sky")
  climb_at_once(tab)
  expect note(tab) == "Sky has melted / It lasts till 11:15, but Pip needs it at 11:41."
}

test "a cloud that stops being lopsided loses its flip, and one Undo brings both back" {
  tab = open_copy_of(4)
  tab.click("Stair")
  thread(tab, "Rose Sky Violet Butter")
  tab.click("Flip Rose")
  climb_at_once(tab)
  expect note(tab).contains("The last plate arrived at 11:55") and tab.count(css(".solved")) == 0

  tab.click("Puzzle")
  tab.click("Rose is lopsided")
  expect note(tab) == "" and ways_up(tab) == "No way up"
  climb_at_once(tab)
  expect note(tab).starts_with("Cat's balcony is missed")
  expect tab.value(css(".culprit [aria-label$=tint]")) == "violet"
  tab.click("Stair")
  expect on_pole(tab) == "Rose Sky Violet Butter" and tab.texts(css(".culprit b")) == ["Violet"]
  expect tab.texts(css(".threaded .tint-butter .place")) == ["10 W at 11:55"]

  tab.click("Undo")
  expect tab.attribute("Flip Rose", "aria-pressed") == "true" and ways_up(tab) == "1 way up"
}

test "both pictures follow a cloud that's changed or removed while it's on the pole" {
  tab = open_copy_of(2)
  tab.set_reduced_motion(true)
  tab.click("Stair")
  thread(tab, "Butter Rose Violet")
  tab.click("Hint")
  tab.click("Puzzle")
  tab.type("Rose's width", "4 wide")
  expect note(tab) == ""
  tab.type("Rose's thickness", "3 thick")
  tab.type("Rose's tint", "Mint")
  tab.click("Remove Butter")
  expect tab.count(css(".chart .tint-mint .slice")) == 4 and tab.count(css(".chart .slice")) == 5
  expect tab.count(css(".tower .tint-mint .layer")) == 12 and tab.count(css(".cloud-slice")) == 5

  tab.click("Add a balcony")
  expect balconies(tab)[0] == "Cat height 5, NW lined up" and tab.count(css(".terrace")) == 3
  tab.click("Stair")
  expect tab.texts(css(".threaded b, .threaded .place"))
    == ["Violet", "5 NW at 11:51", "Mint", "3 N at 11:50"]
}

test "a change that's outside the limits isn't made, and the page says why" {
  tab = open_copy_of(12)
  tab.click("Add a cloud")
  expect_refused(tab, "A tower has at most 10 clouds.")
  tab.click("Add a balcony")
  expect_refused(tab, "A tower has at most 4 balconies.")
  for name in ["", "   ", "W".repeat(31)] {
    rename(tab, name)
    expect_refused(tab, "A name has 1 to 30 characters, and can't be all spaces.")
    expect tab.value("Name") == "High Noon"
  }

  expect tab.is_disabled("Undo")
  for _ in 0..4 { tab.click("Remove Cat") }
  expect_refused(tab, "A tower needs at least one balcony.")
  for tint in Tint.all { tab.click("Remove {tint.label}") }
  expect_refused(tab, "A tower needs at least one cloud.")
  expect tab.count(css(".recipe")) == 1 and balconies(tab) == ["Cat height 20, NE"]
}

test "a name is kept just as it's typed, and can be undone" {
  tab = open_copy_of(1)
  rename(tab, "  two  spaces ")
  expect open_tab("/?workshop").value("Name") == "  two  spaces "
  tab.click("Undo")
  expect tab.value("Name") == "First Light"
}

test "new advice leaves the stair and the count, can be undone, and is kept with the draft" {
  tab = open_copy_of(6)
  tab.type("Pip's start", "11:50")
  own_line = under_heading(tab)
  expect tab.value("Advice") == "" and ways_up(tab) == "8 ways up"
  advise(tab, nudge)
  expect ways_up(tab) == "8 ways up" and under_heading(tab) == own_line
  tab.click("Stair")
  thread(tab, "Butter Mint")
  tab.click("Puzzle")
  advise(tab, "Mind the clock.")
  tab.click("Undo")
  expect tab.value("Advice") == nudge
  tab.click("Redo")
  expect tab.value("Advice") == "Mind the clock."
  expect open_tab("/?workshop").value("Advice") == "Mind the clock."
  tab.reload()
  expect tab.value("Advice") == "Mind the clock."
  tab.click("Stair")
  expect on_pole(tab) == "Butter Mint"
}

test "new advice clears a hint or a verdict, and the next says just the same" {
  tab = open_copy_of(6)
  tab.set_reduced_motion(true)
  tab.click("Stair")
  thread(tab, "Butter Mint")
  tab.click("Puzzle")
  for button in ["Hint", "Send Pip up"] {
    tab.click(button)
    said = note(tab)
    advise(tab, "Try {button}.")
    expect said != "" and note(tab) == ""
    tab.click(button)
    expect note(tab) == said
  }
}

test "advice that's too long is refused, and spaces empty the field" {
  tab = open_copy_of(6)
  advise(tab, "é".repeat(80))
  expect note(tab) == ""
  advise(tab, "é".repeat(81))
  expect_refused(tab, "Advice is one line of up to 80 characters.")
  expect tab.value("Advice") == "é".repeat(80)

  // The second time there's no advice to remove, and so nothing more to undo.
  for _ in 0..2 {
    advise(tab, "   ")
    expect tab.value("Advice") == "" and note(tab) == ""
  }

  tab.click("Undo")
  expect tab.value("Advice") == "é".repeat(80)
}

test "a balcony that's moved past another by the keys keeps the focus, and changes its guest" {
  tab = open_copy_of(1)
  tab.focus("Cat's height")
  tab.type("Cat's height", "9")
  expect balconies(tab) == ["Cat height 7, SE", "Rabbit height 9, W"]
  expect tab.is_focused("Rabbit's height") and tab.value("Rabbit's height") == "9"
  tab.type("Rabbit's height", "2")
  expect tab.is_focused("Cat's height") and tab.value("Cat's height") == "2"
  tab.press("ctrl+z")
  expect balconies(tab) == ["Cat height 7, SE", "Rabbit height 9, W"]
}

test "a step that's being held can't outlast its list or its cloud" {
  tab = open_copy_of(1)
  tab.click("Add a cloud")
  tab.click("Stair")
  thread(tab, "Rose Sky")
  tab.press_in("Move Rose", "space")
  tab.press("up")
  tab.click("Puzzle")
  tab.click("Hint")
  expect note(tab).starts_with("Hint")

  tab.click("Stair")
  tab.press_in("Move Lime", "space")
  tab.press("right")
  other = open_tab("/?workshop")
  other.type("Pip's gap", "3")
  other.click("Remove Lime")
  tab.press("escape")
  expect on_pole(tab) == "Rose Sky" and tab.count(css(".cloud")) == 5
}

test "two tabs have the same draft, and a change in one clears the other's Undo" {
  (first, second) = (open_copy_of(1), open_tab("/?workshop"))
  first.type("Pip's gap", "3")
  expect ways_up(second) == "12 ways up" and first.is_enabled("Undo")
  second.click("Remove Sky")
  expect first.count(css(".recipe")) == 4 and first.value("Pip's gap") == "3"
  expect first.is_disabled("Undo") and ways_up(first) == ways_up(second)
}

fn clouds(tab: BrowserTab) -> Text {
  Tint.all.map(tint => tint.label).filter(name => tab.count("Remove {name}") == 1).join(" ")
}

// Presses one place on the screen twice, whatever has come to be there by the second time.
fn tap_twice(tab: BrowserTab, control: Str, pause: Duration) {
  tab.focus(control)
  place = tab.bounding_box(control)
  for _ in 0..2 {
    game = tab.bounding_box(css(".game"))
    tab.finger_down(css(".game"), place.x + 10.0 - game.x, place.y + 10.0 - game.y)
    tab.finger_up()
    wait(pause)
  }
}

fn press_double(tab: BrowserTab, control: Str, is_by_finger: Bool) {
  if is_by_finger { tap_twice(tab, control, 100ms) } else { tab.double_click(control) }
  wait(1s)
}

test "a double click or tap on Remove removes one cloud, which one Undo brings back" {
  tab = open_copy_of(1)
  press_double(tab, "Remove Rose", each(false, true))
  expect clouds(tab) == "Apricot Butter Sky Violet"
  tab.click("Undo")
  expect clouds(tab) == "Rose Apricot Butter Sky Violet"
  tab.click("Redo")
  tab.reload()
  expect clouds(tab) == "Apricot Butter Sky Violet"
}

test "a double click on Remove removes one balcony" {
  tab = open_copy_of(12)
  tab.double_click("Remove Cat")
  expect balconies(tab) == ["Cat height 13, E", "Rabbit height 16, N", "Bear height 20, NE"]
}

test "two clicks or taps in one place, a second apart, remove two" {
  tab = open_copy_of(1)
  if each(false, true) {
    tap_twice(tab, "Remove Rose", 1s)
  } else {
    tab.click("Remove Rose")
    wait(1s)
    tab.pointer_down()
    tab.pointer_up()
  }

  expect clouds(tab) == "Butter Sky Violet"
}

test "a double press on anything that takes a row away does just what a single one does" {
  set_time_limit(240s)
  (is_by_finger, side) = (each(true, false), each("Puzzle", "Stair"))
  tab = open_copy_of(11)
  if is_by_finger { tab.resize(360, 640) }
  tab.set_reduced_motion(true)
  tab.set_frame_rate(4)
  tab.click("Stair")
  thread(tab, "Rose Mint Sky")
  tab.click(side)
  names: List<Text> = if side == "Puzzle" {
    ["Remove Cat", "Remove Rabbit", "Remove Bear", "Remove Rose", "Remove Lime", "Remove Violet"]
  } else {
    ["Take off Rose", "Take off Mint", "Take off Sky", "Thread Apricot", "Thread Violet"]
  }

  for control in names {
    before = tab.stored(:local, "spiral-stair-draft")
    tab.press_in(control, "enter")
    after_one = tab.stored(:local, "spiral-stair-draft")
    tab.click(role(:button, "Undo"))
    press_double(tab, control, is_by_finger)
    expect after_one != before and tab.stored(:local, "spiral-stair-draft") == after_one
    tab.click(role(:button, "Undo"))
    expect tab.stored(:local, "spiral-stair-draft") == before
  }
}

test "a double click on Add adds one cloud, or one balcony" {
  tab = open_copy_of(1)
  for control in ["Add a cloud", "Add a balcony"] { tab.double_click(control) }
  expect tab.count(css(".recipe")) == 6 and balconies(tab).size == 3 and note(tab) == ""
}

test "a double click on Undo takes back two changes" {
  tab = open_copy_of(1)
  for control in ["Remove Rose", "Remove Apricot"] { tab.click(control) }
  expect clouds(tab) == "Butter Sky Violet"
  tab.double_click("Undo")
  expect clouds(tab) == "Rose Apricot Butter Sky Violet"
}

test "a name and the click that leaves its field are two changes, which are undone in turn" {
  tab = open_copy_of(1)
  tab.type("Name", "Mine")
  tab.click("Remove Rose")
  expect tab.value("Name") == "Mine" and clouds(tab) == "Apricot Butter Sky Violet"
  tab.click("Hint")
  expect note(tab) == "Hint / There's no way up this tower, however the clouds are threaded."
  for name in ["Mine", "First Light"] {
    tab.click("Undo")
    expect tab.value("Name") == name and clouds(tab) == "Rose Apricot Butter Sky Violet"
  }
}
