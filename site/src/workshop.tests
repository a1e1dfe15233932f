import json
import test_tabs { BrowserTab, css, open_blank_tab, open_tab }
import ./helpers {
  balconies, climb_at_once, heading, loose, note, on_pole, thread, ways_up, win_by_hints,
}
import ./made/samples { address_of, hardest, nudge, overslept, tea }

with test_tabs

const copy_button = "Copy the tower last played"

test "the draft begins as a copy of the tower last played, and then stays until it's replaced" {
  tab = open_tab("/")
  tab.click("Make a tower")
  tab.click("Stair")
  expect heading(tab) == "The workshop" and tab.address() == "/?workshop"
  expect on_pole(tab) == "" and ways_up(tab) == "18 ways up" and tab.is_disabled("Undo")
  tab.click("Tower 6")
  tab.click("Make a tower")
  expect ways_up(tab) == "18 ways up"
  tab.click("Stair")
  thread(tab, "Sky Rose")
  tab.reload()
  tab.click("Stair")
  expect on_pole(tab) == "Sky Rose" and loose(tab) == "Apricot Butter Violet"

  tab.click(copy_button)
  expect on_pole(tab) == "" and ways_up(tab) == "1 way up"
  tab.click("Undo")
  expect on_pole(tab) == "Sky Rose" and ways_up(tab) == "18 ways up"
  tab.click("Redo")
  expect on_pole(tab) == "" and ways_up(open_tab("/?workshop")) == "1 way up"

  // The workshop isn't a tower that's played.
  expect heading(open_tab("/")) == "6. Overslept"
}

test "an endless or a shared tower can be copied too" {
  tab = open_tab(address_of(tea()))
  thread(tab, "Mint")
  tab.click("Make a tower")
  tab.click("Stair")
  expect on_pole(tab) == "" and ways_up(tab) == "8 ways up"
  tab.visit("/?tower=354")
  tab.visit("/?workshop")
  tab.click(copy_button)
  expect ways_up(tab) == "More than 20 ways up"
  expect balconies(tab).map(row => Text(row.cut(' ').0)) == ["Cat", "Rabbit", "Bear"]
}

test "a copy of a shared tower brings its advice along, and a numbered one's has none" {
  tab = open_tab(address_of(overslept()))
  tab.click("Make a tower")
  expect tab.value("Advice") == nudge and ways_up(tab) == "8 ways up"
  tab.click("Tower 3")
  tab.click("Make a tower")
  tab.click(copy_button)
  expect tab.value("Advice") == "" and ways_up(tab) == "1 way up"
  tab.click("Undo")
  expect tab.value("Advice") == nudge and ways_up(tab) == "8 ways up"
}

test "the tower that's copied is the one that this tab left, or one that's been opened since" {
  tab = open_tab("/?tower=6")
  other = open_tab("/?tower=2")
  tab.click("Make a tower")
  tab.click("Stair")
  expect loose(tab) == "Rose Apricot Butter Mint Sky Violet"
  other.click("Tower 1")
  tab.click(copy_button)
  expect ways_up(tab) == "18 ways up"
}

test "a win in the workshop solves no tower, and leaves the original's stair alone" {
  tab = open_tab("/")
  tab.click("Make a tower")
  tab.click("Stair")
  before = tab.stored(:local, "spiral-stair")
  thread(tab, "Rose Apricot Butter Violet Sky")
  climb_at_once(tab)
  expect note(tab).starts_with("Breakfast is served!") and not tab.is_visible("Next tower")
  expect tab.count(css(".solved")) == 0 and tab.stored(:local, "spiral-stair") == before
  tab.back()
  expect on_pole(tab) == "Rose Apricot Butter" and note(tab) == "" and tab.is_disabled("Undo")
}

// The page saved drafts like this before they had advice.
const old_draft = `{"design":{"name":"Old","clouds":[{"tint":"sky","thickness":2,"width":1,`
  + `"is_lopsided":false,"lasts_till":50}],"balconies":[{"height":2,"direction":"south_east"}],`
  + `"gap":2,"start":40},"picks":[{"tint":"sky","is_flipped":false}]}`

test "a draft from before there was advice opens with none" {
  tab = open_blank_tab()
  tab.store(:local, "spiral-stair-draft", old_draft)
  tab.visit("/?workshop")
  expect tab.value("Name") == "Old" and tab.value("Advice") == "" and ways_up(tab) == "1 way up"
  tab.click("Stair")
  expect on_pole(tab) == "Sky"
}

test "a draft's melting time is read and saved under the word that it always has been" {
  tab = open_blank_tab()
  tab.store(:local, "spiral-stair-draft", old_draft)
  tab.visit("/?workshop")
  expect tab.value("Sky's melting time") == "50"
  tab.type("Sky's melting time", "till 11:48")
  expect tab.stored(:local, "spiral-stair-draft") == old_draft.replace(":50", ":48")
}

test "a damaged draft starts afresh, and takes no progress with it" {
  tab = open_tab("/?tower=6")
  thread(tab, "Mint")
  tab.store(:local, "spiral-stair-draft", `{"design": {"gap": 9`)
  tab.visit("/?workshop")
  expect ways_up(tab) == "1 way up" and on_pole(open_tab("/")) == "Mint"
}

// A test's clock doesn't count work. To time these steps, run `stet profile` on this test.
test "the hardest tower that's known gets its count and its hints" {
  set_time_limit(120s)
  tab = open_blank_tab()
  tab.set_reduced_motion(true)
  picks = hardest().clouds.map(it => `{"tint": "` + it.tint.name + `", "is_flipped": false}`)
  draft = `{"design": ` + json.encode(hardest()) + `, "picks": [` + picks.join(",") + `]}`
  tab.store(:local, "spiral-stair-draft", draft)
  tab.visit("/?workshop")
  expect ways_up(tab) == "No way up"
  tab.type("Pip's start", "11:16")
  expect ways_up(tab) == "No way up"
  tab.click("Hint")
  expect note(tab).starts_with("Hint / There's no way up")
  tab.type("Cat's height", "21")
  expect ways_up(tab) == "More than 20 ways up"
  win_by_hints(tab)
}
