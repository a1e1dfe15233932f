import test_tabs { BrowserTab, css, open_blank_tab, open_tab }
import ./helpers {
  climb_at_once, follow_hints, heading, loose, no_advice, note, on_pole, thread, under_heading,
}
import ./made/samples { address_of, copy_of_tower, nudge, overslept, tea, tea_name }

with test_tabs

fn is_shown_as_solved(tab: BrowserTab) -> Bool { tab.is_visible(css(".brief b", text: "Solved")) }

fn solve_tea(tab: BrowserTab) {
  thread(tab, "Butter Mint Violet Sky Rose")
  tab.click("Flip Violet")
  climb_at_once(tab)
  expect note(tab).starts_with("Breakfast is served!")
}

test "a shared tower opens under its name, and keeps a stair and a solved mark of its own" {
  tab = open_tab(address_of(tea()))
  expect heading(tab) == tea_name and on_pole(tab) == "" and not is_shown_as_solved(tab)
  expect tab.texts(css(".clock b")) == ["11:50"] and tab.count(css("a[aria-current]")) == 0
  solve_tea(tab)
  expect is_shown_as_solved(tab) and not tab.is_visible("Next tower")
  tab.reload()
  expect on_pole(tab) == "Butter Mint Violet Sky Rose" and is_shown_as_solved(tab)
  expect tab.attribute("Flip Violet", "aria-pressed") == "true"

  tab.click("Tower 6")
  expect on_pole(tab) == "" and tab.count(css(".solved")) == 0
  for other in [Design { ..tea(), start: 51 }, Design { ..tea(), name: "Tea" }] {
    tab.visit(address_of(other))
    expect on_pole(tab) == "" and not is_shown_as_solved(tab)
    thread(tab, "Rose")
  }

  tab.visit(address_of(tea()))
  expect on_pole(tab) == "Butter Mint Violet Sky Rose" and is_shown_as_solved(tab)
}

test "a shared tower shows its maker's advice as plain text, after its solved mark" {
  tab = open_tab(address_of(overslept()))
  expect heading(tab) == "Overslept" and on_pole(tab) == ""
  expect tab.texts(css(".clock b")) == ["11:50"]
  expect under_heading(tab) == nudge and tab.count(css(".brief p *")) == 0
  solve_tea(tab)
  tab.reload()
  expect under_heading(tab) == "Solved {nudge}" and tab.texts(css(".brief p *")) == ["Solved"]
}

test "other advice, or none, makes a tower with a stair and a solved mark of its own" {
  tab = open_tab(address_of(overslept()))
  solve_tea(tab)
  for other in [
    Design { ..overslept(), advice: "Mind the clock." },
    Design { ..overslept(), advice: none },
  ] {
    tab.visit(address_of(other))
    expect under_heading(tab) == (other.advice else no_advice) and on_pole(tab) == ""
    thread(tab, "Rose")
  }

  tab.visit(address_of(overslept()))
  expect under_heading(tab) == "Solved {nudge}" and on_pole(tab) == "Butter Mint Violet Sky Rose"
}

test "coming back with no address reopens a shared tower, if it was the last played" {
  tab = open_tab(address_of(tea()))
  thread(tab, "Mint")
  tab.visit("/")
  expect heading(tab) == tea_name and on_pole(tab) == "Mint" and tab.address() == address_of(tea())
  tab.click("Tower 3")
  expect heading(open_tab("/")) == "3. A Warm Morning"
  tab.back()
  expect heading(tab) == tea_name and heading(open_tab("/")) == tea_name
}

test "a shared tower has hints and Undo, and is the same in two tabs" {
  (first, second) = (open_tab(address_of(tea())), open_tab(address_of(tea())))
  thread(first, "Apricot Rose")
  first.click("Undo")
  expect on_pole(second) == "Apricot" and second.is_disabled("Undo")
  follow_hints(second)
  expect on_pole(first) == on_pole(second) and first.is_disabled("Undo")
  climb_at_once(second)
  expect is_shown_as_solved(first)
}

const refused = "This address doesn't work / "
  + "The page can't open that tower, so here's the last one that was played."

// The page wrote this before it had shared towers.
const old_save = `{"last_opened":5,"stairs":[[5,[{"tint":"butter","is_flipped":false},`
  + `{"tint":"sky","is_flipped":false}]]],"solved":[2]}`

test "an address that's cut short or has no way up is refused, and an old save loses nothing" {
  set_time_limit(240s)
  tab = open_blank_tab()
  tab.store(:local, "spiral-stair", old_save)
  whole = code.written(tea())
  no_way_up = code.written(Design { ..copy_of_tower(6), start: 53 })
  for bad in List.filled_by(whole.size, size => Text(whole[..size])) + [no_way_up, "%ff%", "6"] {
    tab.visit("/?made={bad}")
    expect note(tab) == refused and heading(tab) == "5. A Tall Stack"
    expect on_pole(tab) == "Butter Sky" and tab.texts(css("a.solved")) == ["2"]
    expect tab.address() == "/?tower=5"
  }
}

test "a refused address shows a shared tower that was the last played, until it's closed" {
  tab = open_tab(address_of(tea()))
  solve_tea(tab)
  for control in ["Close", "Hint", "Send Pip up", "Take off Rose"] {
    tab.visit("/?made=01")
    expect note(tab) == refused and heading(tab) == tea_name and is_shown_as_solved(tab)
    tab.click(control)
    expect note(tab) != refused
  }

  expect loose(tab) == "Rose Apricot"
}
