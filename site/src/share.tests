import test_tabs { BrowserTab, css, open_blank_tab, open_tab, role, wait }
import ./helpers {
  advise, climb_at_once, heading, no_advice, note, on_pole, open_copy_of, rename, thread,
  under_heading, ways_up, win_by_hints,
}
import ./made/samples {
  address_of, copy_of_tower, nudge, overslept, tallest, tea, tea_name, ten_clouds,
}
import ./rules/tower { Balcony }
import ./windows { is_in_sight, open_in }

with test_tabs

// The address that's showing, from its path on.
fn shown_address(tab: BrowserTab) -> Text {
  whole = tab.value("Address")
  expect whole.starts_with("http")
  "/?{whole.cut_text("/?").1 else panic("{whole} has no query")}"
}

fn shared_address(tab: BrowserTab) -> Text {
  tab.click("Share")
  address = shown_address(tab)
  tab.click("Done")
  address
}

test "an address holds the puzzle, and nothing of the maker's stair or later changes" {
  tab = open_copy_of(6)
  tab.type("Pip's start", "11:50")
  rename(tab, tea_name)
  address = shared_address(tab)
  expect address == address_of(tea())
  tab.click("Stair")
  thread(tab, "Butter Mint Violet Sky Rose")
  tab.click("Flip Violet")
  expect shared_address(tab) == address

  // A win with the very same puzzle isn't a win on the shared tower.
  climb_at_once(tab)
  expect note(tab).starts_with("Breakfast is served!")
  tab.click("Puzzle")
  tab.type("Pip's start", "11:51")
  expect shared_address(tab) != address
  for opened in [open_tab(address), open_tab(address, browser: "friend")] {
    expect heading(opened) == tea_name and opened.texts(css(".clock b")) == ["11:50"]
    expect on_pole(opened) == "" and opened.count(css(".solved")) == 0
  }
}

test "Share shows the advice under the name, and the address holds it" {
  tab = open_copy_of(6)
  tab.type("Pip's start", "11:50")
  advise(tab, nudge)
  tab.click("Share")
  expect tab.texts(css(".share h2, .share h2 + p")) == ["Overslept", nudge]
  expect tab.count(css(".share p *")) == 0 and shown_address(tab) == address_of(overslept())
  tab.click("Done")
  advise(tab, "Mind the clock.")
  expect shared_address(tab) == address_of(Design { ..overslept(), advice: "Mind the clock." })
}

test "a friend gets all of the longest advice, and the usual sentence if it's been emptied" {
  set_time_limit(120s)
  tab = open_copy_of(6)
  for (typed, shown) in [("é".repeat(80), "é".repeat(80)), ("   ", no_advice)] {
    advise(tab, typed)
    expect under_heading(open_tab(shared_address(tab), browser: "friend")) == shown
  }

  expect shared_address(tab) == address_of(copy_of_tower(6))
}

// A test reads a run of spaces as one, so it goes by the room that they take.
test "a run of spaces in advice is shown in full, to the maker and to a friend" {
  set_time_limit(120s)
  (maker, friend) = (open_copy_of(6), open_blank_tab(browser: "friend"))
  for tab in [maker, friend] { tab.resize(360, 640) }
  var heights = List<(F64, F64)>()
  for spaces in [1, 64] {
    advise(maker, "W".repeat(8) + " ".repeat(spaces) + "W".repeat(8))
    maker.click("Share")
    friend.visit(shown_address(maker))
    heights.push(
      (
        maker.bounding_box(css(".offered-advice")).height,
        friend.bounding_box(css(".brief p")).height,
      )
    )
    maker.click("Done")
  }

  expect heights[1].0 > 1.5 * heights[0].0 and heights[1].1 > 1.5 * heights[0].1
}

test "typing advice sets off no shortcut, and Share takes it without Enter" {
  is_by_finger = each(false, true)
  tab = open_blank_tab()
  if is_by_finger { tab.add_touch_screen() }
  tab.visit("/?tower=2")
  tab.click("Make a tower")
  tab.focus("Advice")
  for key in "which? check".chars {
    tab.press(if key == ' ' { "space" } else { "{key}" })
    expect note(tab) == "" and not tab.is_visible("Skip ahead")
    expect not tab.is_visible(role(:dialog, "How to play"))
  }

  if is_by_finger { tab.tap("Share") } else { tab.click("Share") }
  expect shown_address(tab) == address_of(Design { ..copy_of_tower(2), advice: "which? check" })
}

test "a draft can be shared only while it has a way up" {
  tab = open_copy_of(6)
  expect tab.is_enabled("Share")
  tab.type("Pip's start", "11:53")
  expect tab.is_disabled("Share")
  tab.click("Undo")
  expect tab.is_enabled("Share")
}

test "the address can be copied by the keys, and stays put while another tab changes the draft" {
  tab = open_copy_of(6)
  tab.press_in("Share", "enter")
  address = tab.value("Address")
  open_tab("/?workshop").type("Pip's start", "11:53")
  tab.press("enter")
  expect tab.copied() == address and tab.is_visible("Copied.")
  tab.press("escape")
  expect not tab.is_visible(role(:dialog, "Share this tower")) and tab.is_disabled("Share")
}

// Turns a copy of the first tower into one with these ten clouds, in the order of their tints.
fn make_clouds(tab: BrowserTab, made: Design, press: fn(Str)) {
  for name in ["Sky", "Violet"] { press("Remove {name}") }
  for _ in 0..7 { press("Add a cloud") }
  for recipe in made.clouds {
    name = recipe.tint.label
    tab.type("{name}'s thickness", "{recipe.thickness} thick")
    tab.type("{name}'s width", "{recipe.width} wide")
    if recipe.is_lopsided { press("{name} is lopsided") }
  }
}

test "ten lopsided clouds are counted and shared, and their hints lead to a win" {
  set_time_limit(240s)
  made = ten_clouds(Balcony { height: 31, direction: :south_east }, 40)
  tab = open_copy_of(1)
  tab.set_reduced_motion(true)
  rename(tab, made.name)
  make_clouds(tab, made, control => tab.click(control))
  tab.type("Pip's start", "11:40")
  tab.click("Remove Rabbit")
  tab.type("Cat's height", "31")
  tab.type("Cat's direction", "S")
  expect ways_up(tab) == "No way up"
  tab.type("Cat's direction", "SE")
  expect ways_up(tab) == "More than 20 ways up"
  address = shared_address(tab)
  expect address == address_of(made)
  tab.type("Pip's start", "11:41")
  expect ways_up(tab) == "No way up"

  tab.visit(address)
  win_by_hints(tab)
}

// With no time between them, two taps in one place would be taken for a double tap.
fn tap(tab: BrowserTab, control: Str) {
  tab.tap(control)
  wait(1s)
}

// A page test picks from a list with `type`, where a phone would show its own picker.
test "a finger can make and share the tallest tower on a small phone" {
  set_time_limit(240s)
  tab = open_in((360, 640), "/", has_touch: true)
  tab.tap("Make a tower")
  tab.tap("Name")
  tab.type("Name", "W".repeat(30))
  make_clouds(tab, tallest(), control => tap(tab, control))
  tab.type("Pip's start", "11:40")
  for _ in 0..2 { tap(tab, "Add a balcony") }
  for (guest, height, direction) in [
    ("Owl", 40, "E"), ("Bear", 36, "SE"), ("Rabbit", 8, "E"), ("Cat", 4, "SE"),
  ] {
    tab.type("{guest}'s height", "{height}")
    tab.type("{guest}'s direction", direction)
  }

  expect ways_up(tab) == "More than 20 ways up" and not tab.overflows_horizontally(css("html"))
  tab.tap("Share")
  expect shown_address(tab) == address_of(tallest())
  expect is_in_sight(tab, ".share, .share :is(h2, textarea, button)", (360, 640))
  tab.tap("Copy the address")
  expect tab.copied() == tab.value("Address")
}

test "Share fits a small phone with the longest address and the widest advice" {
  made = Design { ..tallest(), name: "🥐".repeat(30), advice: "🥐".repeat(80) }
  tab = open_tab(address_of(made))
  tab.resize(360, 640)
  tab.click("Make a tower")
  tab.click("Share")
  expect shown_address(tab) == address_of(made) and not tab.overflows_horizontally(css(".share"))
  expect is_in_sight(tab, ".share, .share :is(h2, p, textarea, button)", (360, 640))
}
