import test_tabs { BrowserTab, css, open_tab }
import ./helpers { advise, climb_at_once, note, thread }
import ./made/design { Advice, Design }
import ./made/samples { address_of, nudge, tallest }
import ./windows {
  WindowSize, are_apart, devices, is_in_sight, narrow_edges, open_in, other_devices, phones,
  wide_edges,
}

with test_tabs

test "the fullest tower fits a phone, a tablet and a laptop" {
  set_time_limit(120s)
  tab = open_tab("/?tower=12")
  tab.set_reduced_motion(true)
  thread(tab, "Violet Cocoa Iris Mint Sky Apricot Rose Pearl")
  for (width, height) in [(360, 740), (820, 1100), (1100, 700)] {
    tab.resize(width, height)
    expect not tab.overflows_horizontally(css("html"))
    expect not tab.overflows_horizontally(css(".threaded .tint-pearl .detail"))
    expect is_in_sight(tab, ".send", (width, height))
  }
}

test "tabbing back up the lists doesn't put the focus behind the pictures" {
  tab = open_tab("/?tower=12")
  tab.resize(1024, 700)
  tab.focus("Move Pearl")
  for _ in 0..18 { tab.press("shift+tab") }
  expect tab.is_focused("Move Rose") and are_apart(tab, ":focus", ".pictures")
}

fn fullest_tower_in(window: WindowSize) -> BrowserTab {
  tab = open_tab("/?tower=12")
  tab.set_reduced_motion(true)
  thread(tab, "Violet Cocoa Iris")
  tab.resize(window.0, window.1)
  tab
}

fn expect_focus_in_sight(tab: BrowserTab, window: WindowSize) {
  focused = ":is(.bench, .editor) :focus"
  expect is_in_sight(tab, focused, window)
  expect are_apart(tab, focused, ".stage, .plan, .note, .tools")
}

test "in any window, the focus stays in sight all through the lists" {
  set_time_limit(240s)
  window = each(devices)
  tab = fullest_tower_in(window)
  tab.focus("Move Rose")
  for has_note in [false, true] {
    if has_note { tab.press("c") }
    for key in ["tab", "shift+tab"] {
      for _ in 0..19 {
        tab.press(key)
        expect_focus_in_sight(tab, window)
      }
    }
  }

  tab.press("space")
  for key in ["down", "up"] {
    for _ in 0..6 {
      tab.press(key)
      expect_focus_in_sight(tab, window)
    }
  }
}

test "in any window, the workshop fits, and the focus stays in sight all through its fields" {
  set_time_limit(240s)
  window = each(devices)
  tab = open_in(window, "/?workshop", has_touch: true)
  expect not tab.overflows_horizontally(css("html"))
    and not tab.overflows_horizontally(css(".editor"))
  for has_note in [false, true] {
    if has_note { tab.tap("Hint") }
    tab.focus("Name")
    for key in ["tab", "shift+tab"] {
      for _ in 0..22 {
        tab.press(key)
        expect_focus_in_sight(tab, window)
      }
    }
  }

  expect are_apart(tab, ".note", ".tools")
}

test "in any window, the chart can be read, and the verdict doesn't hide the place that it names" {
  set_time_limit(120s)
  tab = fullest_tower_in(each(other_devices))
  tab.press("c")
  expect are_apart(tab, ".pointer, .trouble", ".note")
  expect tab.bounding_boxes(css(".chart .column")).all(column => column.width >= 16.0)
}

// All that a note could be about.
fn game_shown(tab: BrowserTab) -> List<Text> {
  tab.texts(css(".cloud, .clock, .orders li, .culprit b, .tools :enabled"))
    + ["{tab.count(css(".trouble, .pointer"))} marks"]
}

test "in any window, a finger or a key can close any note, and nothing else changes" {
  set_time_limit(240s)
  tab = open_in(each(devices), "/", has_touch: true)

  // The first stair fails and has a hint to follow. The second wins.
  for stair in ["Apricot Sky Rose", "Rose Apricot Butter Violet Sky"] {
    tab.click("Clear")
    thread(tab, stair)
    for button in ["Hint", "Send Pip up"] {
      for is_by_key in [false, true] {
        tab.tap(button)
        expect tab.count(css(".note")) == 1 and not tab.overflows_horizontally(css(".note"))
        before = game_shown(tab)
        if is_by_key { tab.press_in("Close", "enter") } else { tab.tap("Close") }
        expect tab.count(css(".note")) == 0 and game_shown(tab) == before
      }
    }
  }
}

type Occasion = bad_address | hint | verdict | refusal

// The tallest tower, with the widest name and advice, leaves the least room.
test "in every window, any note and the tools are wholly in sight, however it's scrolled" {
  set_time_limit(240s)
  address = address_of(Design { ..tallest(), advice: "W".repeat(80) })
  tab = open_in((1280, 800), address, has_touch: true)
  match each(Occasion.all) {
    :bad_address => tab.visit("/?made=01")
    :hint => {
      thread(tab, "Rose")
      tab.press("h")
    }
    :verdict => tab.press("c")
    :refusal => {
      tab.click("Make a tower")
      advise(tab, "W".repeat(81))
    }
  }

  for window in phones + narrow_edges + wide_edges {
    tab.resize(window.0, window.1)
    for distance in [5000.0, -5000.0] {
      tab.scroll_by(css(".tower"), 0.0, distance)
      expect is_in_sight(tab, ".note, .note *, .tools button", window)
      expect are_apart(tab, ".note", ".tools")
    }
  }
}

// A run of vowel signs counts as one letter, so it can't be wrapped.
test "a name or advice that can't be wrapped doesn't push a note or the tools off a phone" {
  made = Design { ..tallest(), name: "\u{0bcc}".repeat(30), advice: "\u{0bcc}".repeat(80) }
  tab = open_in((360, 640), address_of(made), has_touch: true)
  tab.press("h")
  expect not tab.overflows_horizontally(css("html"))
  expect is_in_sight(tab, ".note, .tools button", (360, 640))
}

test "no window leaves out a button or a link" {
  set_time_limit(120s)
  tab = fullest_tower_in((1280, 800))
  controls = tab.bounding_boxes(css("button, a")).size
  for (width, height) in devices {
    tab.resize(width, height)
    expect tab.bounding_boxes(css("button, a")).size == controls
    expect not tab.overflows_horizontally(css("html"))
  }
}

test "a small phone's first screen has a cloud on it, and on its side the foot of the chart" {
  tab = open_tab("/")
  tab.resize(360, 640)
  cloud = tab.bounding_box(css(".loose .tint-sky"))
  is_cloud_shown = cloud.y + cloud.height <= tab.bounding_box(css(".tools")).y
  tab.resize(844, 390)
  south = tab.bounding_box(css(".chart .axis", text: "S"))
  expect (is_cloud_shown, south.y + south.height <= 390.0) == (true, true)
}

fn expect_room_to_play(tab: BrowserTab, window: WindowSize) {
  first_cloud = ".loose .sortable-row:first-child"
  needed = ".chart .axis, .brief p, .conditions li, {first_cloud}"
  expect is_in_sight(tab, needed, window)
  expect are_apart(tab, needed, ".tools") and are_apart(tab, first_cloud, ".plan")
}

// A touch screen has taller buttons. Every endless tower has the same advice.
test "in any window, any tower opens with its advice, its whole chart and a cloud in sight" {
  set_time_limit(240s)
  (window, has_touch) = (each(devices), each(false, true))
  tab = open_in(window, "/?tower=13", has_touch: has_touch)
  expect_room_to_play(tab, window)
  for number in 1..=12 {
    tab.click("Tower {number}")
    expect_room_to_play(tab, window)
  }

  // The next tower is opened from a page that has been scrolled.
  tab.visit("/?tower=1")
  expect_room_to_play(tab, window)
  thread(tab, "Violet Sky")
  tab.focus("Move Rose")
  tab.press("c")
  tab.click("Next tower")
  expect_room_to_play(tab, window)
}

test "so does the tallest shared tower, with the widest name and advice" {
  set_time_limit(240s)
  window = each(devices)
  tab = open_in(window, "/", has_touch: true)
  long_words = "{"W".repeat(15)} ".repeat(5)
  all_advice: List<Advice?> = [none, "W".repeat(80), "☕".repeat(80), long_words]
  for advice in all_advice {
    tab.visit(address_of(Design { ..tallest(), advice }))
    expect_room_to_play(tab, window)
    for part in ["html", "h2", ".brief p"] { expect not tab.overflows_horizontally(css(part)) }
  }
}

test "a small phone's pictures only give up room to advice that needs it" {
  tab = open_tab("/")
  tab.resize(360, 640)
  usual = tab.bounding_box(css(".pictures")).height
  tab.visit(address_of(Design { ..tallest(), advice: nudge }))
  expect tab.bounding_box(css(".pictures")).height == usual
  tab.visit(address_of(Design { ..tallest(), advice: "☕".repeat(80) }))
  expect tab.bounding_box(css(".pictures")).height < usual
  tab.click("Tower 1")
  expect tab.bounding_box(css(".pictures")).height == usual
}

// From the bottom up. A mark flips the step.
const walkthrough: List<Text> = [
  "Violet Sky",
  "Butter Violet Sky Apricot Rose",
  "Apricot Butter Sky Rose Violet",
  "Rose! Sky Violet Butter",
  "Butter Apricot Violet Sky Rose",
  "Violet! Mint Rose Apricot",
  "Butter Sky Rose! Apricot Violet",
  "Butter Lime Mint Rose Sky Violet",
  "Violet Mint Rose Lime Apricot! Butter",
  "Rose! Apricot Butter Iris Violet Lime Sky",
  "Mint Rose Violet! Iris Butter Lime! Apricot",
  "Violet Cocoa Iris Mint Sky Apricot! Rose Pearl Lime",
]

test "the whole game can be played through, and on into the endless towers" {
  set_time_limit(120s)
  tab = open_tab("/")
  tab.set_reduced_motion(true)
  for stair in walkthrough {
    for step in stair.split(' ') {
      (name, mark) = step.cut('!')
      thread(tab, name)
      if mark is not none { tab.click("Flip {name}") }
    }

    tab.click("Send Pip up")
    tab.click("Next tower")
  }

  expect tab.count(css("a.solved")) == 12 and tab.address() == "/?tower=13"
}

test "a finger can thread, flip and climb" {
  tab = open_in((390, 800), "/?tower=4", has_touch: true)
  for control in ["Thread Rose", "Flip Rose", "Send Pip up"] { tab.tap(control) }
  expect note(tab)
    == "The stair runs out / It ends at height 3, south-west. "
      + "Cat is still waiting at height 7, north-west."
  expect tab.count(css(".ghost-step")) == 0
}

test "no run of clicks and keys breaks the page" {
  set_time_limit(180s)
  tab = open_tab("/?tower=9")
  tab.set_frame_rate(4)
  tab.run_random_steps(150)
}

test "no run of clicks and keys breaks the workshop" {
  set_time_limit(240s)
  tab = open_tab("/?tower=4")
  tab.set_frame_rate(4)
  for _ in 0..8 {
    tab.visit("/?workshop")
    tab.run_random_steps(20)
  }
}

// README.md shows a newcomer this game.
test "the first tower is missed with Sky below Violet, and won with them the other way round" {
  tab = open_tab("/?tower=1")
  thread(tab, "Sky Violet")
  climb_at_once(tab)
  expect note(tab)
    == "Rabbit's balcony is missed / "
      + "Violet is level with it at height 7, but doesn't pass south-east."
  expect tab.texts(css(".culprit b")) == ["Violet"]
  for _ in 0..2 { tab.click("Undo") }
  thread(tab, "Violet Sky")
  climb_at_once(tab)
  expect note(tab)
    == "Breakfast is served! / The last plate arrived at 11:54, 6 minutes before noon."
}
