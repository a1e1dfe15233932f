import test_tabs { BrowserTab, css, wait }
import ../helpers { heading, note, thread }
import ../made/design { Design }
import ../made/samples { address_of, copy_of_tower, tallest }
import ../windows { WindowSize, are_apart, is_in_sight, open_in, wide_edges }

with test_tabs

const brief = ".brief h2, .brief p, .conditions li"
const turners = ".turners button"

fn expect_brief_uncovered(tab: BrowserTab, window: WindowSize) {
  expect is_in_sight(tab, "{brief}, {turners}", window)
  expect are_apart(tab, turners, brief)
}

fn conditions(tab: BrowserTab) -> Text { tab.texts(css(".conditions li")).join(" / ") }

test "on a tablet on its side, Pip's gap can be read, and a tap on either button turns the view" {
  set_time_limit(120s)
  window = each((1080, 740), (1112, 760), (1133, 680))
  tab = open_in(window, "/?tower=5", has_touch: true)
  expect conditions(tab) == "11:43 17 minutes to noon / Pip needs a gap of 3"
  expect_brief_uncovered(tab, window)
  for button in ["Turn the view left", "Turn the view right"] {
    before = tab.attribute(css(".tower .doorstep"), "d")
    tab.tap(button)
    wait(1s)
    expect tab.attribute(css(".tower .doorstep"), "d") != before
  }
}

test "on a small laptop, nothing covers the title, the advice, the clock or the gap" {
  set_time_limit(120s)
  window = each((1057, 700), (1093, 525), (1057, 390))
  tab = open_in(window, "/?tower=1")
  expect conditions(tab) == "11:45 15 minutes to noon / Pip needs a gap of 2"
  expect_brief_uncovered(tab, window)
  tab.click("Tower 12")
  tab.click("Make a tower")
  expect heading(tab) == "The workshop"
  expect conditions(tab) == "11:38 22 minutes to noon / Pip needs a gap of 3"
  expect_brief_uncovered(tab, window)
}

test "on a short laptop, a verdict is in sight and clear of the turn buttons" {
  set_time_limit(120s)
  window = each((1093, 525), (1057, 390))
  tab = open_in(window, "/?tower=2")
  thread(tab, "Apricot Rose Sky")
  tab.press("c")
  expect note(tab)
    == "The ceiling is too low / In the south-east, Sky is only 1 above Apricot. "
      + "Pip needs a gap of 2."
  expect tab.is_visible("Close") and is_in_sight(tab, ".note, .note *", window)
  expect are_apart(tab, turners, ".note")
}

// The page's own longest advice and title, and a maker's that leave the least room below them.
fn crowded_address() -> Text {
  match each(0..5) {
    0 => "/?tower=1"
    1 => "/?tower=2"
    2 => "/?workshop"
    3 => address_of(Design { ..tallest(), advice: "{"W".repeat(15)} ".repeat(5) })
    else =>
      address_of(Design { ..copy_of_tower(6), name: "☕".repeat(30), advice: "☕".repeat(80) })
  }
}

test "in every wide window, no control covers the brief, and nothing covers a turn button" {
  set_time_limit(240s)
  has_touch = each(false, true)
  tab = open_in((1057, 390), crowded_address(), has_touch: has_touch)
  side = if has_touch { 44.0 } else { 32.0 }
  for window in wide_edges {
    tab.resize(window.0, window.1)
    expect_brief_uncovered(tab, window)
    expect are_apart(tab, "a, button", brief) and are_apart(tab, turners, ".masthead, .panel")
    expect tab.bounding_boxes(css(turners)).map(it => (it.width, it.height)) == [(side, side); 2]
  }
}

test "in every wide window, the tallest notes are in sight and clear of the turn buttons" {
  set_time_limit(240s)
  tab = open_in((1057, 390), crowded_address(), has_touch: true)
  if tab.is_visible("Puzzle") { tab.click("Stair") }
  if tab.is_enabled("Clear") { tab.click("Clear") }
  thread(tab, "Apricot Rose Sky")
  for key in ["h", "c"] {
    tab.press(key)
    for window in wide_edges {
      tab.resize(window.0, window.1)
      expect is_in_sight(tab, ".note, .note *, {turners}", window)
      expect are_apart(tab, turners, ".note")
    }
  }
}

test "in a narrow window, the turn buttons are in the picture's bottom corners" {
  set_time_limit(120s)
  tab = open_in((360, 640), "/?tower=5", has_touch: each(false, true))
  for (width, height) in [(360, 640), (844, 390), (820, 1100), (1056, 390), (1056, 700)] {
    tab.resize(width, height)
    stage = tab.bounding_box(css(".stage"))
    (left, right) =
      (tab.bounding_box("Turn the view left"), tab.bounding_box("Turn the view right"))
    expect left.x == stage.x and right.x + right.width == stage.x + stage.width - 4.0
    expect left.y == right.y and left.y + left.height == stage.y + stage.height
  }
}
