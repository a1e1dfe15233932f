import test_tabs { BrowserTab, css, open_blank_tab, wait }
import ../helpers { heading, is_in_sight, note, thread }

with test_tabs

const brief = ".brief h2, .brief p, .conditions li"
const turners = ".turners button"

fn open_in(window: (Int, Int), address: Str, has_touch: Bool = false) -> BrowserTab {
  tab = open_blank_tab()
  if has_touch { tab.add_touch_screen() }
  tab.resize(window.0, window.1)
  tab.set_reduced_motion(true)
  tab.visit(address)
  tab
}

fn are_apart(tab: BrowserTab, these: Str, those: Str) -> Bool {
  others = tab.bounding_boxes(css(those))
  tab.bounding_boxes(css(these)).all(part => not others.any(other => other.overlaps(part)))
}

fn expect_brief_uncovered(tab: BrowserTab, window: (Int, Int)) {
  expect is_in_sight(tab, "{brief}, {turners}", window)
  expect are_apart(tab, turners, brief)
}

fn conditions(tab: BrowserTab) -> Text { tab.texts(css(".conditions li")).join(" / ") }

test "on a tablet on its side, Pip's gap can be read, and a tap on either button turns the view" {
  set_time_limit(120s)
  window = each((1080, 740), (1112, 760), (1133, 680))
  tab = open_in(window, "/?tower=5", has_touch: true)
  expect conditions(tab) == "11:43 17 minutes to noon / Pip needs a gap of 3"
  expect_brief_uncovered(tab, window)
  for button in ["Turn the view left", "Turn the view right"] {
    before = tab.attribute(css(".tower .doorstep"), "d")
    tab.tap(button)
    wait(1s)
    expect tab.attribute(css(".tower .doorstep"), "d") != before
  }
}

test "on a small laptop, nothing covers the title, the advice, the clock or the gap" {
  set_time_limit(120s)
  window = each((1057, 700), (1093, 525), (1057, 390))
  tab = open_in(window, "/?tower=1")
  expect conditions(tab) == "11:45 15 minutes to noon / Pip needs a gap of 2"
  expect_brief_uncovered(tab, window)
  tab.click("Tower 12")
  tab.click("Make a tower")
  expect heading(tab) == "The workshop"
  expect conditions(tab) == "11:38 22 minutes to noon / Pip needs a gap of 3"
  expect_brief_uncovered(tab, window)
}

test "on a short laptop, a verdict is in sight and clear of the turn buttons" {
  set_time_limit(120s)
  window = each((1093, 525), (1057, 390))
  tab = open_in(window, "/?tower=2")
  thread(tab, "Apricot Rose Sky")
  tab.press("c")
  expect note(tab)
    == "The ceiling is too low / In the south-east, Sky is only 1 above Apricot. "
      + "Pip needs a gap of 2."
  expect tab.is_visible("Close") and is_in_sight(tab, ".note, .note *", window)
  expect are_apart(tab, turners, ".note")
}
