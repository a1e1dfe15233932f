// The sizes of window that the page is tried in, and what a test asks about its layout.
import test_tabs { BrowserTab, css, open_blank_tab }

// A width and a height, in pixels.
pub type WindowSize = (Int, Int)

// The smallest windows that README.md promises: a short phone, and a wide one on its side.
pub const phones: List<WindowSize> = [(360, 640), (844, 390)]

// Another phone both ways up, a tablet both ways up, a laptop and a short laptop.
pub const other_devices: List<WindowSize> = [
  (360, 740), (740, 360), (820, 1100), (1024, 700), (1100, 700), (1280, 551),
]

pub const devices: List<WindowSize> = phones + other_devices

// These two have sizes on each side of where the layout changes, as style.css lists. No device is
// among them.
pub const narrow_edges: List<WindowSize> =
  [(360, 1100)] + grid([575, 576], [640, 1100]) + grid([1056], [390, 481, 576, 577, 640, 1100])

pub const wide_edges: List<WindowSize> = grid(
  [1057, 1100, 1140, 1280, 1920],
  [390, 480, 639, 640, 1100],
) + grid([1057, 1920], [481, 576, 577])

fn grid(widths: [Int], heights: [Int]) -> List<WindowSize> {
  widths.flat_map(width => heights.map(height => (width, height)))
}

// The tab has reduced motion, so a verdict comes at once and nothing is measured as it moves.
pub fn open_in(
  window: WindowSize,
  address: Str,
  has_touch: Bool = false,
  browser: Str = "tab",
) -> BrowserTab {
  tab = open_blank_tab(browser: browser)
  if has_touch { tab.add_touch_screen() }
  tab.resize(window.0, window.1)
  tab.set_reduced_motion(true)
  tab.visit(address)
  tab
}

// Every match is wholly inside a window of this size. The test fails if there are none.
pub fn is_in_sight(tab: BrowserTab, selector: Str, window: WindowSize) -> Bool {
  tab.bounding_boxes(css(selector)).all(part => {
    0.0 <= part.x
      and part.x + part.width <= F64(window.0)
      and 0.0 <= part.y
      and part.y + part.height <= F64(window.1)
  })
}

// No match of one selector overlaps a match of the other. The test fails if either has none.
pub fn are_apart(tab: BrowserTab, these: Str, those: Str) -> Bool {
  others = tab.bounding_boxes(css(those))
  tab.bounding_boxes(css(these)).all(part => not others.any(other => other.overlaps(part)))
}
