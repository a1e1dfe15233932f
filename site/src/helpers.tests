import test_tabs { BrowserTab, css, open_tab }

pub fn heading(tab: BrowserTab) -> Text { tab.texts(css("h2")).join("") }

pub fn under_heading(tab: BrowserTab) -> Text { tab.texts(css(".brief p")).join("") }

pub const no_advice = "Someone made this tower, and there's a way up it."

// The names on the pole, from the bottom up.
pub fn on_pole(tab: BrowserTab) -> Text { tab.texts(css(".threaded b")).reversed().join(" ") }

pub fn loose(tab: BrowserTab) -> Text { tab.texts(css(".loose b")).join(" ") }

// The rows under the chart, from the lowest balcony up.
pub fn balconies(tab: BrowserTab) -> List<Text> { tab.texts(css(".orders li")).reversed() }

pub fn thread(tab: BrowserTab, names: Str) {
  for name in names.split(' ') { tab.click("Thread {name}") }
}

// A climb that fails at its first slice has nothing to skip.
pub fn climb_at_once(tab: BrowserTab) {
  tab.click("Send Pip up")
  if tab.is_visible("Skip ahead") { tab.click("Skip ahead") }
}

// Follows hints until the stair will do, and returns how many that took.
pub fn follow_hints(tab: BrowserTab) -> ignorable Int {
  var followed = 0
  tab.click("Hint")
  while tab.is_visible("Do it for me") {
    tab.click("Do it for me")
    followed += 1
    tab.click("Hint")
  }

  expect note(tab) == "Hint / This stair will do. Send Pip up!"
  followed
}

pub fn win_by_hints(tab: BrowserTab) -> ignorable Int {
  followed = follow_hints(tab)
  climb_at_once(tab)
  expect note(tab).starts_with("Breakfast is served!")
  followed
}

pub fn open_copy_of(number: Int) -> BrowserTab {
  tab = open_tab("/?tower={number}")
  tab.click("Make a tower")
  tab
}

pub fn rename(tab: BrowserTab, name: Str) {
  tab.type("Name", name)
  tab.press("enter")
}

pub fn advise(tab: BrowserTab, advice: Str) {
  tab.type("Advice", advice)
  tab.press("enter")
}

pub fn ways_up(tab: BrowserTab) -> Text { tab.texts(css(".ways > p")).join("") }

// The title and the sentence of the note under the tower.
pub fn note(tab: BrowserTab) -> Text { tab.texts(css(".note h3, .note p")).join(" / ") }

// How far an element's style moves it, across and down. A browser leaves out a second 0.
pub fn translation(tab: BrowserTab, target: Str) -> (F64, F64) {
  style = tab.attribute(target, "style") else panic("the element has no style")
  numbers =
    style.replace("px", " ").replace(";", " ").words().list().filter_map(it => it.to_float())
  (numbers[0], numbers.get(1) else 0.0)
}
