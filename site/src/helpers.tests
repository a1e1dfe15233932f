import test_tabs { BrowserTab, css }

// The names on the pole, from the bottom up.
pub fn on_pole(tab: BrowserTab) -> Text { tab.texts(css(".threaded b")).reversed().join(" ") }

pub fn loose(tab: BrowserTab) -> Text { tab.texts(css(".loose b")).join(" ") }

pub fn thread(tab: BrowserTab, names: Str) {
  for name in names.split(' ') { tab.click("Thread {name}") }
}
