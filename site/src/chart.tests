import test_tabs { BrowserTab, css, open_tab }
import ./helpers { climb_at_once, thread, translation }
import ./made/design { Design, Recipe }
import ./made/samples { address_of, tallest }
import ./rules/tower { Tint }

with test_tabs

// Reads a slice's column and height back from where it's drawn, in the first tower's nine rows.
fn drawn_at(tab: BrowserTab, slice: Str) -> Text {
  (x, y) = translation(tab, css(slice))
  column = (x / 32.0).round().to_int_clamped()
  height = ((540.0 - y) / 540.0 * 9.0).round().to_int_clamped()
  "{height} {tab.texts(css("text.axis"))[column]}"
}

test "a step is drawn at its height and directions, and wraps round the chart's edge" {
  tab = open_tab("/")
  thread(tab, "Sky")
  drawn = List.filled_by(3, i => drawn_at(tab, ".chart .tint-sky .slice:nth-child({i + 1})"))
  expect drawn == ["6 SW", "6 S", "6 SE"]
  expect tab.texts(css(".chart .tint-sky text")) == [":52", ":53", ":54"]
  expect tab.attribute(css(".chart .tint-sky .slice:first-child rect"), "height") == "118.8"
}

test "a balcony is lined up only while both its height and its direction are met" {
  tab = open_tab("/")
  expect tab.texts(css(".orders li")) == ["Rabbit height 7, SE", "Cat height 4, W lined up"]
  expect tab.attribute(css(".marker.met"), "transform") == "translate(208 300)"
  thread(tab, "Sky Violet")
  expect tab.count(css(".marker.met")) == 1
  tab.click("Take off Sky")
  thread(tab, "Sky")
  expect tab.count(css(".marker.met")) == 2 and tab.count(css(".orders .met")) == 2
}

test "a step that's being held lines up the balconies that dropping it would" {
  tab = open_tab("/")
  thread(tab, "Sky Violet")
  tab.press_in("Move Sky", "space")
  tab.press("up")
  expect tab.count(css(".marker.met")) == 2
  tab.press("escape")
  expect tab.count(css(".marker.met")) == 1
}

test "each of four balconies has its own guest, and they're listed from the top down" {
  expect open_tab("/?tower=12").texts(css(".orders li"))
    == ["Owl height 20, NE", "Bear height 16, N", "Rabbit height 13, E", "Cat height 8, SE"]
}

test "pointing at a loose cloud shows where it would go" {
  tab = open_tab("/")
  tab.hover("Thread Violet")
  expect drawn_at(tab, ".ghost-step .slice:last-child") == "5 S"
  tab.hover(css("h1"))
  expect tab.count(css(".ghost-step")) == 0
}

test "Pip is drawn on the last spot that she got to, in a box as tall as the gap she needs" {
  tab = open_tab("/")
  expect drawn_at(tab, ".chart .climber") == "0 S"
  expect tab.attribute(css(".chart .climber > rect"), "height") == "120"
  tab.click("Take off Rose")
  thread(tab, "Sky")
  climb_at_once(tab)
  expect drawn_at(tab, ".chart .climber") == "3 NW"
}

test "a flipped step's minutes run from right to left" {
  tab = open_tab("/?tower=6")
  thread(tab, "Violet")
  tab.click("Flip Violet")
  expect tab.texts(css(".chart .tint-violet text")) == [":53", ":54"]
  expect drawn_at(tab, ".chart .tint-violet .slice:first-child").ends_with(" SW")
  expect drawn_at(tab, ".chart .tint-violet .slice:last-child").ends_with(" W")
}

test "the preview of the next step follows a flip below it" {
  tab = open_tab("/?tower=6")
  thread(tab, "Violet")
  tab.click("Flip Violet")
  tab.hover("Thread Mint")
  expect drawn_at(tab, ".ghost-step .slice").ends_with(" NW")
}

// It has four balconies on neighboring rows, above some thick clouds and below the spare ones.
fn crowded(thick: Int, spare: Int) -> Design {
  clouds = List.filled_by(thick + 3 + spare, at => Recipe {
    tint: Tint.all[at],
    thickness: if thick <= at < thick + 3 { 1 } else { 4 },
    width: 1,
  })

  balconies =
    List.filled_by(4, at => Balcony { height: 4 * thick + at, direction: Direction.at(thick + at) })

  Design { ..tallest(), clouds, balconies }
}

test "however tall the chart, each balcony's height is printed, and no height is over another" {
  set_time_limit(240s)
  made =
    each(crowded(5, 0), crowded(5, 1), crowded(7, 0), tallest(), Design { ..tallest(), gap: 4 })
  tab = open_tab(address_of(made))
  expect tab.texts(css(".height.wanted")) == made.balconies.map(balcony => "{balcony.height}")
  for (width, height) in [(360, 640), (844, 390), (1280, 800)] {
    tab.resize(width, height)
    (chart, printed) = (tab.bounding_box(css(".plan")), tab.bounding_boxes(css(".chart .height")))
    expect printed.size >= 15
    for at, label in printed {
      expect not printed[..at].any(other => other.overlaps(label))
      expect chart.x <= label.x and label.x + label.width <= chart.x + chart.width
    }
  }
}

test "the tallest numbered tower still has every height printed" {
  expect open_tab("/?tower=12").texts(css(".height")) == List.filled_by(24, height => "{height}")
}
