import test_tabs { BoundingBox, BrowserTab, css, open_tab, wait }
import ../helpers { balconies, climb_at_once, thread }
import ../made/design { Design }
import ../made/samples { address_of, tallest }
import ../windows { are_apart }

with test_tabs

// The middle of a part of the scene, in pixels to the right of the pole's foot and above it.
fn offset(tab: BrowserTab, selector: Str) -> (F64, F64) {
  (part, ground) = (tab.bounding_box(css(selector)), tab.bounding_box(css(".grass")))
  (
    part.x + part.width / 2.0 - ground.x - ground.width / 2.0,
    ground.y + ground.height / 2.0 - part.y - part.height / 2.0,
  )
}

test "every slice of the stair is drawn, with a layer for each unit of thickness" {
  tab = open_tab("/")
  expect tab.count(css(".cloud-slice")) == 6
  expect tab.count(css(".cloud-slice.tint-apricot .layer")) == 4
  tab.click("Take off Apricot")
  wait(1s)
  expect tab.count(css(".cloud-slice")) == 4
  expect tab.texts(css(".tag")).sorted() == ["4 W", "7 SE"]
}

test "a step comes to rest where the rules put it, even if it's moved again on the way" {
  tab = open_tab("/")
  rose = ".cloud-slice.tint-rose .top"
  at_first = tab.attribute(css(rose), "d")
  tab.click("Take off Rose")
  tab.click("Thread Rose")
  wait(1s)

  // Rose is now at height 4 in the west, which is to the left, beside the cat.
  (x, y) = offset(tab, rose)
  (cat_x, cat_y) = offset(tab, ".terrace.cat .deck")
  expect cat_x < x < 0.0 and (y - cat_y).abs() < 20.0
  tab.click("Undo")
  tab.click("Undo")
  wait(1s)
  expect tab.attribute(css(rose), "d") == at_first
}

test "the view turns while it's dragged, and by its buttons" {
  tab = open_tab("/")
  cat = ".terrace.cat .deck"
  expect offset(tab, cat).0 < -100.0
  tab.point_at(css(".tower"), -150.0, -100.0)
  tab.pointer_down()
  tab.point_at(css(".tower"), 150.0, -100.0)
  tab.pointer_up()
  tab.point_at(css(".tower"), -150.0, -100.0)
  expect offset(tab, cat).0 > 100.0
  for _ in 0..4 { tab.click("Turn the view left") }
  wait(1s)
  expect offset(tab, cat).0 < -100.0
}

test "the keyboard can turn the view in a narrow window" {
  tab = open_tab("/")
  tab.resize(1024, 700)
  for _ in 0..4 { tab.press_in("Turn the view left", "space") }
  wait(1s)
  expect offset(tab, ".terrace.cat .deck").0 > 50.0
}

test "the buttons take the camera from Pip, as a drag does" {
  set_time_limit(120s)
  tab = open_tab("/")
  tab.set_frame_rate(20)
  tab.click("Send Pip up")
  tab.press_in("Turn the view left", "space")
  wait(1s)
  turned = tab.attribute(css(".tower .doorstep"), "d")
  wait(1s)
  expect tab.is_visible("Skip ahead") and tab.attribute(css(".tower .doorstep"), "d") == turned
}

test "Pip ends up in front, at the balcony that she served last" {
  tab = open_tab("/")
  tab.set_reduced_motion(true)
  for control in ["Thread Violet", "Thread Sky", "Send Pip up"] { tab.click(control) }
  wait(1s)
  (x, y) = offset(tab, ".tower .pip")
  (deck_x, deck_y) = offset(tab, ".terrace.rabbit .deck")
  expect 0.0 < x < deck_x and 30.0 < y - deck_y < 80.0
}

test "a new tower is seen from its door" {
  tab = open_tab("/")
  at_first = tab.attribute(css(".tower .climber"), "transform")
  tab.click("Turn the view left")
  wait(1s)
  expect tab.attribute(css(".tower .climber"), "transform") != at_first
  tab.click("Tower 2")
  expect tab.attribute(css(".tower .climber"), "transform") == at_first
}

test "the pointer goes round the balcony that's still waiting" {
  tab = open_tab("/")
  tab.set_reduced_motion(true)
  tab.click("Send Pip up")
  wait(1s)
  (x, y) = offset(tab, ".pointer ellipse")
  (guest_x, guest_y) = offset(tab, ".terrace.rabbit .face")
  expect (x - guest_x).abs() < 5.0 and (y - guest_y).abs() < 30.0
}

const cat_tag = ".tag:has(.face.cat)"
const rabbit_tag = ".tag:has(.face.rabbit)"

test "the tags of a near balcony and a far one don't overlap" {
  tab = open_tab("/?tower=6")
  tab.resize(1366, 768)
  thread(tab, "Rose Butter Mint Apricot")
  climb_at_once(tab)
  wait(3s)
  expect tab.texts(css(cat_tag)) == ["6 N"] and tab.texts(css(rabbit_tag)) == ["9 SE"]
  expect are_apart(tab, cat_tag, rabbit_tag)
}

test "two tags that hang one above the other show whose they are" {
  tab = open_tab("/?tower=6")
  for (width, height) in [(1366, 768), (360, 640), (844, 390)] {
    tab.resize(width, height)
    expect tab.texts(css(cat_tag)) == ["6 N"] and tab.texts(css(rabbit_tag)) == ["9 SE"]
    expect are_apart(tab, cat_tag, rabbit_tag)
  }
}

// A drag can leave the view at any angle. One of 28 pixels turns it by a third of a slice, and
// a tag is 94 of the picture's units wide.
test "wherever the view is left, no two tags overlap, and each stays by its balcony" {
  set_time_limit(240s)
  tab = open_tab("/?tower={each(2, 6, 11, 12, 13)}")
  for _ in 0..24 {
    tags = tab.bounding_boxes(css(".tag"))
    for at, tag in tags { expect not tags[..at].any(other => other.overlaps(tag)) }
    for guest, label in balconies(tab) {
      place = (label.cut_text("height ").1 else panic("{label} has no height")).replace(",", "")
      tag = tab.bounding_box(css(".tag", text: place))
      deck = tab.bounding_box(css(".{guests.Guest.all[guest].name} .deck"))
      expect deck.x < tag.x + tag.width / 2.0 < deck.x + deck.width
      expect 0.0 < tag.y - deck.y < 3.5 * tag.height
    }

    tab.point_at(css(".tower"), 0.0, -100.0)
    tab.pointer_down()
    tab.point_at(css(".tower"), 28.0 * 94.0 / tags[0].width, -100.0)
    tab.pointer_up()
  }
}

fn holds(outer: BoundingBox, inner: BoundingBox) -> Bool {
  outer.x <= inner.x
    and inner.x + inner.width <= outer.x + outer.width
    and outer.y <= inner.y
    and inner.y + inner.height <= outer.y + outer.height
}

// The shared tower has the widest lettering that a tag can.
test "from any side, each tag has the face of the guest who's listed there, beside its lettering" {
  set_time_limit(240s)
  widest = Design { ..tallest(), balconies: [Balcony { height: 20, direction: :north_west }] }
  tab = open_tab(each("/?tower=6", "/?tower=12", "/?tower=13", address_of(widest)))
  tab.set_reduced_motion(true)
  tab.set_frame_rate(4)
  for _ in 0..slices {
    listed = tab.texts(css(".orders li"))
    expect tab.count(css(".tag")) == listed.size
    for row in listed {
      [name, _, height, letters] = row.replace(",", "").words().list() else panic("{row} is odd")
      tag = ".tag:has(.face.{name.lower_ascii()})"
      expect tab.texts(css(tag)) == ["{height} {letters}"]
      [plate, face, lettering] =
        tab.bounding_boxes(css("{tag} :is(rect, .face, text)")) else panic("a tag has three parts")
      expect holds(plate, face) and holds(plate, lettering) and not face.overlaps(lettering)
    }

    tab.click("Turn the view left")
    wait(1s)
  }
}

test "in the opening view, neither the kitchen nor Pip covers any of the island's letters" {
  tab = open_tab("/")
  expect tab.is_visible(css(".compass", text: "SW"))
  for (width, height) in [(1280, 800), (1366, 768), (360, 640), (844, 390)] {
    tab.resize(width, height)
    expect are_apart(tab, ".compass", ".tower :is(.roof, .wall, .shadow, .pip)")
  }
}
