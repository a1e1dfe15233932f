import random
import test_tabs { BrowserTab, becomes_true, css, open_tab, wait }
import ./helpers { climb_at_once, note, thread, translation }
import ./rules/path
import ./rules/stair { Step }
import ./rules/tower { Tint }
import ./towers/catalog { Number }
import ./windows { open_in }
import ./words

with test_tabs

fn clock(tab: BrowserTab) -> Text { tab.texts(css(".clock")).join("") }

test "Pip takes her time, and the verdict comes when she's done" {
  set_time_limit(120s)
  tab = open_tab("/")
  tab.set_frame_rate(25)
  thread(tab, "Violet Sky")
  expect clock(tab) == "11:45 15 minutes to noon" and tab.is_visible("Pip needs a gap of 2")
  tab.click("Send Pip up")
  wait(1700ms)
  expect clock(tab) == "11:48 12 minutes to noon" and note(tab) == ""
  expect tab.count(css(".breakfast")) == 0
  wait(1600ms)
  expect tab.texts(css(".orders .state")) == ["lined up", "served"]
  expect tab.texts(css(".tag.served")) == ["4 W"]
  wait(3400ms)
  expect tab.count(css(".breakfast")) == 2 and tab.count(css(".pointer")) == 0
  expect tab.count(css(".confetti")) == 1
  expect clock(tab) == "11:54 6 minutes to noon"
  expect note(tab)
    == "Breakfast is served! / The last plate arrived at 11:54, 6 minutes before noon."
}

test "a failed climb marks the step that's to blame, until the stair is changed" {
  tab = open_tab("/")
  tab.click("Take off Rose")
  thread(tab, "Sky")
  climb_at_once(tab)
  expect note(tab).starts_with("Cat's balcony is missed")
  expect tab.texts(css(".culprit b")) == ["Sky"] and clock(tab).starts_with("11:50")

  // The ring is on the cat's balcony, in the seventh column and four of nine rows up.
  expect tab.attribute(css(".trouble"), "transform") == "translate(192 300)"
  expect tab.count(css(".pointer")) == 1 and tab.count(css(".confetti")) == 0
  tab.click("Undo")
  expect note(tab) == "" and tab.count(css(".culprit")) == 0 and clock(tab).starts_with("11:45")
}

// Puts just these steps on the pole, from the bottom up, and climbs them.
fn climb_only(tab: BrowserTab, stair: Str) {
  if tab.is_enabled("Clear") { tab.click("Clear") }
  thread(tab, stair)
  climb_at_once(tab)
}

test "a step that's level with a missed balcony is to blame, and not the one above it" {
  tab = open_tab("/")
  for stair in ["Apricot Sky Rose", "Apricot Sky"] {
    climb_only(tab, stair)
    expect note(tab)
      == "Cat's balcony is missed / Sky is level with it at height 4, but doesn't pass west."
    expect tab.texts(css(".culprit b")) == ["Sky"] and clock(tab).starts_with("11:50")
    expect_ringed(tab, :balcony, "4 W")
  }
}

test "a top step that's level with a waiting balcony misses it, and the stair doesn't run out" {
  tab = open_tab("/")
  thread(tab, "Sky Violet")
  climb_at_once(tab)
  expect note(tab)
    == "Rabbit's balcony is missed / "
      + "Violet is level with it at height 7, but doesn't pass south-east."
  expect tab.texts(css(".culprit b")) == ["Violet"] and clock(tab).starts_with("11:56")
  expect tab.texts(css(".tag.served")) == ["4 W"]
  expect_ringed(tab, :balcony, "7 SE")
}

test "a stair that ends below the next balcony runs out, and no step is to blame" {
  tab = open_tab("/")
  climb_at_once(tab)
  expect note(tab)
    == "The stair runs out / It ends at height 4, west. "
      + "Rabbit is still waiting at height 7, south-east."
  expect tab.count(css(".culprit")) == 0 and clock(tab).starts_with("11:51")
  expect_ringed(tab, :balcony, "7 SE")
}

test "a step that goes straight past a balcony is to blame, and not the top one" {
  tab = open_tab("/")
  climb_only(tab, "Rose Apricot Sky Violet")
  expect note(tab)
    == "Cat's balcony is missed / It's at height 4, but Sky goes straight from 3 to 5."
  expect tab.texts(css(".culprit b")) == ["Sky"] and clock(tab).starts_with("11:48")
  expect_ringed(tab, :balcony, "4 W")
}

test "noon marks the slice that Pip is too late for, whether or not it's on the top step" {
  tab = open_tab("/?tower=6")
  for stair in ["Rose Butter Mint Apricot", "Rose Butter Mint"] {
    climb_only(tab, stair)
    expect note(tab)
      == "Noon has struck / Pip only gets to height 6, south at 12:00, which is too late."
    expect tab.texts(css(".culprit b")) == ["Mint"]
    expect_ringed(tab, :slice, "6 S")
  }
}

test "changing the stair calls Pip back" {
  tab = open_tab("/")
  tab.click("Send Pip up")
  wait(2s)
  tab.click("Clear")
  wait(10s)
  expect note(tab) == "" and clock(tab).starts_with("11:45")
  tab.click("Send Pip up")
  expect note(tab).starts_with("The stair runs out")
}

test "a double click on Skip ahead doesn't start the climb again" {
  tab = open_tab("/")
  tab.click("Send Pip up")
  wait(1s)
  tab.double_click("Skip ahead")
  expect note(tab).starts_with("The stair runs out")
}

type Gesture = click | double_click | held_c | held_enter | held_space

fn hold(tab: BrowserTab, key: Str) {
  tab.focus(css(".send"))
  tab.key_down(key)
  tab.key_repeat(key)
  tab.key_up(key)
}

test "any one gesture sends Pip up or skips ahead, and never both" {
  set_time_limit(120s)
  gesture = each(Gesture.all)
  tab = open_tab("/")
  tab.set_frame_rate(4)
  for label in ["Skip ahead", "Send Pip up", "Skip ahead"] {
    match gesture {
      :click => tab.click(css(".send"))
      :double_click => tab.double_click(css(".send"))
      :held_c => hold(tab, "c")
      :held_enter => hold(tab, "enter")
      :held_space => hold(tab, "space")
    }

    wait(1s)
    expect tab.texts(css(".send")) == [label] and (note(tab) == "") == (label == "Skip ahead")
  }
}

test "someone who wants less motion gets the verdict at once" {
  tab = open_tab("/")
  tab.set_reduced_motion(true)
  tab.click("Send Pip up")
  expect note(tab).starts_with("The stair runs out")
}

test "the clock runs on to the minute at which a cloud is gone" {
  tab = open_tab("/?tower=3")
  expect tab.texts(css(".melts")) == ["till 11:54", "till 11:48"]
  thread(tab, "Butter Apricot")
  climb_at_once(tab)
  expect note(tab).starts_with("Apricot has melted") and clock(tab).starts_with("11:49")
  expect tab.count(css(".cloud-slice.gone")) == 4
    and tab.count(css(".block.gone.tint-apricot")) == 1
  expect tab.count(css(".balloon")) == 1
}

test "a low ceiling blames the step overhead, and is marked on the step below" {
  tab = open_tab("/?tower=7")
  thread(tab, "Apricot Rose")
  tab.click("Flip Rose")
  expect tab.texts(css(".threaded .place")) == ["5 S at 11:50", "2 NE at 11:47"]
  expect tab.attribute("Flip Rose", "aria-pressed") == "true"
  climb_at_once(tab)
  expect tab.texts(css(".culprit b")) == ["Rose"] and tab.count(css(".trouble rect")) == 1
  expect (tab.attribute(css(".trouble"), "transform") else "").starts_with("translate(32 441.8")
}

test "a balcony that's reached at noon isn't served" {
  tab = open_tab("/?tower=6")
  thread(tab, "Rose Butter Mint")
  climb_at_once(tab)
  expect note(tab).starts_with("Noon has struck") and clock(tab) == "12:00 noon"
  expect tab.count(css(".breakfast")) == 0
}

test "a cloud is still there in its last minute" {
  tab = open_tab("/?tower=3")
  thread(tab, "Apricot Sky")
  climb_at_once(tab)
  expect clock(tab).starts_with("11:48") and tab.count(css(".gone")) == 0
}

test "breakfast arrives with Pip, and not a minute before" {
  tab = open_tab("/")
  tab.set_frame_rate(10)
  tab.click("Send Pip up")
  expect becomes_true(10s, () => tab.count(css(".breakfast")) == 1)
  expect clock(tab).starts_with("11:51")
}

test "holding a step in a winning place calls Pip back, and doesn't win" {
  tab = open_tab("/")
  tab.set_frame_rate(4)
  thread(tab, "Sky Violet")
  tab.click("Send Pip up")
  tab.press_in("Move Sky", "space")
  expect tab.is_visible("Skip ahead")
  tab.press("up")
  expect tab.is_visible("Send Pip up")
  wait(10s)
  expect note(tab) == "" and tab.count(css("a.solved")) == 0
}

fn numbers_in(tab: BrowserTab, target: Str, attribute: Str) -> List<F64> {
  text = tab.attribute(target, attribute) else panic("the element has no {attribute}")
  text.replace("(", " ").replace(")", " ").words().list().filter_map(word => word.to_float())
}

// How far from the pole the ring is drawn.
table Ringed | radius: F64 {
  balcony    | 198.0
  slice      | 112.0
}

// Both pictures mark this place, which is written as in "4 W".
fn expect_ringed(tab: BrowserTab, ringed: Ringed, place: Str) {
  [digits, letters, ..] = place.words().list() else panic("{place} isn't a place")
  height = digits.to_float() else panic("{place} has no height")

  // The chart is 540 high, and a direction's letters are in the middle of its 32 wide column.
  rows = F64(tab.count(css(".chart .rule")) - 1)
  in_chart = numbers_in(tab, css(".trouble"), "transform")
  expect in_chart[0] + 16.0 == numbers_in(tab, css(".chart .axis", text: letters), "x")[0]
  expect ((540.0 - in_chart[1]) / 540.0 * rows - height).abs() < 0.01

  // Wherever the camera is, the island's letters are 192 from the pole, and a height is 32.
  compass = css(".compass", text: letters)
  (x, y) = (numbers_in(tab, compass, "x")[0], numbers_in(tab, compass, "y")[0] - 5.0)
  in_scene = numbers_in(tab, css(".pointer"), "transform")
  expect (in_scene[0] - x * ringed.radius / 192.0).abs() < 0.1
  expect (in_scene[1] - y * ringed.radius / 192.0 + 32.0 * height).abs() < 0.1
}

fn between(text: Str, before: Str, after: Str) -> Text {
  rest = text.cut_text(before).1 else panic("there's no {before} in {text}")
  rest.cut_text(after).0
}

fn letters_for(label: Str) -> Text {
  direction = Direction.all.first_where(it => it.label == label) else panic("{label} is nowhere")
  direction.letters
}

// The place in a guest's row under the chart.
fn balcony_of(tab: BrowserTab, guest: Str) -> Text {
  between(tab.texts(css(".orders li")).join(" / "), "{guest} height ", " / ").replace(",", "")
}

// The height in a step's row.
fn height_of(tab: BrowserTab, step: Tint) -> Text {
  tab.texts(css(".threaded .tint-{step.name} .place"))[0].cut(' ').0
}

// Reads the verdict as a player would, and finds what it's about in the lists and the chart.
fn expect_marks_to_agree(tab: BrowserTab) {
  told = note(tab)
  named = Tint.all
    .filter(it => told.contains(it.label))
    .sorted_by(it => { told.cut_text(it.label).0.size })

  var blamed = named.first()
  if told.contains("balcony is missed") {
    expect_ringed(tab, :balcony, balcony_of(tab, told.cut_text("'s").0))
  } else if told.contains("has melted") {
    needed_at = between(told, "needs it at ", ".")[2..]
    crossed = tab.texts(css(".chart > .tint-{named[0].name} text"))
    nth = 1 + (crossed.find(needed_at) else panic("the step isn't crossed at {needed_at}"))
    slice = css(".chart > .tint-{named[0].name} .slice:nth-child({nth})")
    direction = Direction.at(translation(tab, slice).0.to_int_clamped() / 32)
    expect_ringed(tab, :slice, "{height_of(tab, named[0])} {direction.letters}")
  } else if told.starts_with("The ceiling is too low") {
    height = if told.contains("the doorstep") { "0" } else { height_of(tab, named[1]) }
    expect_ringed(tab, :slice, "{height} {letters_for(between(told, "In the ", ","))}")
  } else if told.starts_with("Noon has struck") {
    height = between(told, "height ", ",")
    expect_ringed(tab, :slice, "{height} {letters_for(between(told, ", ", " at "))}")
    blamed = Tint.all.first_where(it => {
      tab.count(css(".threaded .tint-{it.name}")) == 1 and height_of(tab, it) == height
    })
  } else {
    expect told.starts_with("The stair runs out")
    expect_ringed(tab, :balcony, balcony_of(tab, between(told, ". ", " is still")))
  }

  expect tab.texts(css(".culprit b")).join(" ") == (blamed?.label else "")
}

const wordings: List<Text> = [
  "is level with", "goes straight from", "has melted", "above the doorstep", "The ceiling", "Noon",
  "runs out",
]

// Random stairs nearly all miss the first balcony. So this keeps one for each wording, and another
// if there's one that goes on above the slice where Pip is stopped.
fn failing_stairs(number: Number) -> List<Text> {
  played = catalog.level(number).tower
  var rng = random.new(number), kept = Map<(Size, Bool), Text>()
  for _ in 0..500 {
    clouds = rng.sample(played.clouds, rng.between(1, played.clouds.size))
    spots = path.along(clouds.map(cloud => Step { cloud }))
    judged = climb.judge(played, spots)
    :stopped(stop, _) = judged else continue
    told = words.report(played, spots, judged)
    wording = wordings.find_where(it => "{told.title} {told.detail}".contains(it))
      else panic("{told.title} is a new kind of fault")
    goes_on = spots[stop..].any(spot => spot.step > spots[stop].step)
    kept[(wording, goes_on)] = clouds.map(cloud => cloud.tint.label).join(" ")
  }

  kept.values()
}

test "for every kind of fault, the sentence, the red row and both rings agree" {
  set_time_limit(240s)
  var told = ""
  for number in [3, 5, 6, 8] {
    tab = open_tab("/?tower={number}")
    tab.set_reduced_motion(true)
    for stair in failing_stairs(number) {
      climb_only(tab, stair)
      expect_marks_to_agree(tab)
      told.add(note(tab))
    }

    tab.close()
  }

  expect wordings.filter(wording => not told.contains(wording)) == []
}

// All that a climb leaves on the page, and the angle that the tower is seen from.
fn aftermath(tab: BrowserTab) -> List<Text> {
  tab.texts(css(".note, .clock, .culprit b, .orders li, .tag.served, .send"))
    + [".trouble", ".pointer", ".gone", ".breakfast", ".balloon"].map(it => "{tab.count(css(it))}")
    + [".tower .climber", ".tower .doorstep"].map(it => "{tab.bounding_box(css(it))}")
}

type Trial = key_escape | key_back | mouse_escape | mouse_back | finger_cancel | finger_back

// Holds Sky one place higher, looks, and then calls the move off or puts the step back.
fn try_moving_sky(tab: BrowserTab, trial: Trial, while_held: fn()) {
  tab.focus("Move Sky")
  (handle, game) = (tab.bounding_box("Move Sky"), tab.bounding_box(css(".game")))
  (x, home) = (handle.x - game.x + 10.0, handle.y - game.y + handle.height / 2.0)
  match trial {
    :key_escape | :key_back => for key in ["space", "up"] { tab.press(key) }
    :mouse_escape | :mouse_back => {
      tab.point_at(css(".game"), x, home)
      tab.pointer_down()
      tab.point_at(css(".game"), x, home - 46.0)
    }
    :finger_cancel | :finger_back => {
      tab.finger_down(css(".game"), x, home)
      wait(1s)
      tab.finger_move(css(".game"), x, home - 46.0)
    }
  }

  wait(1s)
  while_held()
  match trial {
    :key_escape | :mouse_escape => tab.press("escape")
    :key_back => for key in ["down", "space"] { tab.press(key) }
    :mouse_back => tab.point_at(css(".game"), x, home)
    :finger_cancel => tab.cancel_touch()
    :finger_back => tab.finger_move(css(".game"), x, home)
  }

  wait(1s)
  if trial is :mouse_escape | :mouse_back { tab.pointer_up() }
  if trial == :finger_back { tab.finger_up() }
  wait(1s)
}

// The first stair wins, the second misses a balcony after serving one, and the third melts.
test "however a move is tried and given up, the page is left just as the climb left it" {
  set_time_limit(240s)
  (number, stair) = each(
    (2, "Butter Violet Sky Apricot Rose"),
    (1, "Rose Apricot Butter Sky Violet"),
    (3, "Butter Apricot Sky Rose"),
  )
  tab = open_in((each(1280, 390), 800), "/?tower={number}")
  tab.set_frame_rate(4)
  climb_only(tab, stair)
  wait(1s)
  for _ in 0..3 { tab.click("Turn the view left") }
  wait(1s)
  for is_closed in [false, true] {
    if is_closed { tab.click("Close") }
    for trial in Trial.all {
      tab.scroll_by(css(".tower"), 0.0, 5000.0)
      tab.focus("Move Sky")
      before = aftermath(tab)
      try_moving_sky(tab, trial, () => {
        expect tab.count(css(".note, .culprit, .trouble, .pointer, .gone, .served")) == 0
      })

      expect aftermath(tab) == before
    }
  }
}
