// Plays at random, and after each move reads the page back and compares it with a plain model.
import random { Rng }
import test_tabs { BrowserTab, css, open_tab }
import ../helpers { loose, note, translation }
import ../rules/climb
import ../rules/tower { Cloud, Tower }
import ../words
import ../towers/catalog
import ../rules/path

with test_tabs

data Model { steps: List<Step> = [], past: List<List<Step>> = [], future: List<List<Step>> = [] }

fn Model.become(edit self, take steps: List<Step>) {
  @past.push(@steps)
  @future.clear()
  @steps = steps
}

// Makes one move, in the page and in the model.
fn play(tab: BrowserTab, tower: Tower, edit model: Model, edit rng: Rng) {
  cloud = tower.clouds[rng.below(tower.clouds.size)]
  name = cloud.tint.label
  var steps = copy model.steps
  roll = rng.below(20)
  if roll < 3 and model.past.pop() is some(earlier) {
    tab.click("Undo")
    model.future.push(replace(edit model.steps, earlier))
  } else if roll < 9 and model.future.pop() is some(later) {
    tab.click("Redo")
    model.past.push(replace(edit model.steps, later))
  } else if roll == 9 {
    tab.reload()
    model = Model { steps }
  } else if steps.find_where(step => step.cloud == cloud) is some(at) {
    if cloud.is_lopsided and rng.chance(0.6) {
      tab.click("Flip {name}")
      steps[at].is_flipped = not steps[at].is_flipped
    } else if steps.size > 1 and rng.chance(0.6) {
      to = (at + rng.between(1, steps.size - 1)) % steps.size
      tab.press_in("Move {name}", "space")
      for _ in 0..(to - at).abs() {
        tab.press(if to > at { "up" } else { "down" })
      }

      tab.press("space")
      moved = steps.remove(at)
      steps.insert(to, moved)
    } else {
      tab.click("Take off {name}")
      _ = steps.remove(at)
    }

    model.become(steps)
  } else {
    tab.click("Thread {name}")
    model.become(steps + [Step { cloud }])
  }
}

const compass: List<Text> = ["S", "SE", "E", "NE", "N", "NW", "W", "SW"]

data Crossing { cloud: Cloud, height: Int, column: Int, time: Text }

fn crossings(tower: Tower, steps: [Step]) -> List<Crossing> {
  var found = List<Crossing>(), height = 0, column = 0, is_backward = false
  for step in steps {
    if step.is_flipped { is_backward = not is_backward }
    height += step.cloud.thickness
    for _ in 0..step.cloud.width {
      column = (column + if is_backward { 7 } else { 1 }) % 8
      minute = 60 - tower.noon + found.size + 1
      time = "{11 + minute / 60}:{(minute % 60).zero_pad(2)}"
      found.push(Crossing { cloud: step.cloud, height, column, time })
    }
  }

  found
}

fn expect_lists(tab: BrowserTab, tower: Tower, steps: [Step]) {
  crossed = crossings(tower, steps)
  rows = steps.reversed().flat_map(step => {
    last = crossed.last_where(it => it.cloud == step.cloud) else panic("a step has no slices")
    [Text(step.cloud.tint.label), "{last.height} {compass[last.column]} at {last.time}"]
  })

  expect tab.texts(css(".threaded b, .threaded .place")) == rows
  left = tower.clouds.filter(cloud => steps.all(step => step.cloud != cloud))
  expect loose(tab) == left.map(cloud => cloud.tint.label).join(" ")
  for step in steps.filter(step => step.cloud.is_lopsided) {
    expect tab.attribute("Flip {step.cloud.tint.label}", "aria-pressed") == "{step.is_flipped}"
  }
}

// The chart is 540 high, and its columns are 32 wide.
fn expect_chart(tab: BrowserTab, tower: Tower, steps: [Step], rows: Int) {
  crossed = crossings(tower, steps)
  expect tab.texts(css(".chart > .block text")) == crossed.map(it => Text(it.time[2..]))
  for step in steps {
    for index, slice in crossed.filter(it => it.cloud == step.cloud) {
      target = css(".chart > .tint-{step.cloud.tint.name} .slice:nth-child({index + 1})")
      (x, y) = translation(tab, target)
      expect x == F64(slice.column * 32)
      expect ((540.0 - y) / 540.0 * F64(rows) - F64(slice.height)).abs() < 0.01
    }
  }

  states = tower.balconies.reversed().map(balcony => crossed.any(it => {
    it.height == balcony.height and compass[it.column] == balcony.direction.letters
  }))

  expect tab.texts(css(".orders li")).map(row => row.ends_with("lined up")) == states
}

fn expect_verdict(tab: BrowserTab, tower: Tower, steps: [Step]) {
  tab.click("Send Pip up")
  walked = path.along(steps)
  told = words.report(tower, walked, climb.judge(tower, walked))
  expect note(tab) == "{told.title} / {told.detail}"
}

test "after any moves, the lists, the chart and the verdict are about one and the same stair" {
  set_time_limit(240s)
  var rng = random.new(5)

  // Both towers have lopsided clouds. `rows` is how many their charts have.
  for (which, rows) in [(6, 12), (11, 18)] {
    played = catalog.level(which).tower
    tab = open_tab("/?tower={which}")
    tab.set_reduced_motion(true)
    var model = Model {}
    for _ in 0..40 {
      play(tab, played, edit model, edit rng)
      expect note(tab) == ""
      expect tab.is_disabled("Undo") == model.past.is_empty()
      expect tab.is_disabled("Redo") == model.future.is_empty()
      expect_lists(tab, played, model.steps)
      expect_chart(tab, played, model.steps, rows)
      expect_verdict(tab, played, model.steps)
    }

    tab.close()
  }
}

test "whichever of two tabs a move is made in, it builds on all of the moves before it" {
  set_time_limit(240s)
  played = catalog.level(6).tower
  tabs = [open_tab("/?tower=6"), open_tab("/?tower=6")]
  for tab in tabs { tab.set_reduced_motion(true) }
  var rng = random.new(8), models = [Model {}, Model {}]
  for _ in 0..30 {
    mover = rng.below(2)
    play(tabs[mover], played, edit models[mover], edit rng)

    // The other tab has nothing left to undo, since that would take this move back too.
    steps = copy models[mover].steps
    if models[1 - mover].steps != steps { models[1 - mover] = Model { steps } }
    for index, tab in tabs {
      expect_lists(tab, played, steps)
      expect tab.is_disabled("Undo") == models[index].past.is_empty()
      expect tab.is_disabled("Redo") == models[index].future.is_empty()
    }
  }
}
