// People share towers by number, and their saved stairs are kept by number, so a number has to go
// on giving the same puzzle. If one of these fails, so has every link to that tower, so
// mend the code. They're never rewritten to fit a change.
import codec
import random
import sha256
import test_tabs { css, open_tab }
import ../rules/stair { Stair, Step }
import ../rules/tower { Cloud }
import ../words

// All that the rules look at. A cloud is its thickness by its width, and ~ marks a lopsided one.
fn written(number: Number) -> List<Text> {
  tower = level(number).tower
  clouds = tower.clouds.map(cloud => {
    mark = if cloud.is_lopsided { "~" } else { "" }
    "{cloud.tint.name}{mark} {cloud.thickness}x{cloud.width} till {cloud.lasts_past_start}"
  })

  balconies = tower.balconies.map(balcony => "{balcony.height} {balcony.direction.letters}")
  clouds + [balconies.join(", "), "gap {tower.headroom}, noon {tower.noon}"]
}

fn fingerprint(numbers: [Int]) -> Text {
  all = numbers.flat_map(number => written(number)).join("\n")
  codec.hex(sha256.sha256(all)[..8])
}

test "tower 13 is the one that it has always been" {
  expect written(13) == [
    "rose 3x4 till 19", "apricot~ 1x4 till 5", "butter 3x1 till 19", "lime 2x2 till 19",
    "mint~ 2x1 till 19", "sky 3x3 till 11", "iris 2x4 till 19", "violet 3x2 till 7",
    "4 W, 12 W, 16 N", "gap 3, noon 19",
  ]
}

test "so is the last tower" {
  expect written(999_999) == [
    "rose 3x4 till 17", "apricot 1x1 till 18", "butter 3x2 till 13", "lime 3x1 till 8",
    "mint 3x3 till 18", "sky~ 2x3 till 18", "iris~ 1x4 till 18", "violet 1x2 till 3",
    "6 W, 8 SE, 14 NW", "gap 3, noon 18",
  ]
}

test "so are the handmade towers" {
  expect fingerprint(List.filled_by(12, index => 1 + index)) == "2b6f9095b088a518"
}

// A small change to the recipe, such as one more try, only alters a few towers in a hundred.
test "so are the next 200 towers, and 100 more from all over the range" {
  set_time_limit(120s)
  expect fingerprint(List.filled_by(200, index => 13 + index)) == "bda9ce33320854be"
  expect fingerprint(List.filled_by(100, index => 9_973 * (index + 1))) == "92d2f7a6400c9532"
}

// Of the hints that would do, these are the ones that the first search gave.
test "the numbered towers give the hints that they always have" {
  set_time_limit(120s)
  var rng = random.new(3), said = List<Text>()
  for number in 1..=40 {
    tower = level(number).tower
    for _ in 0..5 {
      var clouds: List<Cloud> = copy tower.clouds, stair = Stair(tower.clouds)
      rng.shuffle(edit clouds)
      for cloud in clouds[..rng.below(clouds.size + 1)] {
        stair.thread(Step { cloud, is_flipped: cloud.is_lopsided and rng.below(2) == 0 })
      }

      while solver.hint(tower, stair) is some(hint) and hint != :ready {
        said.push(words.hint(hint))
        hint.follow(edit stair)
      }
    }
  }

  expect said.size == 1445
  expect codec.hex(sha256.sha256(said.join("\n"))[..8]) == "cedbda48fe52f1b8"
}

test "the browser makes the same tower as the native code does" with test_tabs {
  tab = open_tab("/?tower=999999")
  expect tab.texts(css(".loose .make")) == [
    "Rose 3 thick, 4 wide", "Apricot 1 thick, 1 wide", "Butter 3 thick, 2 wide",
    "Lime 3 thick, 1 wide", "Mint 3 thick, 3 wide", "Sky 2 thick, 3 wide",
    "Iris 1 thick, 4 wide", "Violet 1 thick, 2 wide",
  ]
  expect tab.texts(css(".melts")) == ["till 11:59", "till 11:55", "till 11:50", "till 11:45"]
  expect tab.texts(css(".orders li"))
    == ["Bear height 14, NW", "Rabbit height 8, SE", "Cat height 6, W"]
  expect tab.is_visible("Pip needs a gap of 3")
}
