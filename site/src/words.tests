import ./rules/climb
import ./rules/path
import ./rules/stair { Stair, Step }
import ./towers/handmade

// Climbs a stair that's written as "rose sky!", where a mark flips the step.
fn told(number: Int, stair: Str) -> Text {
  tower = handmade.levels[number - 1].tower
  spots = path.along(stair.words().list().map(word => Step {
    cloud: tower.clouds.first_where(it => word.starts_with(it.tint.name)) else panic("no {word}"),
    is_flipped: word.ends_with("!"),
  }))

  Report { title, detail } = report(tower, spots, climb.judge(tower, spots))
  "{title} / {detail}"
}

test "a delivery says how much time was left" {
  expect told(6, "violet! mint rose apricot")
    == "Breakfast is served! / The last plate arrived at 11:59, 1 minute before noon."
}

test "a missed balcony says whether the height or the direction was wrong" {
  expect told(1, "apricot rose sky")
    == "Cat's balcony is missed / It's at height 4, but Sky goes straight from 3 to 5."
  expect told(1, "apricot sky rose")
    == "Cat's balcony is missed / Sky is level with it at height 4, but doesn't pass west."
}

test "a step that rises past two balconies misses the lower one first" {
  expect told(10, "rose butter lime mint apricot")
    == "Cat's balcony is missed / Mint is level with it at height 9, but doesn't pass south-east."
}

test "a melted cloud says when it went and when it was needed" {
  expect told(3, "butter apricot")
    == "Apricot has melted / It lasts till 11:48, but Pip needs it at 11:49."
}

test "a low ceiling names both steps and the gap" {
  expect told(5, "butter sky apricot")
    == "The ceiling is too low / In the south-east, Apricot is only 1 above Butter. "
      + "Pip needs a gap of 3."
  expect told(7, "apricot rose!")
    == "The ceiling is too low / In the south-east, Rose lies right on top of Apricot. "
      + "Pip needs a gap of 2."
}

test "of two steps that hang too low, the nearer is named" {
  expect told(11, "mint lime! violet!")
    == "The ceiling is too low / In the south-east, Lime lies right on top of Mint. "
      + "Pip needs a gap of 2."
}

test "noon says where Pip had got to" {
  expect told(6, "rose butter mint")
    == "Noon has struck / Pip only gets to height 6, south at 12:00, which is too late."
}

test "a stair that runs out says who's waiting" {
  expect told(1, "")
    == "The stair runs out / It ends at height 0, south. "
      + "Cat is still waiting at height 4, west."
}

test "any stair's verdict can be put into words" (index: u8, picks: List<(u8, Bool)>) {
  tower = handmade.levels[Int(index) % handmade.levels.size].tower
  var stair = Stair(tower.clouds)
  for (pick, is_flipped) in picks {
    cloud = tower.clouds[Int(pick) % tower.clouds.size]
    stair.thread(Step { cloud, is_flipped: is_flipped and cloud.is_lopsided })
  }

  spots = path.along(stair.steps)
  outcome = climb.judge(tower, spots)
  Report { title, detail } = report(tower, spots, outcome)
  expect (title == "Breakfast is served!") == (outcome is :delivered(_))

  // No gap, height or time is ever negative.
  expect not detail.contains(" -") and not detail.contains(":-")
}

test "ways up are counted to 20" {
  expect [0, 1, 2, 20, 21].map(count => ways_up(count))
    == ["No way up", "1 way up", "2 ways up", "20 ways up", "More than 20 ways up"]
}
