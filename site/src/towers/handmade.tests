import ../guests { Guest }
import ../rules/climb
import ../rules/path
import ../rules/solver
import ../rules/stair { Stair, Step }

fn solutions(tower: Tower) -> List<Stair> { solver.solutions(tower, Stair(tower.clouds), 100) }

fn numbered(number: Int) -> Tower { levels[number - 1].tower }

fn flips(stair: Stair) -> Int { stair.steps.count(step => step.is_flipped) }

test "every tower can be solved, and after the first in one or two ways" {
  counts = levels.map(level => solutions(level.tower).size)
  expect counts[0] > 0 and counts[1..] == [2, 1, 1, 1, 1, 1, 1, 1, 1, 1, 1]
}

test "no two balconies of a tower share a guest" {
  expect levels.all(level => level.tower.balconies.size <= Guest.all.size)
}

test "the rule that a tower brings in rules out stairs that would otherwise work" {
  warm = numbered(3)
  cool = Tower { ..warm, clouds: warm.clouds.map(cloud => Cloud { ..cloud, lasts_past_start: 99 }) }
  expect solutions(cool).size > solutions(warm).size
  expect solutions(Tower { ..numbered(5), headroom: 2 }).size > solutions(numbered(5)).size

  late = numbered(6)
  lasting = late.clouds.map(cloud => Cloud { ..cloud, lasts_past_start: 99 })
  expect solutions(Tower { ..late, clouds: lasting, noon: 99 }).size > solutions(late).size
}

test "what the advice says about flips is true" {
  expect solutions(numbered(4)).all(stair => flips(stair) == 1 and not stair.loose().is_empty())
  expect solutions(numbered(7)).all(stair => flips(stair) == 1 and not stair.steps[0].is_flipped)
  expect solutions(numbered(9)).all(stair => flips(stair) == 1)
  expect solutions(numbered(11)).all(stair => flips(stair) == 2)
}

test "following the hints mends any stair" (index: u8, picks: List<(u8, Bool)>) {
  set_time_limit(120s)
  tower = levels[Int(index) % levels.size].tower
  var stair = Stair(tower.clouds)
  for (pick, is_flipped) in picks {
    cloud = tower.clouds[Int(pick) % tower.clouds.size]
    stair.thread(Step { cloud, is_flipped: is_flipped and cloud.is_lopsided })
  }

  for _ in 0..2 * tower.clouds.size {
    hint = solver.hint(tower, stair) else panic("there's no hint")
    if hint == :ready { break }
    hint.follow(edit stair)
  }

  expect climb.judge(tower, path.along(stair.steps)) is :delivered(_)
}
