import random { Rng }
import ../made/samples
import ./climb
import ./path
import ./solver
import ./tower { Balcony, Cloud, Direction, Tint }

// Its balconies stand beside a stair, which may still melt, be late or be cramped. Narrow clouds
// make room for flips, and thin ones for low ceilings.
fn random_tower(edit rng: Rng) -> Tower {
  clouds = List.filled_by(5, index => Cloud {
    tint: Tint.all[index],
    thickness: if rng.chance(0.3) { 1 } else { rng.between(1, 4) },
    width: if rng.chance(0.3) { 1 } else { rng.between(1, 4) },
    lasts_past_start: if rng.chance(0.3) { rng.between(-1, 12) } else { 20 },
    is_lopsided: rng.chance(0.5),
  })

  var steps = clouds.map(cloud => Step { cloud, is_flipped: cloud.is_lopsided and rng.chance(0.2) })
  rng.shuffle(edit steps)
  served = rng.sample(path.spans(steps), rng.between(1, 4)).sorted_by(span => span.top)
  balconies = served.map(span => Balcony {
    height: span.top,
    direction: Direction.at(span.bearing_of(rng.below(span.cloud.width))),
  })

  Tower { clouds, balconies, headroom: rng.between(2, 4), noon: rng.between(6, 18) }
}

// Judges every stair that begins with this one, compares the scout on each, and says if any wins.
fn compare_from(tower: Tower, stair: Stair, edit lookout: Scout) -> Bool {
  var can_win = climb.judge(tower, path.along(stair.steps)) is :delivered(_)
  height = stair.steps.sum(path.thickness)
  if tower.balconies.any(balcony => balcony.height > height) {
    for cloud in stair.loose() {
      for is_flipped in [false, true] {
        var taller = stair
        is_threaded = taller.insert(stair.steps.size, Step { cloud, is_flipped })
        if is_threaded and compare_from(tower, taller, edit lookout) { can_win = true }
      }
    }
  }

  expect lookout.rules_out(tower, stair) == not can_win
  can_win
}

// A dead end that it let through would do no harm to the answers, but could make the search slow.
test "the scout rules out just the stairs that trying everything does" {
  set_time_limit(120s)
  var rng = random.new(2), solvable = 0
  for _ in 0..300 {
    tower = random_tower(edit rng)
    var lookout = Scout(tower)
    if compare_from(tower, Stair(tower.clouds), edit lookout) { solvable += 1 }
  }

  // Both kinds of tower were tried.
  expect 60 <= solvable <= 240
}

test "the hardest tower that's known has 140,395 dead ends to try, and not billions of stairs" {
  tower = samples.hardest().tower()
  var lookout = Scout(tower)
  expect lookout.rules_out(tower, Stair(tower.clouds))
  expect lookout.dead_ends.size == 140_395
}

test "ten clouds that could go in any order and be flipped anywhere still get an answer" {
  clouds = Tint.all.map(tint => Cloud {
    tint,
    thickness: 4,
    width: 1,
    lasts_past_start: 45,
    is_lopsided: true,
  })

  for (direction, ways) in [(Direction.east, 21), (Direction.south_east, 0)] {
    tower = Tower { clouds, balconies: [Balcony { height: 40, direction }], headroom: 2, noon: 45 }
    var stair = Stair(tower.clouds)
    expect solver.solutions(tower, stair, 21).size == ways
    for cloud in tower.clouds { stair.thread(Step { cloud }) }
    expect (solver.hint(tower, stair) is none) == (ways == 0)
  }
}
