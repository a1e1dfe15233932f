// Makes the endless towers that come after the handmade ones. Each is drawn round a stair that
// works, so it can be solved, and the same seed always gives the same tower.
import random { Rng }
import ../rules/climb
import ../rules/path { Spot }
import ../rules/solver
import ../rules/stair { Stair, Step }
import ../rules/tower { Balcony, Cloud, Tint, Tower }

const step_count = 7
const tries = 12
const most_solutions_counted = 12
const never_melts = 99

// Of a few towers, this picks the one with the fewest solutions.
pub fn tower(seed: Int) -> Tower {
  var rng = random.new(seed)
  var best = draft(edit rng)
  var fewest = count_solutions(best, most_solutions_counted)
  for _ in 1..tries {
    if fewest <= 2 { break }
    other = draft(edit rng)
    count = count_solutions(other, fewest)
    if count < fewest { (best, fewest) = (other, count) }
  }

  best
}

fn count_solutions(tower: Tower, limit: Size) -> Size {
  solver.solutions(tower, Stair(tower.clouds), limit).size
}

fn draft(edit rng: Rng) -> Tower {
  headroom = rng.between(2, 3)
  var tints = List.filled_by(step_count + 1, index => Tint.all[index])
  rng.shuffle(edit tints)

  var steps = random_steps(edit rng, tints[..step_count], headroom)
  while has_twins(steps) or not has_headroom(steps, headroom) {
    steps = random_steps(edit rng, tints[..step_count], headroom)
  }

  spots = path.along(steps)
  noon = spots.size + rng.below(2)
  var clouds: List<Cloud> = [
    Cloud { ..random_cloud(edit rng, tints[step_count]), lasts_until: noon },
  ]
  var passed_at = 0
  for step in steps {
    passed_at += step.cloud.width
    lasts_until = if rng.chance(0.4) { min(passed_at + rng.below(3), noon) } else { noon }
    clouds.push(Cloud { ..step.cloud, lasts_until })
  }

  // Left in the order of the stair, the clouds would give it away.
  clouds.sort_by(cloud => Int(cloud.tint))
  served = [rng.between(2, 3), rng.between(4, 5), step_count]
  balconies = served.map(step => balcony_beside(edit rng, spots, step))
  Tower { clouds, balconies, headroom, noon }
}

fn random_cloud(edit rng: Rng, tint: Tint) -> Cloud {
  Cloud {
    tint,
    thickness: rng.between(1, 3),
    width: rng.between(1, 4),
    lasts_until: never_melts,
    is_lopsided: rng.chance(0.2),
  }
}

// Most stairs turn back once, which needs a narrow, tall step just below the flipped one.
fn random_steps(edit rng: Rng, tints: [Tint], headroom: Int) -> List<Step> {
  var steps = tints.map(tint => Step { cloud: random_cloud(edit rng, tint) })
  if rng.chance(0.25) { return steps }
  turn = rng.below(steps.size - 1)
  steps[turn].is_flipped = true
  steps[turn].cloud.is_lopsided = true
  if turn > 0 {
    steps[turn - 1].cloud.width = 1
    steps[turn - 1].cloud.thickness = rng.between(headroom, 3)
  }

  steps
}

// Two clouds of one shape could swap places, which makes a tower looser and duller.
fn has_twins(steps: [Step]) -> Bool {
  Set.of(steps.map(step => (step.cloud.thickness, step.cloud.width))).size < steps.size
}

// With a balcony that's out of reach, the climber tries the whole stair.
fn has_headroom(steps: [Step], headroom: Int) -> Bool {
  out_of_reach = Balcony { height: 999, direction: :north }
  trial = Tower { clouds: [], balconies: [out_of_reach], headroom, noon: never_melts }
  climb.judge(trial, path.along(steps)) is :stopped(_, :too_short(_))
}

fn balcony_beside(edit rng: Rng, spots: [Spot], step: Int) -> Balcony {
  spot = rng.choice(spots.filter(spot => spot.step == step)) else panic("a step has no slices")
  Balcony { height: spot.height, direction: spot.direction() }
}
