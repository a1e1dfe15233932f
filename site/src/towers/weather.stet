// Makes the endless towers that come after the handmade ones. Each is drawn round a stair that
// works, so it can be solved, and the same seed always gives the same tower.
import random { Rng }
import ../rules/climb
import ../rules/path
import ../rules/solver
import ../rules/stair { Stair, Step }
import ../rules/tower { Balconies, Balcony, Cloud, Clouds, Tint, Tower }

part lemmas/weather

const step_count = 7
const tries = 12
const most_solutions_counted = 12

// Both are in minutes from the start, and later than any stair here can be crossed.
const never_melts = 99
const distant_noon = 99

// Of a few towers, this picks the one with the fewest solutions.
pub fn tower(seed: Int) -> Tower {
  claim never panics except ["deep recursion"]
  claim solver.can_be_solved(result)

  // With no balconies, a tower could be solved by doing nothing.
  claim result.balconies.size == 3

  // Stet doesn't promise that these draw the same numbers in its next release.
  claim never uses Rng.between
  claim never uses Rng.chance
  claim never uses Rng.choice
  claim never uses Rng.weighted

  var rng = random.new(seed)
  var best = random_tower(edit rng)
  var fewest = count_solutions(best, most_solutions_counted)
  for _ in 1..tries {
    if fewest <= 2 { break }
    other = random_tower(edit rng)
    count = count_solutions(other, fewest)
    if count < fewest { (best, fewest) = (other, count) }
  }

  best
}

fn count_solutions(tower: Tower, limit: Size) -> Size {
  solver.solutions(tower, Stair(tower.clouds), limit).size
}

fn random_tower(edit rng: Rng) -> Tower {
  claim never panics
  claim solver.can_be_solved(result) and result.balconies.size == 3

  headroom = between(edit rng, 2, 3)
  tints = random_tints(edit rng)
  shaped = roomy_steps(edit rng, tints[..step_count], headroom)
  noon = path.along(shaped).size + rng.below(2)
  spare = Cloud { ..random_cloud(edit rng, tints[step_count]), lasts_past_start: noon }
  steps = with_melting_times(edit rng, shaped, noon)
  clouds = loose_clouds(steps, spare)
  made = Tower { clouds, balconies: random_balconies(edit rng, steps), headroom, noon }

  // The steps that the tower was drawn round are a way up it.
  proof stays_roomy(shaped, steps, headroom)
  proof lasts_long_enough(steps)
  proof climb.wins_by_the_top(made, path.along(steps))
  proof stair.can_be_built(made.clouds, steps)
  made
}

fn between(edit rng: Rng, low: Size, high: Size) -> Int {
  proved require low <= high

  low + rng.below(high - low + 1)
}

fn chance(edit rng: Rng, probability: F64) -> Bool { rng.float() < probability }

// One for each step, and the last for a spare cloud.
fn random_tints(edit rng: Rng) -> List<Tint> {
  claim result.size == step_count + 1 and result.all_distinct(tint => tint)

  var tints: List<Tint> = Tint.all[..step_count + 1]
  spec in_order = tints
  rng.shuffle(edit tints)
  proof permutation_distinct(tints, in_order, tint => tint)
  tints
}

// There's a step for each tint, and only lopsided ones are flipped.
spec fn is_made_from(steps: [Step], tints: [Tint]) -> Bool {
  steps.size == tints.size and every at, step in steps {
    step.cloud.tint == tints[at] and (step.cloud.is_lopsided or not step.is_flipped)
  }
}

fn roomy_steps(edit rng: Rng, tints: [Tint], headroom: Int) -> List<Step> {
  require tints.size == step_count, 2 <= headroom <= 3
  claim is_made_from(result, tints) and climb.is_roomy(path.along(result), headroom)

  loop {
    steps = random_steps(edit rng, tints, headroom)
    if not has_twins(steps) and has_headroom(steps, headroom) { return steps }
  }
}

fn lasting_past_start(step: Step, minute: Int) -> Step {
  Step { ..step, cloud: Cloud { ..step.cloud, lasts_past_start: minute } }
}

// These are the lowest of the steps, changed only so that each lasts until it has been crossed.
spec fn are_timed(timed: [Step], steps: [Step]) -> Bool {
  timed.size <= steps.size and every at, step in timed {
    step == lasting_past_start(steps[at], step.cloud.lasts_past_start)
      and step.cloud.lasts_past_start >= steps[..at + 1].sum(path.width)
  }
}

// Some clouds melt soon after they've been crossed, and the rest last till noon.
fn with_melting_times(edit rng: Rng, steps: [Step], noon: Int) -> List<Step> {
  proved require steps.sum(path.width) <= noon
  claim result.size == steps.size and are_timed(result, steps)

  var timed = List<Step>(), passed_at = 0
  for below, step in steps {
    invariant passed_at == steps[..below].sum(path.width)
    invariant timed.size == below and are_timed(timed, steps)

    passed_at += step.cloud.width
    lasts_past_start = if chance(edit rng, 0.4) {
      min(passed_at + rng.below(3), noon)
    } else {
      noon
    }

    timed.push(lasting_past_start(step, lasts_past_start))
  }

  timed
}

// Left in the order of the stair, the clouds would give it away.
fn loose_clouds(steps: [Step], spare: Cloud) -> Clouds {
  proved require steps.all_distinct(step => step.cloud.tint)
  proved require every step in steps { step.cloud.tint != spare.tint }
  claim never panics
  claim every step in steps { result.has(step.cloud) }

  var clouds = steps.map(step => step.cloud) + [spare]
  clouds.sort_by(cloud => Int(cloud.tint))
  clouds
}

fn random_cloud(edit rng: Rng, tint: Tint) -> Cloud {
  claim result.tint == tint

  Cloud {
    tint,
    thickness: between(edit rng, 1, 3),
    width: between(edit rng, 1, 4),
    lasts_past_start: never_melts,
    is_lopsided: chance(edit rng, 0.2),
  }
}

// Most stairs turn back once, which needs a narrow, tall step just below the flipped one.
fn random_steps(edit rng: Rng, tints: [Tint], headroom: Int) -> List<Step> {
  require tints.size == step_count, 2 <= headroom <= 3
  claim is_made_from(result, tints)

  var steps = tints.map(tint => Step { cloud: random_cloud(edit rng, tint) })
  if chance(edit rng, 0.25) { return steps }
  turn = rng.below(steps.size - 1)
  steps[turn].is_flipped = true
  steps[turn].cloud.is_lopsided = true
  if turn > 0 {
    steps[turn - 1].cloud.width = 1
    steps[turn - 1].cloud.thickness = between(edit rng, headroom, 3)
  }

  steps
}

// Two clouds of one shape could swap places, which makes a tower looser and duller.
fn has_twins(steps: [Step]) -> Bool {
  Set.of(steps.map(step => (step.cloud.thickness, step.cloud.width))).size < steps.size
}

// With a balcony that's out of reach, the climber tries the whole stair.
fn has_headroom(steps: [Step], headroom: Int) -> Bool {
  claim if result { climb.is_roomy(path.along(steps), headroom) }

  out_of_reach = Balcony { height: 999, direction: :north }
  trial = Tower { clouds: [], balconies: [out_of_reach], headroom, noon: distant_noon }
  climb.judge(trial, path.along(steps)) is :stopped(_, :too_short(_))
}

fn random_balconies(edit rng: Rng, steps: [Step]) -> Balconies {
  require steps.size == step_count
  claim never panics
  claim every balcony in result { climb.is_served(balcony, path.along(steps)) }

  (low, middle) = (between(edit rng, 2, 3), between(edit rng, 4, 5))

  // allow(slow-guard): there are only three balconies to compare.
  [
    balcony_beside(edit rng, steps, low),
    balcony_beside(edit rng, steps, middle),
    balcony_beside(edit rng, steps, step_count),
  ]
}

fn balcony_beside(edit rng: Rng, steps: [Step], step: Int) -> Balcony {
  require 1 <= step <= steps.size
  claim never panics
  claim climb.is_served(result, path.along(steps))
  claim result.height == steps[..step].sum(path.thickness)

  slices = path.along(steps).filter(spot => spot.step == step)
  proof path.slices_of_step(steps, path.along(steps), step - 1)
  prove slices.has(path.along(steps)[steps[..step].sum(path.width)])
  spot = slices[rng.below(slices.size)]
  Balcony { height: spot.height, direction: spot.direction() }
}
