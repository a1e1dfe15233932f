// Searches for stairs that work, to give hints and to tell how hard a tower is.
import ./climb
import ./path
import ./scout { Scout }
import ./stair { Stair, Step }
import ./tower { Cloud, Tower }

// `take_off` names the lowest step that has to go, and the ones above it go too.
pub type Hint = ready | thread(Step) | flip(Cloud) | take_off(Cloud)

pub spec fn works(tower: Tower, steps: [Step]) -> Bool { climb.wins(tower, path.along(steps)) }

pub spec fn can_be_solved(tower: Tower) -> Bool {
  any stair: Stair { stair.clouds == tower.clouds and works(tower, stair.steps) }
}

spec fn begins_with(steps: [Step], lowest: [Step]) -> Bool {
  lowest.size <= steps.size and steps[..lowest.size] == lowest
}

// The stair is made from the same clouds as `base`, begins with its steps, and works.
spec fn solves(tower: Tower, stair: Stair, base: Stair) -> Bool {
  stair.clouds == base.clouds and begins_with(stair.steps, base.steps) and works(tower, stair.steps)
}

// It solves the tower, and would stop doing so if any of the steps above `base` came off its top.
pub spec fn is_way(tower: Tower, stair: Stair, base: Stair) -> Bool {
  solves(tower, stair, base)
    and every count in base.steps.size..stair.steps.size { not works(tower, stair.steps[..count]) }
}

// Some stair that's made from the same clouds begins with these steps, and works.
spec fn can_keep(tower: Tower, stair: Stair, lowest: [Step]) -> Bool {
  any other: Stair {
    other.clouds == stair.clouds and begins_with(other.steps, lowest) and works(tower, other.steps)
  }
}

// The lowest `count` steps of both are the same clouds, however they're flipped.
spec fn share_clouds(steps: [Step], others: [Step], count: Int) -> Bool {
  count <= steps.size
    and count <= others.size
    and every at in 0..count { steps[at].cloud == others[at].cloud }
}

// Some solution begins with these steps, and leaves the stair's lowest `count` clouds in place.
spec fn can_leave(tower: Tower, stair: Stair, lowest: [Step], count: Int) -> Bool {
  any other: Stair {
    other.clouds == stair.clouds
      and begins_with(other.steps, lowest)
      and share_clouds(other.steps, stair.steps, count)
      and works(tower, other.steps)
  }
}

// A step is only flipped if that lets more clouds stay, and only taken off if no flips could save
// it. What's left can be built on.
spec fn leads_on(given: Hint, tower: Tower, stair: Stair) -> Bool {
  steps = stair.steps
  match given {
    :ready => works(tower, steps)
    :thread(step) => stair.can_take(step) and can_keep(tower, stair, steps + [step])
    :flip(cloud) => any below, step in steps {
      flipped = Step { cloud, is_flipped: not step.is_flipped }
      step.cloud == cloud and cloud.is_lopsided and any count in below + 1..=steps.size {
        can_leave(tower, stair, steps[..below] + [flipped], count)
          and not can_leave(tower, stair, steps[..below + 1], count)
      }
    }
    :take_off(cloud) => any below, step in steps {
      step.cloud == cloud
        and not can_leave(tower, stair, [], below + 1)
        and can_keep(tower, stair, steps[..below])
    }
  }
}

// This is why the search may give up on a stair as soon as it has any other fault.
pub proof fn only_a_short_stair_can_be_mended(tower: Tower, steps: [Step], taller: [Step]) {
  require begins_with(taller, steps)
  claim if climb.judge(tower, path.along(steps)) is :stopped(_, fault)
      and fault is not :too_short(_) {
    not works(tower, taller)
  }

  path.taller_goes_on(steps, taller)
  climb.longer_fails_too(tower, path.along(steps), path.along(taller))
}

// Up to `limit` stairs that go on from this one, and end on the step that serves the last balcony.
pub fn solutions(tower: Tower, stair: Stair, limit: Size) -> List<Stair> {
  claim result.size <= limit
  claim if limit > 0 and works(tower, stair.steps) { result == [stair] }

  // It finds every way up that it has room for, and each of them once.
  claim every solution in result { is_way(tower, solution, stair) }
  claim if stair.clouds.all_distinct(cloud => cloud) { result.all_distinct(solution => solution) }
  claim if result.size < limit {
    every other: Stair {
      if is_way(tower, other, stair) { result.has(other) }
    }
  }

  // The claims above leave out stairs with steps to spare. This one covers those too, which
  // made/ways needs to prove that a tower with no way up can't be solved at all.
  claim if result.is_empty() and limit > 0 {
    every other: Stair { not solves(tower, other, stair) }
  }

  var found = List<Stair>(), lookout = Scout(tower)
  search(tower, stair, limit, edit found, edit lookout)
  found
}

// A hint tries many stairs, which share one scout so that no dead end is explored twice.
fn first_solution(tower: Tower, stair: Stair, edit lookout: Scout) -> Stair? {
  claim match result {
    some(solution) => solves(tower, solution, stair)
    none => every other: Stair { not solves(tower, other, stair) }
  }

  claim if works(tower, stair.steps) { result == stair }

  var found = List<Stair>()
  search(tower, stair, 1, edit found, edit lookout)
  found.pop()
}

// Adds solutions to `found`. If it has room for one and adds none, there are none.
fn search(tower: Tower, stair: Stair, limit: Size, edit found: List<Stair>, edit lookout: Scout) {
  claim terminates
  decreases stair.clouds.size - stair.steps.size
  claim (old found).size <= found.size <= max(limit, (old found).size)
  claim found[..(old found).size] == old found
  claim if (old found).size < limit and works(tower, stair.steps) { found == old found + [stair] }
  claim every at in (old found).size..found.size { is_way(tower, found[at], stair) }
  claim if stair.clouds.all_distinct(cloud => cloud) { differ_from(found, (old found).size) }
  claim if found.size < limit {
    every other: Stair {
      if is_way(tower, other, stair) { found.has(other) }
    }
  }

  // Unlike the claim above, this covers stairs with steps to spare. `solutions` and the hints are
  // proved from it.
  claim if found.size == (old found).size < limit {
    every other: Stair { not solves(tower, other, stair) }
  }

  if found.size >= limit or lookout.rules_out(tower, stair) { return }
  match climb.judge(tower, path.along(stair.steps)) {
    :delivered(_) => found.push(stair)
    :stopped(_, :too_short(_)) => {
      steps = next_steps(stair)
      for tried, step in steps {
        // While nothing has been found, no solution goes on with a step that has been tried.
        invariant if found.size == (old found).size {
          every other: Stair {
            if solves(tower, other, stair) and other.steps.size > stair.steps.size {
              not steps[..tried].has(other.steps[stair.steps.size])
            }
          }
        }

        invariant (old found).size <= found.size and every at in (old found).size..found.size {
          is_way(tower, found[at], stair)
            and found[at].steps.size > stair.steps.size
            and steps[..tried].has(found[at].steps[stair.steps.size])
        }

        invariant if found.size < limit {
          every other: Stair {
            if is_way(tower, other, stair)
                and other.steps.size > stair.steps.size
                and steps[..tried].has(other.steps[stair.steps.size]) {
              found.has(other)
            }
          }
        }

        var taller = stair
        taller.thread(step)

        // A stair can't have more steps than there are clouds, so the search ends.
        proof pigeonhole(taller.steps, it => it.cloud, taller.clouds)
        proof ways_go_on(tower, stair, taller, step)
        search(tower, taller, limit, edit found, edit lookout)
      }
    }
    // More steps on top can't mend any other fault.
    :stopped(_, _) => {
      prove every other: Stair { not solves(tower, other, stair) } by {
        if begins_with(other.steps, stair.steps) {
          only_a_short_stair_can_be_mended(tower, stair.steps, other.steps)
        }
      }
    }
  }
}

// No two of the stairs from this position on are the same.
spec fn differ_from(found: [Stair], first: Size) -> Bool {
  every later in first..found.size {
    every earlier in first..later { found[earlier] != found[later] }
  }
}

proof fn ways_go_on(tower: Tower, stair: Stair, taller: Stair, step: Step) {
  require taller.clouds == stair.clouds, taller.steps == stair.steps + [step]
  require not works(tower, stair.steps)
  claim every other: Stair {
    is_way(tower, other, taller)
      == (is_way(tower, other, stair)
        and other.steps.size > stair.steps.size
        and other.steps[stair.steps.size] == step)
  }
}

fn next_steps(stair: Stair) -> List<Step> {
  claim every step: Step { result.has(step) == stair.can_take(step) }
  claim if stair.clouds.all_distinct(cloud => cloud) { result.all_distinct(step => step) }

  loose = stair.loose()
  flipped = loose.filter(cloud => cloud.is_lopsided).map(cloud => Step { cloud, is_flipped: true })
  loose.map(cloud => Step { cloud }) + flipped
}

// The next move toward a solution that leaves as many of the player's clouds in place as any does.
// It's none only if the tower can't be solved.
pub fn hint(tower: Tower, stair: Stair) -> Hint? {
  claim never panics except ["deep recursion"]
  claim terminates
  claim (result is none) == not can_keep(tower, stair, [])
  claim (result == Hint.ready) == works(tower, stair.steps)
  claim if result is some(given) { leads_on(given, tower, stair) }

  var lookout = Scout(tower)
  for kept in reverse 0..stair.steps.size + 1 {
    // No solution leaves more clouds in place than are about to be tried.
    invariant if kept <= stair.steps.size { not can_leave(tower, stair, [], kept) }

    var base = stair
    base.keep_lowest(kept)
    if first_solution(tower, base, edit lookout) is some(solution) {
      if stair.steps.get(kept) is some(wrong) { return :take_off(wrong.cloud) }
      next = solution.steps.get(kept) else return :ready
      return :thread(next)
    }

    for below in reverse 0..kept {
      // No flips from here up are enough by themselves.
      invariant not can_leave(tower, base, base.steps[..below], kept)

      if can_finish_by_flipping(tower, base, below, edit lookout) {
        return :flip(base.steps[below].cloud)
      }
    }
  }

  none
}

// Whether the stair can be finished once this step is flipped, and perhaps some above it too.
fn can_finish_by_flipping(tower: Tower, stair: Stair, below: Size, edit lookout: Scout) -> Bool {
  proved require below < stair.steps.size
  claim terminates
  decreases stair.steps.size - below
  spec step = stair.steps[below]
  spec lowest = stair.steps[..below] + [Step { ..step, is_flipped: not step.is_flipped }]
  claim result == (step.cloud.is_lopsided and can_leave(tower, stair, lowest, stair.steps.size))

  cloud = stair.steps[below].cloud
  if not cloud.is_lopsided { return false }
  var flipped = stair
  flipped.flip(cloud)
  if first_solution(tower, flipped, edit lookout) is not none { return true }
  for above in reverse below + 1..stair.steps.size {
    invariant not can_leave(tower, flipped, flipped.steps[..above], stair.steps.size)

    if can_finish_by_flipping(tower, flipped, above, edit lookout) { return true }
  }

  false
}

pub fn Hint.follow(self, edit stair: Stair) {
  spec before = old stair
  claim match self {
    :ready => stair.steps == before.steps
    :thread(step) => if before.can_take(step) { stair.steps == before.steps + [step] }
    :flip(cloud) => every below, step in before.steps {
      turns_over = step.cloud == cloud and cloud.is_lopsided
      stair.steps.size == before.steps.size
        and stair.steps[below]
          == Step { cloud: step.cloud, is_flipped: step.is_flipped != turns_over }
    }
    :take_off(cloud) => every below, step in before.steps {
      if step.cloud == cloud { stair.steps == before.steps[..below] }
    }
  }

  match self {
    :ready => return
    :thread(step) => stair.thread(step)
    :flip(cloud) => stair.flip(cloud)
    :take_off(cloud) => if stair.position(cloud) is some(below) { stair.keep_lowest(below) }
  }
}
