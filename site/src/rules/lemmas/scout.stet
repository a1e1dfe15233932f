// The steps that the proofs in scout.stet go by.
part of scout

spec fn is_at(spot: Spot, height: Int, column: Int) -> Bool {
  spot.height == height and spot.bearing.floor_mod(8) == column
}

// The lowest `top.count` of the steps end where and when the top says.
spec fn ends_at(steps: [Step], top: Top) -> Bool {
  top.count <= steps.size
    and top.height == steps[..top.count].sum(path.thickness)
    and top.minute == steps[..top.count].sum(path.width)
    and top.minute < path.along(steps).size
    and top.column == path.along(steps)[top.minute].bearing.floor_mod(8)
    and top.is_backward == (path.winding_after(steps[..top.count]) == -1)
}

spec fn has_tints(steps: [Step], top: Top) -> Bool {
  top.count <= steps.size and every tint: Tint {
    (top.tints & bit(tint)) == 0 or any at in 0..top.count { steps[at].cloud.tint == tint }
  }
}

spec fn is_floor(tower: Tower, spots: [Spot], top: Top, column: Int, floor: Int?) -> Bool {
  level = floor else return true
  top.height - level < tower.headroom
    and any minute in 0..spots.size { minute <= top.minute and is_at(spots[minute], level, column) }
}

// All that the top says is true of the lowest of these steps.
spec fn passes(tower: Tower, steps: [Step], top: Top) -> Bool {
  opaque
  ends_at(steps, top) and has_tints(steps, top) and every column in 0..8 {
    is_floor(tower, path.along(steps), top, column, top.floors[column])
  }
}

proof fn starts_at_the_door(tower: Tower, steps: [Step]) {
  require climb.wins(tower, path.along(steps))
  claim passes(tower, steps, doorstep(tower))
}

// The next step's slices are in just the columns that it covers.
proof fn covered_slices(steps: [Step], top: Top, step: Step) {
  require ends_at(steps, top), top.count < steps.size, step == steps[top.count]

  spec spots = path.along(steps)
  spec height = top.height + step.cloud.thickness
  claim top.minute + step.cloud.width < spots.size
  claim every minute in top.minute + 1..=top.minute + step.cloud.width {
    spots[minute].height == height
      and spots[minute].cloud == some(step.cloud)
      and top.distance(step, spots[minute].bearing.floor_mod(8)) == minute - top.minute
  }

  prove every minute in top.minute + 1..=top.minute + step.cloud.width {
    spots[minute].height == height
      and spots[minute].cloud == some(step.cloud)
      and top.distance(step, spots[minute].bearing.floor_mod(8)) == minute - top.minute
  } by {
    path.slice_of_step(steps, top.count, minute - top.minute)
  }
}

proof fn slice_in_column(steps: [Step], top: Top, step: Step, column: Column) {
  require ends_at(steps, top), top.count < steps.size, step == steps[top.count]
  require top.covers(step, column)

  spec minute = top.minute + top.distance(step, column)
  claim minute < path.along(steps).size
  claim is_at(path.along(steps)[minute], top.height + step.cloud.thickness, column)
  claim path.along(steps)[minute].cloud == some(step.cloud)

  covered_slices(steps, top, step)
}

// A spot that's above the top is on the next step, or above that too.
proof fn spot_above(steps: [Step], top: Top, minute: Size) {
  require ends_at(steps, top), minute < path.along(steps).size
  require path.along(steps)[minute].height > top.height
  claim top.count < steps.size and minute > top.minute

  spec spot = path.along(steps)[minute]
  claim spot.height >= top.height + steps[top.count].cloud.thickness
  claim if spot.height == top.height + steps[top.count].cloud.thickness {
    minute == top.minute + top.distance(steps[top.count], spot.bearing.floor_mod(8))
      and top.covers(steps[top.count], spot.bearing.floor_mod(8))
  } else {
    minute > top.minute + steps[top.count].cloud.width
  }

  path.crosses_in_order(steps, top.count)
  covered_slices(steps, top, steps[top.count])
}

// Pip is safe for as long as she's on the next step.
proof fn is_safe_on_next(tower: Tower, steps: [Step], top: Top) {
  require climb.wins(tower, path.along(steps)), ends_at(steps, top), not top.is_high_enough(tower)
  claim top.count < steps.size
  claim top.minute
    < top.last_minute(tower, steps[top.count])
    <= top.minute + steps[top.count].cloud.width
  claim climb.is_safe_until(tower, path.along(steps), top.last_minute(tower, steps[top.count]))

  spots = path.along(steps)
  highest = tower.balconies[tower.balconies.size - 1]
  climb.is_safe_until_served(tower, spots, highest)
  prove every met in 0..spots.size {
    if is_at(spots[met], highest.height, Int(highest.direction)) {
      top.count < steps.size
        and top.minute
          < top.last_minute(tower, steps[top.count])
          <= min(met, top.minute + steps[top.count].cloud.width)
    }
  } by {
    spot_above(steps, top, met)
  }
}

proof fn misses_no_balcony(tower: Tower, steps: [Step], top: Top) {
  require climb.wins(tower, path.along(steps)), ends_at(steps, top), top.count < steps.size
  claim not top.misses_a_balcony(tower, steps[top.count])

  spots = path.along(steps)
  step = steps[top.count]
  height = top.height + step.cloud.thickness
  prove every spot in spots {
    spot.height <= top.height
      or spot.height > height
      or (spot.height == height and top.covers(step, spot.bearing.floor_mod(8)))
  } by {
    prove every minute in 0..spots.size {
      if spots[minute].height > top.height {
        spots[minute].height > height
          or (spots[minute].height == height
            and top.covers(step, spots[minute].bearing.floor_mod(8)))
      }
    } by {
      spot_above(steps, top, minute)
    }
  }
}

proof fn cramps_no_floor(tower: Tower, steps: [Step], top: Top, column: Column) {
  require ends_at(steps, top), top.count < steps.size, top.covers(steps[top.count], column)
  require climb.is_safe_until(tower, path.along(steps), top.minute)
  require is_floor(tower, path.along(steps), top, column, top.floors[column])
  claim top.floors[column] is none

  slice_in_column(steps, top, steps[top.count], column)
}

proof fn is_still_loose(tower: Tower, stair: Stair, top: Top) {
  require stair.clouds == tower.clouds, has_tints(stair.steps, top), top.count < stair.steps.size
  claim top.count < tower.clouds.size and (top.tints & bit(stair.steps[top.count].cloud.tint)) == 0

  pigeonhole(stair.steps, it => it.cloud, stair.clouds)
}

proof fn takes_next_step(tower: Tower, stair: Stair, top: Top) {
  require is_solution(tower, stair), passes(tower, stair.steps, top), not top.is_high_enough(tower)
  claim top.count < stair.steps.size and top.can_take(tower, stair.steps[top.count])

  steps = stair.steps
  is_safe_on_next(tower, steps, top)
  step = steps[top.count]
  is_still_loose(tower, stair, top)
  misses_no_balcony(tower, steps, top)
  prove every column in 0..8 {
    if top.covers(step, column) { top.floors[column] is none }
  } by {
    cramps_no_floor(tower, steps, top, column)
  }

  covered_slices(steps, top, step)
  last = top.last_minute(tower, step)
  prove not climb.is_gone(path.along(steps)[last], last) and last < tower.noon
}

proof fn passes_next_top(tower: Tower, steps: [Step], top: Top) {
  require passes(tower, steps, top), top.count < steps.size, top.count < tower.clouds.size
  claim passes(tower, steps, top.after(tower, steps[top.count]))

  step = steps[top.count]
  next = top.after(tower, step)
  covered_slices(steps, top, step)
  prove has_tints(steps, next) by {
    prove every tint: Tint {
      (next.tints & bit(tint)) == 0 or (top.tints & bit(tint)) != 0 or tint == step.cloud.tint
    }
  }

  prove every column in 0..8 {
    is_floor(tower, path.along(steps), next, column, next.floors[column])
  } by {
    prove next.floors[column] == top.floor_after(tower, step, column)
    prove is_floor(tower, path.along(steps), top, column, top.floors[column])
    if top.covers(step, column) { slice_in_column(steps, top, step, column) }
  }
}

// A solution that has this top on its way goes on by a step that the top can take.
proof fn solutions_go_on(tower: Tower, top: Top) {
  require not top.is_high_enough(tower)
  claim every other: Stair {
    if is_solution(tower, other) and passes(tower, other.steps, top) {
      top.count < other.steps.size
        and top.can_take(tower, other.steps[top.count])
        and passes(tower, other.steps, top.after(tower, other.steps[top.count]))
    }
  } by {
    takes_next_step(tower, other, top)
    passes_next_top(tower, other.steps, top)
  }
}

proof fn all_steps_lead_nowhere(tower: Tower, top: Top) {
  require not top.is_high_enough(tower)
  require every cloud in tower.clouds {
    leads_nowhere(tower, top, Step { cloud })
      and (not cloud.is_lopsided or leads_nowhere(tower, top, Step { cloud, is_flipped: true }))
  }

  claim is_dead(tower, top)

  solutions_go_on(tower, top)
  prove every other: Stair {
    if other.clouds == tower.clouds and top.count < other.steps.size {
      leads_nowhere(tower, top, other.steps[top.count])
    }
  }
}
