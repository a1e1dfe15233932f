// Tells the search which stairs are dead ends. Ten clouds make billions of stairs, but what can be
// built on one depends only on how it ends, and there are few enough ways to end to try them all.
import ./climb
import ./path { Spot }
import ./stair { Stair, Step }
import ./tower { Tint, Tower, slices }

part lemmas/scout

type Column = Int where 0 <= it < slices

// How a stair of `count` steps ends. `tints` has a bit for each cloud that it uses. `floors` has,
// for each direction, the height of the slice that one more step there would cramp, if it would
// any.
type Top {
  count: Size,
  tints: u16,
  height: Int,
  minute: Int,
  column: Column,
  is_backward: Bool,
  floors: List<Int?>,
}
  claim 0 <= @height <= 4 * @count and 0 <= @minute <= 4 * @count and @floors.size == slices
  claim every floor in @floors {
    if floor is some(level) { 0 <= level <= @height }
  }

fn bit(tint: Tint) -> u16 { u16(1) << Int(tint) }

fn doorstep(tower: Tower) -> Top {
  floors = List.filled_by(slices, column => if column == 0 and tower.headroom > 0 {
    some(0)
  } else {
    none
  })

  Top { count: 0, tints: 0, height: 0, minute: 0, column: 0, is_backward: false, floors }
}

fn Top.is_high_enough(self, tower: Tower) -> Bool {
  highest = tower.balconies.last() else return true
  highest.height <= @height
}

// How many slices round from the top a column is, the way that this step would go.
fn Top.distance(self, step: Step, column: Column) -> Int {
  (if @is_backward != step.is_flipped { @column - column } else { column - @column }).floor_mod(
    slices
  )
}

fn Top.covers(self, step: Step, column: Column) -> Bool {
  1 <= @distance(step, column) <= step.cloud.width
}

// The last minute at which Pip would stand on this step. She stops at the highest balcony.
fn Top.last_minute(self, tower: Tower, step: Step) -> Int {
  if tower.balconies.last() is some(highest) and highest.height == @height + step.cloud.thickness {
    return @minute + @distance(step, Int(highest.direction))
  }

  @minute + step.cloud.width
}

fn Top.misses_a_balcony(self, tower: Tower, step: Step) -> Bool {
  height = @height + step.cloud.thickness
  tower.balconies.any(balcony => {
    @height < balcony.height < height
      or (balcony.height == height and not @covers(step, Int(balcony.direction)))
  })
}

fn Top.is_cramped_by(self, step: Step) -> Bool {
  claim result == any column in 0..slices { @floors[column] is not none and @covers(step, column) }

  for column in 0..slices {
    if @floors[column] is not none and @covers(step, column) { return true }
  }

  false
}

// The cloud is still loose, and Pip could get by it.
fn Top.can_take(self, tower: Tower, step: Step) -> Bool {
  @count < tower.clouds.size
    and (@tints & bit(step.cloud.tint)) == 0
    and not @is_cramped_by(step)
    and not @misses_a_balcony(tower, step)
    and @last_minute(tower, step) <= step.cloud.lasts_past_start
    and @last_minute(tower, step) < tower.noon
}

fn Top.floor_after(self, tower: Tower, step: Step, column: Column) -> Int? {
  height = @height + step.cloud.thickness
  floor = if @covers(step, column) { height } else { try @floors[column] }
  if height - floor < tower.headroom { floor } else { none }
}

fn Top.after(self, tower: Tower, step: Step) -> Top {
  proved require @count < tower.clouds.size
  claim never panics
  claim terminates

  (width, is_backward) = (step.cloud.width, @is_backward != step.is_flipped)
  Top {
    count: @count + 1,
    tints: @tints | bit(step.cloud.tint),
    height: @height + step.cloud.thickness,
    minute: @minute + width,
    column: (if is_backward { @column - width } else { @column + width }).floor_mod(slices),
    is_backward,
    floors: List.filled_by(slices, column => @floor_after(tower, step, column)),
  }
}

spec fn is_solution(tower: Tower, stair: Stair) -> Bool {
  stair.clouds == tower.clouds and climb.wins(tower, path.along(stair.steps))
}

// No solution has this top on its way up.
spec fn is_dead(tower: Tower, top: Top) -> Bool {
  every other: Stair {
    not (is_solution(tower, other) and passes(tower, other.steps, top))
  }
}

// It remembers the dead ends that it has found in one tower.
pub type Scout { tower: Tower, dead_ends: Set<Top> }
  claim every top in @dead_ends { is_dead(@tower, top) }

pub fn Scout.new(tower: Tower) -> Scout { Scout { tower, dead_ends: Set() } }

// It's only ever true of a stair that can't be finished. It's never true of another tower's.
pub fn Scout.rules_out(edit self, tower: Tower, stair: Stair) -> Bool {
  claim never panics except ["deep recursion"]
  claim terminates
  claim if result {
    every other: Stair {
      if other.clouds == stair.clouds and stair.steps.is_prefix_of(other.steps) {
        not climb.wins(tower, path.along(other.steps))
      }
    }
  }

  if tower != @tower or stair.clouds != tower.clouds { return false }
  var top = doorstep(tower)
  prove every other: Stair {
    if is_solution(tower, other) { passes(tower, other.steps, top) }
  } by {
    starts_at_the_door(tower, other.steps)
  }

  for below, step in stair.steps {
    invariant top.count == below
    invariant every other: Stair {
      if is_solution(tower, other) and stair.steps.is_prefix_of(other.steps) {
        passes(tower, other.steps, top)
      }
    }

    if top.is_high_enough(tower) { return false }
    proof solutions_go_on(tower, top)
    if not top.can_take(tower, step) { return true }
    top = top.after(tower, step)
  }

  is_dead_end(tower, top, edit @dead_ends)
}

fn is_dead_end(tower: Tower, top: Top, edit dead_ends: Set<Top>) -> Bool {
  proved require every known in dead_ends { is_dead(tower, known) }
  claim never panics except ["deep recursion"]
  claim terminates
  decreases tower.clouds.size - top.count
  claim every known in dead_ends { is_dead(tower, known) }
  claim if result { is_dead(tower, top) }

  if top.is_high_enough(tower) { return false }
  if dead_ends.has(top) { return true }
  for tried, cloud in tower.clouds {
    invariant every known in dead_ends { is_dead(tower, known) }
    invariant every earlier in tower.clouds[..tried] {
      leads_nowhere(tower, top, Step { cloud: earlier })
        and (not earlier.is_lopsided
          or leads_nowhere(tower, top, Step { cloud: earlier, is_flipped: true }))
    }

    for flips in 0..(if cloud.is_lopsided { 2 } else { 1 }) {
      invariant every known in dead_ends { is_dead(tower, known) }
      invariant flips < 1 or leads_nowhere(tower, top, Step { cloud })
      invariant flips < 2 or leads_nowhere(tower, top, Step { cloud, is_flipped: true })

      step = Step { cloud, is_flipped: flips == 1 }
      if not top.can_take(tower, step) { continue }
      if not is_dead_end(tower, top.after(tower, step), edit dead_ends) { return false }
    }
  }

  proof all_steps_lead_nowhere(tower, top)
  dead_ends.add(top)
  true
}

spec fn leads_nowhere(tower: Tower, top: Top, step: Step) -> Bool {
  not top.can_take(tower, step) or is_dead(tower, top.after(tower, step))
}
