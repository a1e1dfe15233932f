// Tells the search which stairs are dead ends. Ten clouds make billions of stairs, but what can be
// built on one depends only on how it ends, and there are few enough ways to end to try them all.
import ./stair { Stair, Step }
import ./tower { Cloud, Direction, Tower, slices }

type Column = Int where 0 <= it < slices

// How a stair ends. `tints` has a bit for each cloud that it uses. `floors` has, for each
// direction, the height of the slice that would be cramped by one more step there, if any would.
data Top {
  count: Size,
  tints: u16,
  height: Int,
  minute: Int,
  column: Column,
  is_backward: Bool,
  floors: List<Int?>,
}

fn bit(cloud: Cloud) -> u16 { u16(1) << Int(cloud.tint) }

fn doorstep(tower: Tower) -> Top {
  Top {
    count: 0,
    tints: 0,
    height: 0,
    minute: 0,
    column: 0,
    is_backward: false,
    floors: List.filled_by(slices, column => if column == 0 and tower.headroom > 0 {
      some(0)
    } else {
      none
    }),
  }
}

fn is_high_enough(tower: Tower, height: Int) -> Bool {
  tower.balconies.all(balcony => balcony.height <= height)
}

// How many slices round it is from one column to another.
fn distance(from: Column, to: Column, is_backward: Bool) -> Int {
  (if is_backward { from - to } else { to - from }).floor_mod(slices)
}

// How the stair ends with one more step, or none if Pip couldn't get by that step.
fn Top.after(self, tower: Tower, step: Step) -> Top? {
  cloud = step.cloud
  if (@tints & bit(cloud)) != 0 { return none }
  height = @height + cloud.thickness
  is_backward = @is_backward != step.is_flipped
  var walked = cloud.width
  for balcony in tower.balconies {
    if @height < balcony.height <= height {
      away = distance(@column, Int(balcony.direction), is_backward)
      if balcony.height < height or away < 1 or away > cloud.width { return none }
      if is_high_enough(tower, height) { walked = away }
    }
  }

  if @minute + walked > cloud.lasts_until or @minute + walked >= tower.noon { return none }
  for column in 0..slices {
    if @floors[column] is not none and 1 <= distance(@column, column, is_backward) <= cloud.width {
      return none
    }
  }

  Top {
    count: @count + 1,
    tints: @tints | bit(cloud),
    height,
    minute: @minute + cloud.width,
    column: (if is_backward { @column - cloud.width } else { @column + cloud.width }).floor_mod(
      slices
    ),
    is_backward,
    floors: List.filled_by(slices, column => {
      floor = if 1 <= distance(@column, column, is_backward) <= cloud.width {
        height
      } else {
        try @floors[column]
      }

      if height - floor < tower.headroom { some(floor) } else { none }
    }),
  }
}

// It remembers the dead ends that it has found in one tower.
pub type Scout { tower: Tower, dead_ends: Set<Top> }

pub fn Scout.new(tower: Tower) -> Scout { Scout { tower, dead_ends: Set() } }

// Whether no stair that begins with this one works. It can't say that of another tower.
pub fn Scout.rules_out(edit self, tower: Tower, stair: Stair) -> Bool {
  if tower != @tower or stair.clouds != tower.clouds { return false }
  var top = doorstep(tower)
  for step in stair.steps {
    if is_high_enough(tower, top.height) { return false }
    top = top.after(tower, step) else return true
  }

  is_dead_end(tower, top, edit @dead_ends)
}

fn is_dead_end(tower: Tower, top: Top, edit dead_ends: Set<Top>) -> Bool {
  if is_high_enough(tower, top.height) { return false }
  if dead_ends.has(top) { return true }
  for cloud in tower.clouds {
    for is_flipped in [false, true] {
      if is_flipped and not cloud.is_lopsided { continue }
      taller = top.after(tower, Step { cloud, is_flipped }) else continue
      if not is_dead_end(tower, taller, edit dead_ends) { return false }
    }
  }

  dead_ends.add(top)
  true
}
