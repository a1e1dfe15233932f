import ./path
import ./shorthand { at }
import ./stair { Step }
import ./tower { Cloud, Direction, Thickness, Width }

fn step(
  thickness: Thickness,
  width: Width,
  lasts_past_start: Int = 99,
  is_flipped: Bool = false,
) -> Step {
  Step { cloud: Cloud { tint: :rose, thickness, width, lasts_past_start }, is_flipped }
}

fn walk(steps: [Step], balconies: [Balcony], headroom: Int = 2, noon: Int = 99) -> Outcome {
  judge(Tower { clouds: [], balconies, headroom, noon }, path.along(steps))
}

// When the climb stops, which balcony it has missed, and which step is to blame.
fn miss(climbed: Outcome) -> (Int, Balcony, Int) {
  :stopped(stop, :missed(balcony, blamed)) = climbed else panic("no balcony was missed")
  (stop, balcony, blamed.step)
}

test "a balcony is met by any slice of a step that's level with it" {
  expect walk([step(2, 3)], [at(2, :south_east)]) == :delivered(1)
  expect walk([step(2, 3)], [at(2, :east)]) == :delivered(2)
  expect walk([step(2, 3)], [at(2, :north_east)]) == :delivered(3)
}

test "the right height alone misses a balcony, and so does the right direction" {
  expect miss(walk([step(2, 1), step(1, 1)], [at(2, :east)])) == (2, at(2, :east), 1)
  expect miss(walk([step(3, 2)], [at(2, :east)])) == (1, at(2, :east), 1)
}

test "a stair that ends too soon names a balcony that's still waiting" {
  expect walk([], [at(2, :east)]) == :stopped(1, :too_short(at(2, :east)))
  expect walk([step(2, 2)], [at(2, :east), at(5, :west)]) == :stopped(3, :too_short(at(5, :west)))
}

test "a top step that's level with a balcony misses it, just as if there were a step above" {
  waiting = [at(2, :west)]
  expect miss(walk([step(2, 2)], waiting)) == (3, at(2, :west), 1)
  expect walk([step(2, 2)], waiting) == walk([step(2, 2), step(1, 1)], waiting)
  expect walk([step(2, 2)], waiting, noon: 3) == walk([step(2, 2), step(1, 1)], waiting, noon: 3)
}

test "a fault on the top step's own slices comes before the balcony that it misses" {
  waiting = [at(2, :west)]
  expect walk([step(2, 2, lasts_past_start: 1)], waiting) == :stopped(2, :melted)
  expect walk([step(2, 2)], waiting, noon: 2) == :stopped(2, :late)
}

test "of several balconies that go without, the lowest is named" {
  both = [at(2, :west), at(3, :west)]
  expect miss(walk([step(4, 1)], both)) == (1, at(2, :west), 1)
  expect walk([step(1, 1)], both) == :stopped(2, :too_short(at(2, :west)))
  expect miss(walk([step(2, 1)], both)) == (2, at(2, :west), 1)
}

test "a cloud has to last until its last slice has been crossed, and no longer" {
  expect walk([step(1, 3, lasts_past_start: 3), step(1, 1)], [at(2, :north)]) == :delivered(4)
  expect walk([step(1, 3, lasts_past_start: 2), step(1, 1)], [at(2, :north)])
    == :stopped(3, :melted)
}

test "noon itself is too late" {
  expect walk([step(2, 2)], [at(2, :east)], noon: 3) == :delivered(2)
  expect walk([step(2, 2)], [at(2, :east)], noon: 2) == :stopped(2, :late)
}

test "headroom is measured to the underside of a step, and exactly enough will do" {
  steps = [step(1, 4), step(2, 4), step(4, 1)]
  expect walk(steps, [at(7, :south_east)], headroom: 1) == :delivered(9)
  expect walk(steps, [at(7, :south_east)], headroom: 2) is :stopped(0, :low_ceiling(_))
  roomy = [step(2, 4), step(2, 4), step(4, 1)]
  expect walk(roomy, [at(8, :south_east)], headroom: 2) == :delivered(9)
}

test "a step above the last balcony can still be a low ceiling" {
  steps = [step(3, 3), step(1, 3), step(1, 3)]
  expect walk(steps[..1], [at(3, :east)]) == :delivered(2)
  :stopped(1, :low_ceiling(overhead)) = walk(steps, [at(3, :east)]) else panic("she got by")
  expect overhead.step == 3
}

test "a stair can only turn back on a step that's narrow and tall" {
  back = step(1, 1, is_flipped: true)
  expect walk([step(1, 1), step(2, 1), back], [at(4, :south_east)]) == :delivered(3)
  expect walk([step(1, 1), step(1, 1), back], [at(3, :south_east)]) is :stopped(1, :low_ceiling(_))
  expect walk([step(1, 1), step(2, 2), back], [at(4, :east)]) is :stopped(2, :low_ceiling(_))
}

test "of two faults the earlier is reported, whatever its kind" {
  melts_first = [step(1, 2, lasts_past_start: 1), step(3, 1)]
  expect walk(melts_first, [at(2, :north)]) == :stopped(2, :melted)
  misses_first = [step(3, 1), step(1, 2, lasts_past_start: 1)]
  expect miss(walk(misses_first, [at(2, :north)])) == (1, at(2, :north), 1)
}

test "on one slice, a missed balcony comes before melting, then a ceiling, then noon" {
  rest: List<Step> = [step(1, 4), step(1, 2), step(1, 3)]
  (melting, lasting) = ([step(2, 1, lasts_past_start: 0)] + rest, [step(2, 1)] + rest)
  (low, high) = ([at(1, :east)], [at(9, :east)])
  expect walk(melting, low, headroom: 3, noon: 1) is :stopped(1, :missed(_, _))
  expect walk(melting, high, headroom: 3, noon: 1) == :stopped(1, :melted)
  expect walk(lasting, high, headroom: 3, noon: 1) is :stopped(1, :low_ceiling(_))
  expect walk(lasting, high, headroom: 2, noon: 1) == :stopped(1, :late)
}
