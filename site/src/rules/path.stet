// Where a stair leads. The climber crosses one slice a minute, so her path is a list of spots, and
// a spot's index is the minute at which she stands on it.
import ./stair { Step }
import ./tower { Cloud, Direction }

part lemmas/path

// `step` counts from 1. The doorstep is step 0, and has no cloud. `height` is that of the top.
pub data Spot { step: Size, cloud: Cloud?, height: Int where it >= 0, bearing: Int }

pub const doorstep = Spot { step: 0, cloud: none, height: 0, bearing: 0 }

pub fn Spot.direction(self) -> Direction { Direction.at(@bearing) }

pub fn Spot.underside(self) -> Int {
  cloud = @cloud else return @height
  @height - cloud.thickness
}

pub fn width(step: Step) -> Int { step.cloud.width }

pub fn thickness(step: Step) -> Int { step.cloud.thickness }

// Which way the stair winds on the last of these steps. Every flip on the way up turns it back.
pub spec fn winding_after(steps: [Step]) -> Int {
  if steps.count(step => step.is_flipped) % 2 == 0 { 1 } else { -1 }
}

// Whether the path is right about this minute. Each step takes as many minutes as it has slices,
// rests on all the steps below it, and goes on round from where the one before it ended.
spec fn follows(steps: [Step], before: Spot, spot: Spot, minute: Int) -> Bool {
  1 <= spot.step <= steps.size
    and spot.cloud == some(steps[spot.step - 1].cloud)
    and steps[..spot.step - 1].sum(width) < minute <= steps[..spot.step].sum(width)
    and spot.height == steps[..spot.step].sum(thickness)
    and spot.bearing == before.bearing + winding_after(steps[..spot.step])
}

spec fn is_right_so_far(steps: [Step], spots: [Spot]) -> Bool {
  spots.size > 0
    and spots[0] == Spot { step: 0, cloud: none, height: 0, bearing: 0 }
    and every minute in 1..spots.size { follows(steps, spots[minute - 1], spots[minute], minute) }
}

// The slices of a step are level, and each step lies wholly above the ones before it.
pub spec fn rises(spots: [Spot]) -> Bool {
  every later in 0..spots.size {
    every earlier in 0..later {
      (low, high) = (spots[earlier], spots[later])
      if low.step == high.step {
        low.height == high.height and low.cloud == high.cloud
      } else {
        low.step < high.step
          and high.cloud is some(cloud)
          and low.height <= high.height - cloud.thickness
      }
    }
  }
}

pub fn along(steps: [Step]) -> List<Spot> {
  claim result.size == 1 + steps.sum(width) and is_right_so_far(steps, result)
  claim rises(result)
  claim every minute, spot in result { -minute <= spot.bearing <= minute }
  claim never panics
  claim terminates

  var spots: List<Spot> = [doorstep]
  var height = 0, bearing = 0, winding = 1
  for below, step in steps {
    invariant spots.size == 1 + steps[..below].sum(width) and is_right_so_far(steps, spots)
    invariant height == steps[..below].sum(thickness) and winding == winding_after(steps[..below])

    if step.is_flipped { winding = -winding }
    height += step.cloud.thickness
    for slice in 0..step.cloud.width {
      invariant spots.size == 1 + steps[..below].sum(width) + slice
      invariant is_right_so_far(steps, spots) and bearing == spots[spots.size - 1].bearing
      invariant rises(spots) and every spot in spots {
        if spot.step <= below {
          spot.height <= height - step.cloud.thickness
        } else {
          spot.step == below + 1 and spot.height == height and spot.cloud == some(step.cloud)
        }
      }

      bearing += winding
      spots.push(Spot { step: below + 1, cloud: step.cloud, height, bearing })
    }
  }

  spots
}

// More steps on top leave the path along the lower ones as it was, and go on above it.
pub proof fn taller_goes_on(lower: [Step], taller: [Step]) {
  require lower.size <= taller.size, taller[..lower.size] == lower
  claim along(lower).size <= along(taller).size
  claim every minute, spot in along(lower) { along(taller)[minute] == spot }
  claim every minute in along(lower).size..along(taller).size {
    along(taller)[minute].height > along(lower)[along(lower).size - 1].height
  }

  prove every minute, spot in along(lower) { along(taller)[minute] == spot } by {
    agree_at(lower, taller, along(lower), along(taller), minute)
  }
}

// The path is no higher than the lowest `count` steps until it has crossed them, and then it is.
pub proof fn crosses_in_order(steps: [Step], count: Size) {
  require count <= steps.size
  claim steps[..count].sum(width) < along(steps).size
  claim every minute, spot in along(steps) {
    (spot.height <= steps[..count].sum(thickness)) == (minute <= steps[..count].sum(width))
  }
}

// Each of a step's slices is one further round than the one before it.
pub proof fn slice_of_step(steps: [Step], below: Size, slice: Size) {
  require below < steps.size, 1 <= slice <= steps[below].cloud.width

  spec start = steps[..below].sum(width)
  claim start + slice < along(steps).size
  claim along(steps)[start + slice].cloud == some(steps[below].cloud)
  claim along(steps)[start + slice].height
    == steps[..below].sum(thickness) + thickness(steps[below])
  claim along(steps)[start + slice].bearing
    == along(steps)[start].bearing
      + if winding_after(steps[..below + 1]) == 1 { slice } else { -slice }

  slices_of_step(steps, along(steps), below)
  if slice > 1 { slice_of_step(steps, below, slice - 1) }
}

// The steps differ at most in their names, in when they melt and in whether they could be flipped.
pub spec fn have_one_shape(steps: [Step], others: [Step]) -> Bool {
  steps.size == others.size and every at, step in steps {
    width(step) == width(others[at])
      and thickness(step) == thickness(others[at])
      and step.is_flipped == others[at].is_flipped
  }
}

pub proof fn shape_decides(steps: [Step], others: [Step]) {
  require have_one_shape(steps, others)
  claim along(steps).size == along(others).size
  claim every minute, spot in along(steps) {
    along(others)[minute] == Spot { ..spot, cloud: along(others)[minute].cloud }
  }

  prove every minute, spot in along(steps) {
    along(others)[minute] == Spot { ..spot, cloud: along(others)[minute].cloud }
  } by {
    shapes_agree_at(steps, others, along(steps), along(others), minute)
  }
}

// A path can't turn further than it's long.
pub type Bearing = Int where -(1 << 56) <= it <= 1 << 56

// One step as a whole: the bearings of its first and last slices, and when the last is crossed.
pub data Span { cloud: Cloud, top: Int, first: Bearing, last: Bearing, passed_at: Size }

// A step's slices count from 0, in the order that the climber crosses them. The claim on `spans`
// says nothing wherever one of these two would panic.
pub fn Span.bearing_of(self, slice: Size) -> Int {
  claim never panics

  @first + slice * (@last - @first).clamp(-1, 1)
}

pub fn Span.minute_of(self, slice: Size) -> Int {
  claim never panics

  @passed_at - @cloud.width + 1 + slice
}

// Each slice that's drawn for this step is the spot where the climber stands at that minute.
spec fn is_drawn_on(span: Span, step: Size, spots: [Spot]) -> Bool {
  span.cloud.width <= span.passed_at < spots.size
    and span.last == spots[span.passed_at].bearing
    and every slice in 0..span.cloud.width {
      spots.get(span.minute_of(slice))
        == Spot { step, cloud: span.cloud, height: span.top, bearing: span.bearing_of(slice) }
    }
}

// What the list, the chart and the picture are drawn from.
pub fn spans(steps: [Step]) -> List<Span> {
  claim never panics
  claim result.size == steps.size
  claim every below, span in result {
    span.cloud == steps[below].cloud
      and span.passed_at == steps[..below + 1].sum(width)
      and is_drawn_on(span, below + 1, along(steps))
  }

  spots = along(steps)
  var found = List<Span>(), passed_at = 0
  for below, step in steps {
    invariant found.size == below and passed_at == steps[..below].sum(width)
    invariant every lower, span in found {
      span.cloud == steps[lower].cloud
        and span.passed_at == steps[..lower + 1].sum(width)
        and is_drawn_on(span, lower + 1, spots)
    }

    proof slices_of_step(steps, spots, below)
    first = spots[passed_at + 1]
    passed_at += step.cloud.width
    last = spots[passed_at]
    found.push(Span {
      cloud: step.cloud,
      top: last.height,
      first: first.bearing,
      last: last.bearing,
      passed_at,
    })
  }

  found
}
