import ./tower { Thickness, Width }

fn step(thickness: Thickness, width: Width, is_flipped: Bool = false) -> Step {
  Step { cloud: Cloud { tint: :rose, thickness, width, lasts_past_start: 9 }, is_flipped }
}

fn places(steps: [Step]) -> Text {
  along(steps).map(spot => "{spot.height}{spot.direction().letters}").join(" ")
}

expect places([]) == "0S"
expect places([step(2, 3), step(1, 1)]) == "0S 2SE 2E 2NE 3N"

test "a stair goes on round past the door" {
  expect places([step(1, 4), step(2, 3), step(1, 2)]) == "0S 1SE 1E 1NE 1N 3NW 3W 3SW 4S 4SE"
}

test "a flipped step turns back every step above it, until the next flip" {
  expect places([step(1, 2, is_flipped: true), step(2, 1)]) == "0S 1SW 1W 3NW"
  zigzag = [step(1, 2), step(3, 1, is_flipped: true), step(1, 1), step(1, 2, is_flipped: true)]
  expect places(zigzag) == "0S 1SE 1E 4SE 5S 6SE 6E"
}

test "spans sum up each step" {
  found = spans([step(2, 3), step(1, 2, is_flipped: true)])
  expect found.map(it => (it.top, it.first, it.last, it.passed_at)) == [(2, 1, 3, 3), (3, 2, 1, 5)]
  expect spans([]).is_empty()
}

test "a span's slices are in the order that they're crossed, whichever way it winds" {
  found = spans([step(1, 1), step(2, 3, is_flipped: true)])
  slices = found.flat_map(span => {
    List.filled_by(span.cloud.width, slice => (span.minute_of(slice), span.bearing_of(slice)))
  })

  expect slices == [(1, 1), (2, 0), (3, -1), (4, -2)]
}
