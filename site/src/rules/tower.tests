import ./shorthand { at }

fn cloud(tint: Tint, width: Width) -> Cloud {
  Cloud { tint, thickness: 1, width, lasts_past_start: 9 }
}

test "a tower's balconies go up, with no two at one height" {
  expect Balconies.of([]) is not none
  expect Balconies.of([at(2, :west), at(3, :east), at(9, :east)]) is not none
  expect Balconies.of([at(2, :west), at(9, :east), at(3, :east)]) is none
  expect Balconies.of([at(2, :west), at(2, :east)]) is none
}

test "no two of a tower's clouds have the same tint" {
  expect Clouds.of([cloud(:rose, 1), cloud(:lime, 1)]) is not none
  expect Clouds.of([cloud(:rose, 1), cloud(:lime, 1), cloud(:rose, 2)]) is none
}

test "the directions go round the compass, in words and in letters" {
  named = List.filled_by(10, index => Direction.at(index - 1))
  expect named.map(direction => direction.letters).join(" ") == "SW S SE E NE N NW W SW S"
  expect named[1..9].map(direction => direction.label).join(" ")
    == "south south-east east north-east north north-west west south-west"
}
