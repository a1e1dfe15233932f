test "a tower from the weather can be solved" (seed: Int) {
  made = tower(seed)
  expect count_solutions(made, 1) == 1
  expect Set.of(made.clouds.map(cloud => cloud.tint)).size == step_count + 1
}

test "the same seed gives the same tower, and another seed doesn't" {
  expect tower(13) == tower(13) and tower(13) != tower(14)
}

// People share towers by number, so a change to the recipe should be a deliberate one.
test "tower 13 is the one that it has always been" {
  expect tower(13).balconies.map(it => "{it.height} {it.direction.letters}")
    == ["4 W", "12 W", "16 N"]
}
