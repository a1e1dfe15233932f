test "a tower from the weather can be solved" (seed: Int) {
  made = tower(seed)
  expect count_solutions(made, 1) == 1
  expect Set.of(made.clouds.map(cloud => cloud.tint)).size == step_count + 1
}

test "the same seed gives the same tower, and another seed doesn't" {
  expect tower(13) == tower(13) and tower(13) != tower(14)
}
