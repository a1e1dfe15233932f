test "a tower from the weather can be solved" (seed: Int) {
  made = tower(seed)
  expect count_solutions(made, 1) == 1
  expect made.clouds.size == step_count + 1
}

test "the same seed gives the same tower, and another seed doesn't" {
  expect tower(13) == tower(13) and tower(13) != tower(14)
}

// Each cloud is flipped or threaded once at most, and the stair is cut down once at most.
test "following the hints mends any stair, and never goes back on one" {
  set_time_limit(120s)
  var rng = random.new(3)
  for seed in 13..113 {
    made = tower(seed)
    var built = Stair(made.clouds)
    for cloud in rng.sample(made.clouds, made.clouds.size) {
      built.thread(Step { cloud, is_flipped: cloud.is_lopsided and rng.below(2) == 0 })
    }

    for _ in 0..=made.clouds.size {
      hint = solver.hint(made, built) else panic("there's no hint")
      hint.follow(edit built)
    }

    expect climb.judge(made, path.along(built.steps)) is :delivered(_)
  }
}
