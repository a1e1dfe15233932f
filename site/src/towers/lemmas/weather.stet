// The steps that the proofs in weather.stet go by.
part of weather

// Headroom is tried before the melting times are chosen, and they make no difference to it.
proof fn stays_roomy(shaped: [Step], steps: [Step], headroom: Int) {
  require path.have_one_shape(shaped, steps), climb.is_roomy(path.along(shaped), headroom)
  claim climb.is_roomy(path.along(steps), headroom)

  path.shape_decides(shaped, steps)
}

// A cloud that's there for its last slice is there for all of them.
proof fn lasts_long_enough(steps: [Step]) {
  require every at, step in steps {
    step.cloud.lasts_past_start >= steps[..at + 1].sum(path.width)
  }

  claim every minute, spot in path.along(steps) { not climb.is_gone(spot, minute) }
}
