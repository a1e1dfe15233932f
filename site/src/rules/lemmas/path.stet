// The steps that the proofs in path.stet go by.
part of path

// By induction, since a spot's bearing goes on from the one before it.
proof fn agree_at(lower: [Step], taller: [Step], short: [Spot], long: [Spot], minute: Size) {
  require lower.size <= taller.size, taller[..lower.size] == lower
  require is_right_so_far(lower, short), is_right_so_far(taller, long)
  require minute < short.size, minute < long.size
  claim short[minute] == long[minute]

  if minute > 0 {
    agree_at(lower, taller, short, long, minute - 1)
    step = short[minute].step
    prove follows(taller, long[minute - 1], long[minute], minute)
    prove taller[..step] == lower[..step] and taller[..step - 1] == lower[..step - 1]
    one_step_at(taller, minute, step, long[minute].step)
  }
}

// No two steps are crossed in the same minute.
proof fn one_step_at(steps: [Step], minute: Int, first: Size, second: Size) {
  require 1 <= first <= steps.size, 1 <= second <= steps.size
  require steps[..second - 1].sum(width) < minute <= steps[..first].sum(width)
  claim second <= first
}

// A step has all of the minutes from the end of the one below it to its own.
pub proof fn slices_of_step(steps: [Step], spots: [Spot], below: Size) {
  require below < steps.size, spots.size == 1 + steps.sum(width), is_right_so_far(steps, spots)
  claim steps[..below + 1].sum(width) < spots.size
  claim every minute in steps[..below].sum(width) + 1..=steps[..below + 1].sum(width) {
    spots[minute].step == below + 1
  }
}

proof fn totals_agree(steps: [Step], others: [Step], count: Size) {
  require have_one_shape(steps, others), count <= steps.size
  claim steps[..count].sum(width) == others[..count].sum(width)
  claim steps[..count].sum(thickness) == others[..count].sum(thickness)
  claim winding_after(steps[..count]) == winding_after(others[..count])

  if count > 0 { totals_agree(steps, others, count - 1) }
}

proof fn shapes_agree_at(
  steps: [Step],
  others: [Step],
  spots: [Spot],
  twins: [Spot],
  minute: Size,
) {
  require have_one_shape(steps, others)
  require is_right_so_far(steps, spots), is_right_so_far(others, twins)
  require minute < spots.size, minute < twins.size
  claim twins[minute] == Spot { ..spots[minute], cloud: twins[minute].cloud }

  if minute > 0 {
    shapes_agree_at(steps, others, spots, twins, minute - 1)
    step = spots[minute].step
    prove follows(others, twins[minute - 1], twins[minute], minute)
    totals_agree(steps, others, step)
    one_step_at(others, minute, step, twins[minute].step)
    one_step_at(others, minute, twins[minute].step, step)
  }
}
