// The steps that the proofs in path.stet go by.
part of path

// By induction, since a spot's bearing goes on from the one before it.
proof fn agree_at(lower: [Step], taller: [Step], short: [Spot], long: [Spot], minute: Size) {
  require lower.size <= taller.size, taller[..lower.size] == lower
  require is_right_so_far(lower, short), is_right_so_far(taller, long)
  require minute < short.size, minute < long.size
  claim short[minute] == long[minute]

  if minute > 0 {
    agree_at(lower, taller, short, long, minute - 1)
    step = short[minute].step
    prove follows(lower, short[minute - 1], short[minute], minute)
    prove follows(taller, long[minute - 1], long[minute], minute)
    prove taller[..step] == lower[..step] and taller[..step - 1] == lower[..step - 1]
    one_step_at(taller, minute, step, long[minute].step)
    one_step_at(taller, minute, long[minute].step, step)
  }
}

// No two steps are crossed in the same minute.
proof fn one_step_at(steps: [Step], minute: Int, first: Size, second: Size) {
  require 1 <= first <= steps.size, 1 <= second <= steps.size
  require steps[..second - 1].sum(width) < minute <= steps[..first].sum(width)
  claim second <= first
}

// A step has all of the minutes from the end of the one below it to its own.
proof fn slices_of_step(steps: [Step], spots: [Spot], below: Size) {
  require below < steps.size, spots.size == 1 + steps.sum(width), is_right_so_far(steps, spots)
  claim steps[..below + 1].sum(width) < spots.size
  claim every minute in steps[..below].sum(width) + 1..=steps[..below + 1].sum(width) {
    spots[minute].step == below + 1
  }
}
