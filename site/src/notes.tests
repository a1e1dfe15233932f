const too_long = Report { title: "No", detail: "Too long." }
const too_many = Report { title: "No", detail: "Too many." }

fn shown_after(events: [Event]) -> Note? {
  var notes = Notes()
  for event in events { notes.follow(event) }
  notes.shown(none, false)
}

// A press leaves a field, whose text is refused, and is let go.
const leaving: List<Event> = [:input(:press), :move(:refused(too_long)), :input(:release)]

test "a refusal that comes during a press is held back until a frame after the last release" {
  expect shown_after(leaving) is none
  expect shown_after(leaving + [:input(:frame_after_release)]) == Note.refusal(too_long)

  doubled = leaving + [:input(:repeated_press), :input(:release)]
  expect shown_after(doubled) is none
  expect shown_after(doubled + [:input(:frame_after_release)]) == Note.refusal(too_long)
}

test "a refusal that comes from the click itself shows at once, and goes at the next move" {
  clicked: List<Event> = [:input(:press), :input(:release), :move(:refused(too_many))]
  expect shown_after(clicked) == Note.refusal(too_many)
  expect shown_after(clicked + [:move(:change)]) is none
}

test "a move from outside clears a refusal and leaves a hint, whatever came before" (
  before: List<Event>,
) {
  expect shown_after(before + [:move(:hint(:no_way_up)), :from_outside]) == Note.hint(:no_way_up)
}
