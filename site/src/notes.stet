// Which note shows under the tower, and what clears it. The rest of the page only says what has
// happened, as an Event.
import ./rules/climb { Outcome }
import ./rules/solver { Hint }
import ./words { Report }

// Only a draft can have no way up.
pub type Answer = given(Hint) | no_way_up

// A refusal says why something that was asked for can't be done.
pub type Note = refusal(Report) | verdict(Outcome) | hint(Answer)

pub type Event = move(Move) | close(Note) | input(Input) | from_outside

// A change is to the stair, to the puzzle or to which tower is open. A climb is begun or skipped.
pub type Move = change | hint(Answer) | climb | refused(Report)

// A press is the mouse's or a tap's. A frame after its release, its click has come.
pub type Input = press | repeated_press | release | frame_after_release | key | touch

// A press takes the focus from a field before it becomes a click, so the field's text can be
// refused in the middle of it. A note that appeared then could take the click, or replace the
// button that it's on. So the refusal is held back until the click has come.
table Press              | is_down: Bool | holds_refusal_back: Bool {
  up                     | false         | false
  down                   | true          | false
  down_since_refusal     | true          | true
  released_since_refusal | false         | true
}

table press_after(press: Press, input: Input) -> Press {
  :up                     | :press or :repeated_press => :down
  :released_since_refusal | :press or :repeated_press => :down_since_refusal
  :down                   | :release                  => :up
  :down_since_refusal     | :release                  => :released_since_refusal
  :released_since_refusal | :frame_after_release      => :up
  _                       | _                         => press
}

// The press that had its text refused goes on to make one move, which leaves the refusal standing.
// So does the second half of a double click. That move may come late, from a list that the press
// opened, so it's only given up at a key, another press or a touch.
type NextMove = clears_refusal | spares_refusal

table next_move_after(next: NextMove, input: Input) -> NextMove {
  _ | :press or :key or :touch         => :clears_refusal
  _ | :repeated_press                  => :spares_refusal
  _ | :release or :frame_after_release => next
}

// There are two `reasons` if the move that a refusal outlasts is refused as well. The verdict
// itself belongs to the climb, since its marks stay when its note is closed.
pub type Notes {
  reasons: List<Report> = [],
  hint: Answer? = none,
  pub readonly is_verdict_closed: Bool = false,
  pub readonly times_refused: Int = 0,
  press: Press = :up,
  next_move: NextMove = :clears_refusal,
}

pub fn Notes.new() -> Notes { Notes {} }

// A refusal is in front of a verdict, and a verdict in front of a hint.
pub fn Notes.shown(self, verdict: Outcome?, is_climbing: Bool) -> Note? {
  if not @press.holds_refusal_back and @refusal() is some(report) { return :refusal(report) }
  if verdict is some(outcome) {
    return if @is_verdict_closed { none } else { :verdict(outcome) }
  }

  if is_climbing { none } else { :hint(try @hint) }
}

pub fn Notes.refusal(self) -> Report? {
  Report { ..try @reasons.first(), detail: @reasons.map(reason => reason.detail).join(" ") }
}

pub fn Notes.is_refusal_from_this_press(self) -> Bool { @next_move == :spares_refusal }

pub fn Notes.follow(edit self, event: Event) {
  match event {
    :move(move) => @follow_move(move)
    :close(:refusal(_)) => @reasons.clear()

    // Both go together, or holding a step would bring out the one that was behind.
    :close(:verdict(_) | :hint(_)) => (@hint, @is_verdict_closed) = (none, true)
    :input(input) => {
      @press = press_after(@press, input)
      @next_move = next_move_after(@next_move, input)
    }

    // Back, Forward and another tab's change are no part of any press in this page.
    :from_outside => (@reasons, @next_move) = ([], :clears_refusal)
  }
}

fn Notes.follow_move(edit self, move: Move) {
  if @next_move == :clears_refusal { @reasons.clear() }
  @next_move = :clears_refusal
  match move {
    :change => @hint = none
    :hint(answer) => @hint = answer
    :climb => @is_verdict_closed = false
    :refused(reason) => {
      if not @reasons.has(reason) { @reasons.push(reason) }
      @times_refused += 1
      if @press.is_down {
        (@press, @next_move) = (:down_since_refusal, :spares_refusal)
      }
    }
  }
}
