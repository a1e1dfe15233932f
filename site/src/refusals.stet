// Why something that was asked for can't be done. It's shown in front of any verdict or hint, until
// it's closed or the player makes another move.
//
// A press takes the focus from a field before it becomes a click. So one press can have its text
// refused and then make a move, which doesn't count as another.
import ./words { Report }

// There are two if that move is refused as well.
var standing: List<Report> = []

pub var times_given = 0

var is_pressed = false
var spares_next_move = false

// A note that appeared during a press could take its click, or replace the button that it's on.
var waits_for_release = false

live whole = @standing.first()
  .map(first => Report { ..first, detail: @standing.map(report => report.detail).join(" ") })

pub live shown: Report? = if @waits_for_release { none } else { @whole }

pub fn give(report: Report) {
  make_way()
  if not @standing.has(report) { @standing.push(report) }
  @times_given += 1
  if @is_pressed { (@spares_next_move, @waits_for_release) = (true, true) }
}

// Each move calls this once.
pub fn make_way() {
  if not @spares_next_move { close() }
  @spares_next_move = false
}

pub fn close() { @standing.clear() }

// Whatever comes next is another move.
pub fn end_press() { @spares_next_move = false }

// Back and Forward are always another move, though the page hears no key or press before them. A
// page that's left for another can be kept by the browser, and come Back just as it was.
task follow_history {
  loop {
    await Window.wait_for(["popstate", "pagehide"])
    close()
  }
}

// This goes by the mouse's events, which a tap sends too, since it's they that move the focus.
// An on.pointerdown round the fields would have Stet leave them before the press is heard of.
pub action follow_press(click_count: Int) {
  restart if running

  // The second half of a double click isn't another move either.
  @spares_next_move = click_count > 1
  @is_pressed = true

  // A press that ends on a disabled button, or becomes a drag or a menu, has no mouseup.
  await Window.wait_for(["mouseup", "pointerup", "dragend", "contextmenu"])
  @is_pressed = false

  // By the next frame, the click has come.
  _ = await Window.next_frame()
  @waits_for_release = false

  // A list that the press opened can still make its move. So it lasts until a key, another press or
  // a touch, since a finger that drags sends no mousedown.
  await Window.wait_for(["touchstart"])
  end_press()
}

// A dialog covers the note, so it repeats a refusal that came with the press that opened it.
pub view InDialog() {
  var repeats = @spares_next_move

  if @repeats and @whole is some(report) {
    <p class="reason" role="alert"><b>"{report.title}."</b> " {report.detail}"</p>
  }
}
