// Keeps the page's notes, and draws the one that shows. Their rules are all in notes.stet.
import ./ascent
import ./game/game
import ./game/hints
import ./game/preview
import ./notes { Answer, Event, Note, Notes }
import ./towers/catalog { Number }
import ./words { Report }

var kept = Notes()

live shown = @kept.shown(ascent.verdict, ascent.shown_phase == :climbing)

pub live shows_refusal = @shown is some(:refusal(_))
pub live times_refused = @kept.times_refused

pub fn tell(event: Event) { @kept.follow(event) }

// A page that's left for another can be kept by the browser, and come Back just as it was.
task follow_history {
  loop {
    await Window.wait_for(["popstate", "pagehide"])
    tell(:from_outside)
  }
}

// This goes by the mouse's events, which a tap sends too, since it's they that move the focus.
// An on.pointerdown round the fields would have Stet leave them before the press is heard of.
pub action follow_press(click_count: Int) {
  restart if running

  tell(:input(if click_count > 1 { :repeated_press } else { :press }))

  // A press that ends on a disabled button, or becomes a drag or a menu, has no mouseup.
  await Window.wait_for(["mouseup", "pointerup", "dragend", "contextmenu"])
  tell(:input(:release))
  _ = await Window.next_frame()
  tell(:input(:frame_after_release))

  // A finger that drags sends no mousedown.
  await Window.wait_for(["touchstart"])
  tell(:input(:touch))
}

// The tabindex keeps the keyboard's place when a note goes.
pub view Notice() {
  <div
    class="notice"
    class.set-aside={ascent.is_set_aside and not @kept.is_verdict_closed}
    role="status"
    tabindex="-1"
  >
    if @shown is some(note) { <Drawing note={note}/> }
  </div>
}

// Each kind of note has a Card of its own, so that the rest of a double click on Close doesn't
// close the note that was behind.
view Drawing(note: Note) {
  match note {
    :refusal(report) => <Card class="refused" note={note} report={report}/>
    :verdict(outcome) => <Card
      class={if outcome is :delivered(_) { "won" } else { "lost" }}
      note={note}
      report={words.report(game.tower, preview.spots, outcome)}
    >
      if outcome is :delivered(_) and next_number() is some(next) {
        <a class="button primary" href="?tower={next}">"Next tower"</a>
      }
    </Card>
    :hint(answer) => <Card class="hinted" note={note} report={hint_report(answer)}>
      if answer is :given(hint) and hint != :ready {
        <button on.click={hints.follow(hint)}>"Do it for me"</button>
      }
    </Card>
  }
}

view Card(note: Note, report: Report, children: view(), ...div) {
  <div class="note" ...>
    <h3>{report.title}</h3>
    <p>{report.detail}</p>
    children()
    <button class="ghost close" on.click={tell(:close(note))}>"Close"</button>
  </div>
}

fn next_number() -> Number? { Number.of((try game.playing.number()) + 1) }

fn hint_report(answer: Answer) -> Report {
  detail: Text = if answer is :given(hint) { words.hint(hint) } else { words.no_hint }
  Report { title: "Hint", detail }
}

// A dialog covers the note, so it repeats a refusal that came with the press that opened it.
pub view InDialog() {
  var repeats = @kept.is_refusal_from_this_press()

  if @repeats and @kept.refusal() is some(report) {
    <p class="reason" role="alert"><b>"{report.title}."</b> " {report.detail}"</p>
  }
}
