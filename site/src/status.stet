// What the page says about the morning: the clock, how the climb ended, and any hint.
import browser
import icons { Icon }
import ./ascent
import ./game
import ./progress
import ./refusals
import ./towers/catalog { Number }
import ./words

// A numbered tower's link shows when it's solved, and a shared one has no link.
pub view Introduction() {
  if game.playing.number() is some(number) {
    <h2>"{number}. {game.level.title}"</h2>
    <p>{game.level.advice}</p>
  } else {
    <h2 class="as-typed">{game.level.title}</h2>
    if game.playing is :shared(made) and made.advice is not none {
      <p class="advice as-typed" on.mount={measure_advice(element)}><MarkAndAdvice/></p>
    } else {
      <p><MarkAndAdvice/></p>
    }
  }
}

view MarkAndAdvice() {
  if game.id is some(id) and progress.is_solved(id) { <b class="solved">"Solved"</b> " " }
  {game.level.advice}
}

// A maker's advice can wrap to many lines, and on a small phone the pictures make room for them.
pub var advice_height = 0.0

fn measure_advice(line: HTMLElement) {
  ResizeObserver(_ => @advice_height = line.get_bounding_client_rect().height).observe(line)
}

pub view Conditions() {
  live left = game.tower.noon - ascent.minute

  <ul class="conditions">
    <li class="clock">
      <Icon name={icons.clock}/>
      <b>{words.clock(game.tower, ascent.minute)}</b>
      if @left > 0 { " {@left.with_noun("minute", "minutes")} to noon" } else { " noon" }
    </li>
    <li class="headroom">
      <Icon name={icons.arrow_up_to_line}/>
      <span>"Pip needs a gap of " <b>"{game.tower.headroom}"</b></span>
    </li>
  </ul>
}

// The tabindex keeps the keyboard's place when a note goes.
pub view Notice() {
  <div
    class="notice"
    class.set-aside={ascent.is_set_aside and not ascent.is_note_closed}
    role="status"
    tabindex="-1"
  >
    if refusals.shown is some(refusal) {
      <div class="note refused">
        <h3>{refusal.title}</h3>
        <p>{refusal.detail}</p>
        <button class="ghost close" on.click={refusals.close()}>"Close"</button>
      </div>
    } else if ascent.verdict is some(outcome) and not ascent.is_note_closed {
      report = words.report(game.tower, game.spots, outcome)
      <div class="note" class.won={outcome is :delivered(_)} class.lost={outcome is :stopped(_, _)}>
        <h3>{report.title}</h3>
        <p>{report.detail}</p>
        if outcome is :delivered(_) and next_number() is some(next) {
          <a class="button primary" href="?tower={next}">"Next tower"</a>
        }
        <CloseButton/>
      </div>
    } else if ascent.phase == :building and game.hint is some(answer) {
      <div class="note hinted">
        <h3>"Hint"</h3>
        if answer is :given(hint) {
          <p>{words.hint(hint)}</p>
          if hint != :ready {
            <button on.click={game.follow_hint()}>"Do it for me"</button>
          }
        } else {
          <p>{words.no_hint}</p>
        }
        <CloseButton/>
      </div>
    }
  </div>
}

fn next_number() -> Number? { Number.of((try game.playing.number()) + 1) }

view CloseButton() {
  <button class="ghost close" on.click={game.close_note()}>"Close"</button>
}

// The second half of a double click would skip the climb that the first half began, or start the
// one that it skipped.
pub view SendButton() {
  <button class="primary send" on.click={if event.click_count != 2 { ascent.start_or_skip() }}>
    if ascent.phase == :climbing { "Skip ahead" } else { "Send Pip up" }
  </button>
}
