// What the page says about the morning: the clock, how the climb ended, and any hint.
import icons { Icon }
import ./ascent
import ./game
import ./towers/catalog { Number }
import ./words

pub view Conditions() {
  live left = game.tower.noon - ascent.minute

  <ul class="conditions">
    <li class="clock">
      <Icon name={icons.clock}/>
      <b>{words.clock(game.tower, ascent.minute)}</b>
      if @left > 0 { " {@left.with_noun("minute", "minutes")} to noon" } else { " noon" }
    </li>
    <li class="headroom">
      <Icon name={icons.arrow_up_to_line}/>
      <span>"Pip needs a gap of " <b>"{game.tower.headroom}"</b></span>
    </li>
  </ul>
}

// The tabindex keeps the keyboard's place when a note goes.
pub view Notice() {
  <div class="notice" role="status" tabindex="-1">
    if ascent.verdict is some(outcome) and not ascent.is_note_closed {
      report = words.report(game.tower, game.spots, outcome)
      <div class="note" class.won={outcome is :delivered(_)} class.lost={outcome is :stopped(_, _)}>
        <h3>{report.title}</h3>
        <p>{report.detail}</p>
        if outcome is :delivered(_) and Number.of(game.number + 1) is some(next) {
          <a class="button primary" href="?tower={next}">"Next tower"</a>
        }
        <CloseButton/>
      </div>
    } else if ascent.phase == :building and game.hint is some(hint) {
      <div class="note hinted">
        <h3>"Hint"</h3>
        <p>{words.hint(hint)}</p>
        if hint != :ready {
          <button on.click={game.follow_hint()}>"Do it for me"</button>
        }
        <CloseButton/>
      </div>
    }
  </div>
}

view CloseButton() {
  <button class="ghost close" on.click={game.close_note()}>"Close"</button>
}

// The second half of a double click would skip the climb that the first half began, or start the
// one that it skipped.
pub view SendButton() {
  <button class="primary send" on.click={if event.click_count != 2 { ascent.start_or_skip() }}>
    if ascent.phase == :climbing { "Skip ahead" } else { "Send Pip up" }
  </button>
}
