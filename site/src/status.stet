// What the page says about the morning: the tower's title and advice, the clock and the gap.
import browser
import icons { Icon }
import ./ascent
import ./game/game
import ./progress
import ./words

// A numbered tower's link shows when it's solved, and a shared one has no link.
pub view Introduction() {
  if game.playing.number() is some(number) {
    <h2>"{number}. {game.level.title}"</h2>
    <p>{game.level.advice}</p>
  } else {
    <h2 class="as-typed">{game.level.title}</h2>
    if game.playing is :shared(made) and made.advice is not none {
      <p class="advice as-typed" on.mount={measure_advice(element)}><MarkAndAdvice/></p>
    } else {
      <p><MarkAndAdvice/></p>
    }
  }
}

view MarkAndAdvice() {
  if game.id is some(id) and progress.is_solved(id) { <b class="solved">"Solved"</b> " " }
  {game.level.advice}
}

// A maker's advice can wrap to many lines, and on a small phone the pictures make room for them.
pub var advice_height = 0.0

fn measure_advice(line: HTMLElement) {
  ResizeObserver(_ => @advice_height = line.get_bounding_client_rect().height).observe(line)
}

pub view Conditions() {
  live left = game.tower.noon - ascent.minute

  <ul class="conditions">
    <li class="clock">
      <Icon name={icons.clock}/>
      <b>{words.clock(game.tower, ascent.minute)}</b>
      if @left > 0 { " {@left.with_noun("minute", "minutes")} to noon" } else { " noon" }
    </li>
    <li class="headroom">
      <Icon name={icons.arrow_up_to_line}/>
      <span>"Pip needs a gap of " <b>"{game.tower.headroom}"</b></span>
    </li>
  </ul>
}

// The second half of a double click would skip the climb that the first half began, or start the
// one that it skipped.
pub view SendButton() {
  <button class="primary send" on.click={if event.click_count != 2 { ascent.start_or_skip() }}>
    if ascent.shown_phase == :climbing { "Skip ahead" } else { "Send Pip up" }
  </button>
}
