// The two lists that a stair is built with: the loose clouds, and below them the pole.
import icons { Icon }
import extra/sortable
import ./ascent
import ./game/edits
import ./game/game
import ./game/hints
import ./game/preview
import ./rules/stair { Stair, Step }
import ./rules/tower { Cloud, Direction, Tint }
import ./words

const loose_list = 0
const pole_list = 1

// The pole's list runs from the top step down, as the stair does on the screen.
fn stair_after(move: sortable.Move<Tint>) -> Stair {
  var moved = game.stair
  cloud = moved.clouds.first_where(it => it.tint == move.id)
    else panic("the row belongs to another tower")
  if move.to.list == loose_list {
    moved.take_off(cloud)
  } else {
    moved.move(cloud, moved.steps.count(step => step.cloud != cloud) - move.to.index)
  }

  moved
}

pub view Bench() {
  live lists = [game.stair.loose().map(cloud => Step { cloud }), game.stair.steps.reversed()]
  live board = sortable.board(
    @lists,
    step => step.cloud.tint,
    step => step.cloud.tint.label,
    on.move: edits.edit_stair(it => it = stair_after(value)),
  )

  live planned_stair = @board.planned.map(stair_after)

  // The pictures and the figures are always those of the stair that the lists show.
  tested claim preview.shown == (@planned_stair else game.stair)

  task preview_move {
    restart on @planned_stair, game.stair, game.playing

    preview.propose(@planned_stair)
  }

  <div class="bench">
    <section class="loose" tabindex="-1">
      <h3>"Loose clouds"</h3>
      <sortable.Column board={@board} index={loose_list} label="Loose clouds">
        view row(step) { <LooseCloud cloud={step.cloud}/> }
      </sortable.Column>
      if @lists[loose_list].is_empty() { <p class="none">"Every cloud is on the pole."</p> }
    </section>
    <section class="threaded" tabindex="-1">
      <h3>"On the pole " <small>"where each step ends, and when"</small></h3>
      <sortable.Column board={@board} index={pole_list} label="On the pole">
        view row(step) { <ThreadedStep step={step}/> }
      </sortable.Column>
      if @lists[pole_list].is_empty() { <p class="none">"Choose a cloud to thread it on."</p> }
    </section>
  </div>
}

// The whole row can be clicked. Its button is there for the keyboard.
view LooseCloud(cloud: Cloud) {
  <div
    class="cloud tint-{cloud.tint.name}"
    on.click={edits.thread(cloud)}
    on.pointerenter={if not event.touch { preview.consider(cloud) }}
    on.pointerleave={preview.consider(none)}
    on.focusin={preview.consider(cloud)}
    on.focusout={preview.consider(none)}
  >
    <Shape cloud={cloud}/>
    <Facts cloud={cloud}>
      if cloud.is_lopsided { "lopsided, can flip" }
    </Facts>
    <button
      class="icon small thread"
      aria-label="Thread {cloud.tint.label}"
      on.click={edits.thread(cloud)}
    >
      <Icon name={icons.plus}/>
    </button>
  </div>
}

view ThreadedStep(step: Step) {
  live name = step.cloud.tint.label
  live span = preview.spans.first_where(it => it.cloud == step.cloud)

  <div class="cloud tint-{step.cloud.tint.name}" class.culprit={ascent.culprit == step.cloud}>
    <Shape cloud={step.cloud}/>
    <Facts cloud={step.cloud}>
      if @span is some(span) {
        "{span.top} {Direction.at(span.last).letters} "
        "at {words.clock(game.tower, span.passed_at)}"
      }
    </Facts>
    if step.cloud.is_lopsided {
      <button
        class="icon small flip"
        aria-label="Flip {@name}"
        aria-pressed={step.is_flipped}
        data-tip="Flip"
        on.click={edits.flip(step.cloud)}
      >
        <Icon name={icons.arrow_left_right}/>
      </button>
    }
    <button
      class="icon small ghost"
      aria-label="Take off {@name}"
      data-tip="Take off"
      on.click={edits.take_off(step.cloud)}
    >
      <Icon name={icons.x}/>
    </button>
  </div>
}

view Facts(cloud: Cloud, children: view()) {
  <div class="facts">
    <p class="make">
      <b>{cloud.tint.label}</b>
      " {cloud.thickness} thick, {cloud.width} wide"
    </p>
    <p class="detail">
      <span class="place">children()</span>
      if cloud.lasts_past_start < game.tower.noon {
        <span class="melts" data-tip="It melts after this minute">
          <Icon name={icons.droplet}/>
          "till {words.clock(game.tower, cloud.lasts_past_start)}"
        </span>
      }
    </p>
  </div>
}

// The cloud unrolled, with a square for each slice and each unit of thickness.
pub view Shape(cloud: Cloud) {
  <svg
    class="shape"
    viewBox="{F64(cloud.width) / 2.0 - 2.1} {F64(cloud.thickness) / 2.0 - 2.1} 4.2 4.2"
    aria-hidden="true"
  >
    for across in 0..cloud.width {
      for up in 0..cloud.thickness { <rect x={across} y={up} width="1" height="1" rx="0.25"/> }
    }
  </svg>
}

pub view Tools(above: view(), children: view()) {
  <div class="tools">
    above()
    <button
      class="icon ghost"
      aria-label="Undo"
      data-tip="Undo"
      disabled={not edits.history.can_undo()}
      on.click={edits.undo()}
    >
      <Icon name={icons.undo_2}/>
    </button>
    <button
      class="icon ghost"
      aria-label="Redo"
      data-tip="Redo"
      disabled={not edits.history.can_redo()}
      on.click={edits.redo()}
    >
      <Icon name={icons.redo_2}/>
    </button>
    <button class="ghost" disabled={game.stair.steps.is_empty()} on.click={edits.clear_pole()}>
      "Clear"
    </button>
    <button class="ghost" on.click={hints.ask()}>"Hint"</button>
    children()
  </div>
}
