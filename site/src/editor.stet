// The fields that set the draft's puzzle. Each shows the draft, so it goes back if it's refused.
import browser
import icons { Icon }
import ./ascent
import ./bench { Shape }
import ./game/drafting
import ./game/game
import ./guests { Face }
import ./made/changes
import ./made/design { Design, Recipe }
import ./notice
import ./rules/tower { Balcony, Direction, Tint }
import ./words

pub view Editor(made: Design) {
  // In a narrow window the note lies over the fields, and their scroll margins leave room for it.
  task keep_typing_in_sight {
    run while notice.shows_refusal
    restart on notice.times_refused

    await next_draw()
    if document.query_selector(".settings input:focus") is some(field) {
      field.scroll_into_view(block: :nearest)
    }
  }

  <div class="editor">
    <section class="settings">
      <label class="wide">
        "Name"
        <input
          autocomplete="off"
          value={Text(made.name)}
          on.change={drafting.redesign(:rename(value))}
        />
      </label>
      <label class="wide">
        "Advice"
        <input
          autocomplete="off"
          value={Text(made.advice else "")}
          on.change={drafting.redesign(:set_advice(value))}
        />
      </label>
      <label>
        "Pip's gap"
        <select value={made.gap} on.change={drafting.redesign(:set_gap(value))}>
          for gap in design.least_gap..=design.most_gap { <option value={gap}>"{gap}"</option> }
        </select>
      </label>
      <label>
        "Pip's start"
        <select value={made.start} on.change={drafting.redesign(:set_start(value))}>
          for start in design.earliest_time..=design.latest_start {
            <option value={start}>{words.past_eleven(start)}</option>
          }
        </select>
      </label>
    </section>
    <Balconies made={made}/>
    <section tabindex="-1">
      <h3>"Clouds"</h3>
      <ul aria-label="Clouds">
        for at, recipe in made.clouds key at { <CloudRow made={made} recipe={recipe}/> }
      </ul>
      <button on.click={drafting.redesign(:add_cloud)}>
        <Icon name={icons.plus}/>"Add a cloud"
      </button>
    </section>
  </div>
}

view Balconies(made: Design) {
  // A balcony that's moved past another takes its row along, and so keeps the focus.
  var row_keys = List.filled_by(design.most_balconies, at => at)

  fn move(at: Size, to: Balcony) {
    if not drafting.redesign(:move_balcony(made.balconies[at], to)) { return }
    now_at = game.tower.balconies.find(to) else return
    @row_keys.insert(now_at, @row_keys.remove(at))
  }

  <section tabindex="-1">
    <h3>"Balconies " <small>"from the lowest up"</small></h3>
    <ul aria-label="Balconies to change">
      for at, balcony in made.balconies key @row_keys[at] {
        <BalconyRow balcony={balcony} guest={guests.Guest.all[at]} on.move={move(at, value)}/>
      }
    </ul>
    <button
      on.click={drafting.redesign(:add_balcony(changes.place_for_balcony(made, game.stair.steps)))}
    >
      <Icon name={icons.plus}/>
      "Add a balcony"
    </button>
  </section>
}

view BalconyRow(balcony: Balcony, guest: guests.Guest, on.move: Balcony) {
  <li class="balcony">
    <svg viewBox="-13 -17 26 27" aria-hidden="true"><Face guest={guest} is_happy={true}/></svg>
    <b>{guest.label}</b>
    <small>"height"</small>
    <select
      aria-label="{guest.label}'s height"
      value={balcony.height}
      on.change={on.move(Balcony { ..balcony, height: value })}
    >
      for height in 1..=design.highest_balcony { <option value={height}>"{height}"</option> }
    </select>
    <select
      aria-label="{guest.label}'s direction"
      value={balcony.direction}
      on.change={on.move(Balcony { ..balcony, direction: value })}
    >
      for direction in Direction.all {
        <option value={direction.name}>{direction.letters}</option>
      }
    </select>
    <RemoveButton name={guest.label} on.remove={drafting.redesign(:remove_balcony(balcony))}/>
  </li>
}

view CloudRow(made: Design, recipe: Recipe) {
  live name = recipe.tint.label
  live tints = Tint.all.filter(tint => tint == recipe.tint or changes.free_tints(made).has(tint))

  fn set(to: Recipe) { drafting.redesign(:set_cloud(recipe.tint, to)) }

  <li class="recipe tint-{recipe.tint.name}" class.culprit={ascent.culprit?.tint == recipe.tint}>
    <div>
      <Shape cloud={recipe.cloud(made.start)}/>
      <select
        aria-label="{@name}'s tint"
        value={recipe.tint}
        on.change={set(Recipe { ..recipe, tint: value })}
      >
        for tint in @tints key tint { <option value={tint.name}>{tint.label}</option> }
      </select>
      <label>
        <input
          type="checkbox"
          aria-label="{@name} is lopsided"
          checked={recipe.is_lopsided}
          on.change={set(Recipe { ..recipe, is_lopsided: checked })}
        />
        "lopsided"
      </label>
      <RemoveButton name={@name} on.remove={drafting.redesign(:remove_cloud(recipe.tint))}/>
    </div>
    <div>
      <select
        aria-label="{@name}'s thickness"
        value={recipe.thickness}
        on.change={set(Recipe { ..recipe, thickness: value })}
      >
        for thickness in 1..=tower.thickest {
          <option value={thickness}>"{thickness} thick"</option>
        }
      </select>
      <select
        aria-label="{@name}'s width"
        value={recipe.width}
        on.change={set(Recipe { ..recipe, width: value })}
      >
        for width in 1..=tower.widest { <option value={width}>"{width} wide"</option> }
      </select>
      <select
        aria-label="{@name}'s melting time"
        value={recipe.lasts_past_eleven}
        on.change={set(Recipe { ..recipe, lasts_past_eleven: value })}
      >
        <option value="">"never melts"</option>
        for time in design.earliest_time..=design.latest_melting {
          <option value={time}>"till {words.past_eleven(time)}"</option>
        }
      </select>
    </div>
  </li>
}

// A browser counts a mouse's clicks in a row, but can't be relied on to count a finger's taps.
const double_tap_ms = 500.0

// The next row takes over this button, so the rest of a double click would remove that too.
view RemoveButton(name: Str, on.remove) {
  var last_tap: F64? = none

  fn press(click: PointerEvent) {
    follows_a_tap = @last_tap is some(earlier) and click.time_stamp - earlier < double_tap_ms
    @last_tap = if click.touch { click.time_stamp } else { none }
    if click.click_count <= 1 and not follows_a_tap { on.remove() }
  }

  <button
    class="icon small ghost remove"
    aria-label="Remove {name}"
    data-tip="Remove"
    on.click={press(event)}
  >
    <Icon name={icons.trash_2}/>
  </button>
}
