// What the page adds to a tower while it's the maker's draft.
import widgets/tabs
import ./bench { Bench }
import ./editor { Editor }
import ./game/drafting
import ./game/game
import ./game/preview
import ./made/design { Design }
import ./made/ways
import ./share { ShareButton }
import ./words

table Side | label: Str {
  puzzle   | "Puzzle"
  stair    | "Stair"
}

pub view Desk(made: Design) {
  var side = Side.puzzle

  // A step that's being held goes back when its list does.
  fn turn_to(chosen: Side) {
    if chosen != @side { preview.propose(none) }
    @side = chosen
  }

  <div class="sides">
    <tabs.Tabs
      id="desk"
      aria-label="Workshop"
      items={Side.all}
      selected={@side}
      on.select={turn_to(value)}
    >
      view label(tab) { {tab.label} }
    </tabs.Tabs>
    <button class="small" on.click={drafting.copy_last_played()}>
      "Copy the tower last played"
    </button>
  </div>
  <tabs.Panel id="desk" class="desk">
    match @side {
      :puzzle => <Editor made={made}/>
      :stair => <Bench/>
    }
  </tabs.Panel>
}

// The count is worked out from the tower as it's drawn, so it can't be out of date.
pub view WaysUp(made: Design) {
  live count = ways.count(game.tower)

  <div class="ways" class.blocked={@count == 0}>
    <p role="status">{words.ways_up(@count)}</p>
    <ShareButton made={made} has_way_up={@count > 0}/>
  </div>
}
