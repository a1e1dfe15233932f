// The tower that's open, and the stair that's on its pole. They only change by `open_as_saved` and
// `set_and_save`.
import ../ascent
import ../made/design { Design }
import ../notice
import ../rules/stair { Stair, Step }
import ../venue { Venue }
import ./address
import ./edits
import ./preview
import ./saves

pub var playing: Venue = address.first_venue()

pub live id = @playing.id()
pub live draft: Design? = if @playing is :workshop(made) { made } else { none }
pub live level = @playing.level()
pub live tower = @level.tower
pub var stair = opening_stair()

// The rules take the stair on trust, so it has to be built from the open tower's clouds.
tested claim @stair.clouds == @tower.clouds

// What Undo brings back, and what two tabs share. Only in the workshop can the puzzle change.
pub data Setup { venue: Venue, stair: Stair }

pub live setup = Setup { venue: @playing, stair: @stair }

// The pictures leave room for every cloud at once, so they keep their scale as the stair grows.
pub live sky_height = max(
  @tower.clouds.sum(cloud => Int(cloud.thickness)),
  (@tower.balconies.map(balcony => balcony.height).max() else 0) + @tower.headroom,
)

// Goes to a tower with the stair that's saved for it. Undo can't go back past this.
pub fn open_as_saved(wanted: Venue) {
  @playing = wanted
  @stair = opening_stair()
  edits.clear_undo()
  start_afresh()
}

fn opening_stair() -> Stair {
  if saves.read_setup() is some(saved) { return saved.stair }
  var begun = Stair(@tower.clouds)
  for cloud in @tower.clouds[..@level.head_start] { begun.thread(Step { cloud }) }
  begun
}

// This leaves Undo as it is. A player's change goes by way of edits.stet, which records it first.
pub fn set_and_save(take changed: Setup) {
  if changed.venue != @playing { @playing = changed.venue }
  @stair = changed.stair
  saves.save()
  start_afresh()
}

// Drops whatever was only true of the stair as it stood.
fn start_afresh() {
  preview.clear()
  notice.tell(:move(:change))
  ascent.reset()
}
