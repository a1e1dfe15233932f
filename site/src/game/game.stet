// The tower that's open, and the stair that the player is building round it.
import extra/undo
import ../ascent
import ../made/changes { Change }
import ../made/design { Design }
import ../notice
import ../rules/path { Span }
import ../rules/solver { Hint }
import ../rules/stair { Stair, Step }
import ../rules/tower { Cloud }
import ../venue { Venue }
import ../words
import ./address
import ./saves

// What Undo brings back, and what two tabs share. Only in the workshop can the puzzle change.
pub data Setup { venue: Venue, stair: Stair }

pub var playing: Venue = address.first_venue()

pub live id = @playing.id()
pub live draft: Design? = if @playing is :workshop(made) { made } else { none }
pub live level = @playing.level()
pub live tower = @level.tower
pub var stair = opening_stair()

// The rules take the stair on trust, so it has to be built from the open tower's clouds.
tested claim @stair.clouds == @tower.clouds

pub live setup = Setup { venue: @playing, stair: @stair }

pub var history = undo.History<Setup>.new()

// The loose cloud that the player is pointing at.
var considered: Cloud? = none

// While a step is being dragged, the pictures show the stair that dropping it would make.
var proposal: Stair? = none

// A verdict or a hint would be about a stair that isn't on the screen, so neither can be asked for.
pub live is_mid_move = @proposal is not none

pub live shown = @proposal else @stair
pub live spots = path.along(@shown.steps)
pub live spans = path.spans(@shown.steps)

// Where the cloud that's pointed at would go if it were threaded next.
pub live ghost: Span? = if @proposal is none and @considered is some(cloud) {
  path.spans(@stair.steps + [Step { cloud }])[@stair.steps.size]
} else {
  none
}

// The pictures leave room for every cloud at once, so they keep their scale as the stair grows.
pub live sky_height = max(
  @tower.clouds.sum(cloud => Int(cloud.thickness)),
  (@tower.balconies.map(balcony => balcony.height).max() else 0) + @tower.headroom,
)

// Goes to a tower with the stair that's saved for it. Undo can't go back past this.
pub fn open_as_saved(wanted: Venue) {
  @playing = wanted
  @stair = opening_stair()
  @history.clear()
  start_afresh()
}

fn opening_stair() -> Stair {
  if saves.read_setup() is some(saved) { return saved.stair }
  var begun = Stair(@tower.clouds)
  for cloud in @tower.clouds[..@level.head_start] { begun.thread(Step { cloud }) }
  begun
}

fn change(make_change: fn(edit Stair)) {
  var changed = @stair
  make_change(edit changed)
  rebuild(changed)
}

pub fn rebuild(take changed: Stair) { move_on(Setup { venue: @playing, stair: changed }) }

// Returns false if the change is refused.
pub fn redesign(asked: Change) -> ignorable Bool {
  before = @draft else panic("only the draft can be changed")
  made = changes.apply(asked, before) catch reason {
    notice.tell(:move(:refused(words.refusal(reason, @tower))))
    return false
  }

  carried = changes.carry_over(asked, @stair, made.tower().clouds)
  move_on(Setup { venue: :workshop(made), stair: carried })
  true
}

pub fn copy_last_played() {
  made = saves.last_played().design()
  move_on(Setup { venue: :workshop(made), stair: Stair(made.tower().clouds) })
}

fn move_on(take changed: Setup) {
  if changed == @setup { return }
  @history.record(@setup)
  adopt(changed)
}

fn adopt(take changed: Setup) {
  if changed.venue != @playing { @playing = changed.venue }
  @stair = changed.stair
  saves.save()
  start_afresh()
}

// Drops whatever was only true of the stair as it stood.
fn start_afresh() {
  @proposal = none
  @considered = none
  notice.tell(:move(:change))
  ascent.reset()
}

pub fn propose(proposed: Stair?) {
  @proposal = if proposed == @stair { none } else { proposed }
  if @proposal is not none and ascent.stage == :climbing { ascent.reset() }
}

pub fn consider(cloud: Cloud?) { @considered = cloud }

pub fn thread(cloud: Cloud) { change(it => it.thread(Step { cloud })) }

pub fn take_off(cloud: Cloud) { change(it => it.take_off(cloud)) }

pub fn flip(cloud: Cloud) { change(it => it.flip(cloud)) }

pub fn clear() { change(it => it.keep_lowest(0)) }

pub fn undo() {
  var earlier = @setup
  if @history.undo(edit earlier) { adopt(earlier) }
}

pub fn redo() {
  var later = @setup
  if @history.redo(edit later) { adopt(later) }
}

pub fn ask_for_hint() {
  if @is_mid_move { return }
  ascent.reset()
  found = solver.hint(@tower, @stair)
  if found is none and @draft is none { panic("the tower can't be solved") }
  notice.tell(:move(:hint(if found is some(given) { :given(given) } else { :no_way_up })))
}

pub fn follow_hint(given: Hint) { change(it => given.follow(edit it)) }
