// The tower that's open, and the stair that the player is building round it.
import router
import extra/undo
import ./ascent
import ./made/changes { Change }
import ./made/code
import ./made/design { Design }
import ./notice
import ./progress
import ./rules/path { Span }
import ./rules/solver { Hint }
import ./rules/stair { Stair, Step }
import ./rules/tower { Cloud }
import ./towers/catalog { Number }
import ./venue { Venue }
import ./words

type Request = tower(Venue) | workshop | bad_code | nothing

// What Undo brings back, and what two tabs share. Only in the workshop can the puzzle change.
data Setup { venue: Venue, stair: Stair }

live in_address = read_address()

pub var playing: Venue = match @in_address {
  :tower(wanted) => wanted
  :workshop => kept_draft()
  :bad_code | :nothing => last_played()
}

pub live id = @playing.id()
pub live draft: Design? = if @playing is :workshop(made) { made } else { none }
pub live level = @playing.level()
pub live tower = @level.tower
pub var stair = opening_stair()

// The rules take the stair on trust, so it has to be built from the open tower's clouds.
tested claim @stair.clouds == @tower.clouds

live setup = Setup { venue: @playing, stair: @stair }
live saved_setup = read_saved_setup()

// Each change saves the whole stair, so a tab that had fallen behind would wipe out newer work.
tested claim if @saved_setup is some(saved) { saved == @setup }

pub var history = undo.History<Setup>.new()

// The loose cloud that the player is pointing at.
var considered: Cloud? = none

// While a step is being dragged, the pictures show the stair that dropping it would make.
var proposal: Stair? = none

// A verdict or a hint would be about a stair that isn't on the screen, so neither can be asked for.
pub live is_mid_move = @proposal is not none

pub live shown = @proposal else @stair
pub live spots = path.along(@shown.steps)
pub live spans = path.spans(@shown.steps)

// Where the cloud that's pointed at would go if it were threaded next.
pub live ghost: Span? = if @proposal is none and @considered is some(cloud) {
  path.spans(@stair.steps + [Step { cloud }])[@stair.steps.size]
} else {
  none
}

// The pictures leave room for every cloud at once, so they keep their scale as the stair grows.
pub live sky_height = max(
  @tower.clouds.sum(cloud => Int(cloud.thickness)),
  (@tower.balconies.map(balcony => balcony.height).max() else 0) + @tower.headroom,
)

fn read_address() -> Request {
  if router.query("made") is some(text) {
    made = code.open(text) else return :bad_code
    return :tower(:shared(made))
  }

  if router.query("workshop") is not none { return :workshop }
  number = router.query("tower")?.to_int() else return :nothing
  :tower(:numbered(Number.of(number) else return :nothing))
}

fn write_address() {
  match @id {
    some(:numbered(number)) => router.replace("?tower={number}")
    some(:shared(text)) => router.replace("?made={text}")
    none => router.replace("?workshop")
  }
}

fn last_played() -> Venue {
  if progress.last_shared() is some(text) and code.open(text) is some(made) { return :shared(made) }
  :numbered(progress.last_number())
}

fn kept_draft() -> Venue {
  :workshop(if progress.draft() is some((made, _)) { made } else { last_played().design() })
}

fn read_saved_setup() -> Setup? {
  if @id is some(known) {
    return Setup { venue: @playing, stair: try progress.stair(known, @tower.clouds) }
  }

  (made, built) = try progress.draft()
  Setup { venue: :workshop(made), stair: built }
}

// The address always names the open tower, so that it can be shared and Back works.
task follow_address {
  restart on @in_address

  match @in_address {
    :tower(wanted) => {
      if wanted != @playing { open(wanted) }
      mark_played()
    }
    :workshop => {
      // The tower that's being left is the one to copy, whatever another tab has opened since.
      mark_played()
      open(kept_draft())
      if progress.draft() is none { save() }
    }
    :bad_code => {
      open(last_played())
      notice.tell(:move(:refused(words.bad_address)))
      write_address()
    }
    :nothing => write_address()
  }
}

// Opening the tower again clears Undo, which would otherwise take back the other tab's work.
task follow_other_tabs {
  restart on @saved_setup

  if @saved_setup is some(saved) and saved != @setup {
    notice.tell(:from_outside)
    open(saved.venue)
  }
}

fn mark_played() {
  if @id is some(known) { progress.mark_opened(known) }
}

fn open(wanted: Venue) {
  @playing = wanted
  @stair = opening_stair()
  @history.clear()
  start_afresh()
}

fn opening_stair() -> Stair {
  if read_saved_setup() is some(saved) { return saved.stair }
  var begun = Stair(@tower.clouds)
  for cloud in @tower.clouds[..@level.head_start] { begun.thread(Step { cloud }) }
  begun
}

fn change(make_change: fn(edit Stair)) {
  var changed = @stair
  make_change(edit changed)
  rebuild(changed)
}

pub fn rebuild(take changed: Stair) { move_on(Setup { venue: @playing, stair: changed }) }

// Returns false if the change is refused.
pub fn redesign(asked: Change) -> ignorable Bool {
  before = @draft else panic("only the draft can be changed")
  made = changes.apply(asked, before) catch reason {
    notice.tell(:move(:refused(words.refusal(reason, @tower))))
    return false
  }

  carried = changes.carry_over(asked, @stair, made.tower().clouds)
  move_on(Setup { venue: :workshop(made), stair: carried })
  true
}

pub fn copy_last_played() {
  made = last_played().design()
  move_on(Setup { venue: :workshop(made), stair: Stair(made.tower().clouds) })
}

fn move_on(take changed: Setup) {
  if changed == @setup { return }
  @history.record(@setup)
  adopt(changed)
}

fn adopt(take changed: Setup) {
  if changed.venue != @playing { @playing = changed.venue }
  @stair = changed.stair
  save()
  start_afresh()
}

fn save() {
  if @id is some(known) { progress.save_stair(known, @stair.steps) }
  if @draft is some(made) { progress.save_draft(made, @stair.steps) }
}

// Drops whatever was only true of the stair as it stood.
fn start_afresh() {
  @proposal = none
  @considered = none
  notice.tell(:move(:change))
  ascent.reset()
}

pub fn propose(proposed: Stair?) {
  @proposal = if proposed == @stair { none } else { proposed }
  if @proposal is not none and ascent.stage == :climbing { ascent.reset() }
}

pub fn consider(cloud: Cloud?) { @considered = cloud }

pub fn thread(cloud: Cloud) { change(it => it.thread(Step { cloud })) }

pub fn take_off(cloud: Cloud) { change(it => it.take_off(cloud)) }

pub fn flip(cloud: Cloud) { change(it => it.flip(cloud)) }

pub fn clear() { change(it => it.keep_lowest(0)) }

pub fn undo() {
  var earlier = @setup
  if @history.undo(edit earlier) { adopt(earlier) }
}

pub fn redo() {
  var later = @setup
  if @history.redo(edit later) { adopt(later) }
}

pub fn ask_for_hint() {
  if @is_mid_move { return }
  ascent.reset()
  found = solver.hint(@tower, @stair)
  if found is none and @draft is none { panic("the tower can't be solved") }
  notice.tell(:move(:hint(if found is some(given) { :given(given) } else { :no_way_up })))
}

pub fn follow_hint(given: Hint) { change(it => given.follow(edit it)) }
