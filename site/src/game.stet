// The tower that's open, and the stair that the player is building round it.
import router
import extra/undo
import ./ascent
import ./made/code
import ./progress
import ./rules/path { Span }
import ./rules/solver { Hint }
import ./rules/stair { Stair, Step }
import ./rules/tower { Cloud }
import ./towers/catalog { Number }
import ./venue { Venue }
import ./words { Report }

type Request = tower(Venue) | bad_code | nothing

live in_address = read_address()

pub var playing: Venue = if @in_address is :tower(wanted) { wanted } else { last_played() }
pub live id = @playing.id()
pub live level = @playing.level()
pub live tower = @level.tower
pub var stair = opening_stair()

// The rules take the stair on trust, so it has to be built from the open tower's clouds.
tested claim @stair.clouds == @tower.clouds

live saved_stair = progress.stair(@id, @tower.clouds)

// Each change saves the whole stair, so a tab that had fallen behind would wipe out newer work.
tested claim if @saved_stair is some(saved) { saved == @stair }

pub var history = undo.History<Stair>.new()

pub var hint: Hint? = none

// Why something that was asked for can't be done. It's shown in front of any verdict or hint.
pub var refusal: Report? = none

// The loose cloud that the player is pointing at.
var considered: Cloud? = none

// While a step is being dragged, the pictures show the stair that dropping it would make.
var proposal: Stair? = none

// A verdict or a hint would be about a stair that isn't on the screen, so neither can be asked for.
pub live is_mid_move = @proposal is not none

pub live shown = @proposal else @stair
pub live spots = path.along(@shown.steps)
pub live spans = path.spans(@shown.steps)

// Where the cloud that's pointed at would go if it were threaded next.
pub live ghost: Span? = if @proposal is none and @considered is some(cloud) {
  path.spans(@stair.steps + [Step { cloud }])[@stair.steps.size]
} else {
  none
}

// The pictures leave room for every cloud at once, so they keep their scale as the stair grows.
pub live sky_height = max(
  @tower.clouds.sum(cloud => Int(cloud.thickness)),
  (@tower.balconies.map(balcony => balcony.height).max() else 0) + @tower.headroom,
)

fn read_address() -> Request {
  if router.query("made") is some(text) {
    made = code.open(text) else return :bad_code
    return :tower(:shared(made))
  }

  number = router.query("tower")?.to_int() else return :nothing
  :tower(:numbered(Number.of(number) else return :nothing))
}

fn write_address() {
  match @id {
    :numbered(number) => router.replace("?tower={number}")
    :shared(text) => router.replace("?made={text}")
  }
}

fn last_played() -> Venue {
  if progress.last_shared() is some(text) and code.open(text) is some(made) { return :shared(made) }
  :numbered(progress.last_number())
}

// The address always names the open tower, so that it can be shared and Back works.
task follow_address {
  restart on @in_address

  match @in_address {
    :tower(wanted) => {
      if wanted != @playing { open(wanted) }
      progress.mark_opened(@id)
    }
    :bad_code => {
      open(last_played())
      @refusal = words.bad_address
      write_address()
    }
    :nothing => write_address()
  }
}

// Opening the tower again clears Undo, which would otherwise take back the other tab's work.
task follow_other_tabs {
  restart on @saved_stair

  if @saved_stair is some(saved) and saved != @stair { open(@playing) }
}

fn open(wanted: Venue) {
  @playing = wanted
  @stair = opening_stair()
  @history.clear()
  start_afresh()
}

fn opening_stair() -> Stair {
  if progress.stair(@id, @tower.clouds) is some(saved) { return saved }
  var begun = Stair(@tower.clouds)
  for cloud in @tower.clouds[..@level.head_start] { begun.thread(Step { cloud }) }
  begun
}

fn change(make_change: fn(edit Stair)) {
  var changed = @stair
  make_change(edit changed)
  rebuild(changed)
}

pub fn rebuild(take changed: Stair) {
  if changed == @stair { return }
  @history.record(@stair)
  @stair = changed
  after_change()
}

fn after_change() {
  progress.save_stair(@id, @stair.steps)
  start_afresh()
}

// Drops whatever was only true of the stair as it stood.
fn start_afresh() {
  @hint = none
  @refusal = none
  @proposal = none
  @considered = none
  ascent.reset()
}

pub fn propose(proposed: Stair?) {
  @proposal = if proposed == @stair { none } else { proposed }
  if @proposal is not none { ascent.reset() }
}

pub fn consider(cloud: Cloud?) { @considered = cloud }

pub fn thread(cloud: Cloud) { change(it => it.thread(Step { cloud })) }

pub fn take_off(cloud: Cloud) { change(it => it.take_off(cloud)) }

pub fn flip(cloud: Cloud) { change(it => it.flip(cloud)) }

pub fn clear() { change(it => it.keep_lowest(0)) }

pub fn undo() {
  if @history.undo(edit @stair) { after_change() }
}

pub fn redo() {
  if @history.redo(edit @stair) { after_change() }
}

pub fn ask_for_hint() {
  if @is_mid_move { return }
  ascent.reset()
  @refusal = none
  @hint = solver.hint(@tower, @stair) else panic("the tower can't be solved")
}

// A hint that's behind a verdict goes too, or holding a step would bring it back.
pub fn close_note() {
  @hint = none
  ascent.close_note()
}

pub fn drop_refusal() { @refusal = none }

pub fn follow_hint() {
  given = @hint else return
  change(it => given.follow(edit it))
}
