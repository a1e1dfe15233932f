// The tower that's open, and the stair that the player is building round it.
import extra/undo
import ./ascent
import ./rules/path
import ./rules/stair { Stair, Step }
import ./rules/tower { Cloud }
import ./towers/handmade { Level }

pub var level = handmade.levels[0]
pub var stair = first_stair(handmade.levels[0])
pub var history = undo.History<Stair>.new()

// The loose cloud that the player is pointing at.
var considered: Cloud? = none

pub live tower = @level.tower
pub live spots = path.along(@stair.steps)
pub live spans = path.spans(@spots)

// Where that cloud would go if it were threaded next.
pub live ghost =
  @considered.map(cloud => path.spans(path.along(@stair.steps + [Step { cloud }]))[@spans.size])

// The pictures leave room for every cloud at once, so they keep their scale as the stair grows.
pub live sky_height = max(
  @tower.clouds.sum(cloud => Int(cloud.thickness)),
  (@tower.balconies.map(balcony => balcony.height).max() else 0) + @tower.headroom,
)

fn first_stair(opened: Level) -> Stair {
  var begun = Stair(opened.tower.clouds)
  for cloud in opened.tower.clouds[..opened.head_start] { begun.thread(Step { cloud }) }
  begun
}

fn change(make_change: fn(edit Stair)) {
  var changed = @stair
  make_change(edit changed)
  if changed == @stair { return }
  @history.record(@stair)
  @stair = changed
  after_change()
}

fn after_change() {
  @considered = none
  ascent.reset()
}

pub fn consider(cloud: Cloud?) { @considered = cloud }

pub fn thread(cloud: Cloud) { change(it => it.thread(Step { cloud })) }

pub fn move(cloud: Cloud, position: Int) { change(it => it.move(cloud, position)) }

pub fn take_off(cloud: Cloud) { change(it => it.take_off(cloud)) }

pub fn flip(cloud: Cloud) { change(it => it.flip(cloud)) }

pub fn clear() { change(it => it.keep_lowest(0)) }

pub fn undo() {
  if @history.undo(edit @stair) { after_change() }
}

pub fn redo() {
  if @history.redo(edit @stair) { after_change() }
}
