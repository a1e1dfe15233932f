// The tower that's open, and the stair that the player is building round it.
import extra/undo
import ./rules/path
import ./rules/stair { Stair, Step }
import ./rules/tower { Cloud }
import ./towers/handmade { Level }

pub var level = handmade.levels[0]
pub var stair = first_stair(handmade.levels[0])
pub var history = undo.History<Stair>.new()

pub live tower = @level.tower
pub live spots = path.along(@stair.steps)
pub live spans = path.spans(@spots)

fn first_stair(opened: Level) -> Stair {
  var begun = Stair(opened.tower.clouds)
  for cloud in opened.tower.clouds[..opened.head_start] { begun.thread(Step { cloud }) }
  begun
}

fn change(make_change: fn(edit Stair)) {
  var changed = @stair
  make_change(edit changed)
  if changed == @stair { return }
  @history.record(@stair)
  @stair = changed
}

pub fn thread(cloud: Cloud) { change(it => it.thread(Step { cloud })) }

pub fn move(cloud: Cloud, position: Int) { change(it => it.move(cloud, position)) }

pub fn take_off(cloud: Cloud) { change(it => it.take_off(cloud)) }

pub fn flip(cloud: Cloud) { change(it => it.flip(cloud)) }

pub fn clear() { change(it => it.keep_lowest(0)) }

pub fn undo() { @history.undo(edit @stair) }

pub fn redo() { @history.redo(edit @stair) }
