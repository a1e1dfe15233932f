// The player's changes, each of which Undo can take back.
import extra/undo
import ../rules/stair { Stair, Step }
import ../rules/tower { Cloud }
import ./game { Setup }

pub var history = undo.History<Setup>.new()

// A change that changes nothing isn't a move, and leaves nothing to undo.
pub fn set_with_undo(take changed: Setup) {
  if changed == game.setup { return }
  @history.record(game.setup)
  game.set_and_save(changed)
}

pub fn undo() {
  var earlier = game.setup
  if @history.undo(edit earlier) { game.set_and_save(earlier) }
}

pub fn redo() {
  var later = game.setup
  if @history.redo(edit later) { game.set_and_save(later) }
}

pub fn clear_undo() { @history.clear() }

pub fn edit_stair(make_change: fn(edit Stair)) {
  var changed = game.setup
  make_change(edit changed.stair)
  set_with_undo(changed)
}

pub fn thread(cloud: Cloud) { edit_stair(it => it.thread(Step { cloud })) }

pub fn take_off(cloud: Cloud) { edit_stair(it => it.take_off(cloud)) }

pub fn flip(cloud: Cloud) { edit_stair(it => it.flip(cloud)) }

pub fn clear_pole() { edit_stair(it => it.keep_lowest(0)) }
