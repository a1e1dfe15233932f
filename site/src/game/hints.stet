// Asks the solver for a hint, and follows one.
import ../ascent
import ../notice
import ../rules/solver { Hint }
import ./edits
import ./game
import ./preview

pub fn ask() {
  if preview.is_mid_move { return }
  ascent.reset()
  found = solver.hint(game.tower, game.stair)
  if found is none and game.draft is none { panic("the tower can't be solved") }
  notice.tell(:move(:hint(if found is some(given) { :given(given) } else { :no_way_up })))
}

pub fn follow(given: Hint) { edits.edit_stair(it => given.follow(edit it)) }
