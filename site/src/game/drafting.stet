// The maker's changes to the draft's puzzle.
import ../made/changes { Change }
import ../notice
import ../rules/stair { Stair }
import ../words
import ./edits
import ./game { Setup }
import ./saves

// Returns false if the change is refused.
pub fn redesign(asked: Change) -> ignorable Bool {
  before = game.draft else panic("only the draft can be changed")
  made = changes.apply(asked, before) catch reason {
    notice.tell(:move(:refused(words.refusal(reason, game.tower))))
    return false
  }

  carried = changes.carry_over(asked, game.stair, made.tower().clouds)
  edits.set_with_undo(Setup { venue: :workshop(made), stair: carried })
  true
}

pub fn copy_last_played() {
  made = saves.last_played().design()
  edits.set_with_undo(Setup { venue: :workshop(made), stair: Stair(made.tower().clouds) })
}
