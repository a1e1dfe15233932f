// Keeps what's open the same as what's saved, whichever tab changes it.
import ../made/code
import ../notice
import ../progress
import ../venue { Venue }
import ./game { Setup }

live saved_setup = read_setup()

// Each change saves the whole stair, so a tab that had fallen behind would wipe out newer work.
tested claim if @saved_setup is some(saved) { saved == game.setup }

// Opening the tower again clears Undo, which would otherwise take back the other tab's work.
task follow_other_tabs {
  restart on @saved_setup

  if @saved_setup is some(saved) and saved != game.setup {
    notice.tell(:from_outside)
    game.open_as_saved(saved.venue)
  }
}

// What's saved for the open tower, or for the draft.
pub fn read_setup() -> Setup? {
  if game.id is some(known) {
    return Setup { venue: game.playing, stair: try progress.stair(known, game.tower.clouds) }
  }

  (made, built) = try progress.draft()
  Setup { venue: :workshop(made), stair: built }
}

pub fn save() {
  if game.id is some(known) { progress.save_stair(known, game.stair.steps) }
  if game.draft is some(made) { progress.save_draft(made, game.stair.steps) }
}

pub fn mark_played() {
  if game.id is some(known) { progress.mark_opened(known) }
}

pub fn last_played() -> Venue {
  if progress.last_shared() is some(text) and code.open(text) is some(made) { return :shared(made) }
  :numbered(progress.last_number())
}

pub fn kept_draft() -> Venue {
  :workshop(if progress.draft() is some((made, _)) { made } else { last_played().design() })
}
