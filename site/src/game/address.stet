// The address always names the open tower, so that it can be shared and Back works.
import router
import ../made/code
import ../notice
import ../progress
import ../towers/catalog { Number }
import ../venue { Venue }
import ../words
import ./game
import ./saves

type Request = tower(Venue) | workshop | bad_code | nothing

live request = read_request()

pub fn first_venue() -> Venue {
  match @request {
    :tower(wanted) => wanted
    :workshop => saves.kept_draft()
    :bad_code | :nothing => saves.last_played()
  }
}

task follow_address {
  restart on @request

  match @request {
    :tower(wanted) => {
      if wanted != game.playing { game.open_as_saved(wanted) }
      saves.mark_played()
    }
    :workshop => {
      // The tower that's being left is the one to copy, whatever another tab has opened since.
      saves.mark_played()
      game.open_as_saved(saves.kept_draft())
      if progress.draft() is none { saves.save() }
    }
    :bad_code => {
      game.open_as_saved(saves.last_played())
      notice.tell(:move(:refused(words.bad_address)))
      write_address()
    }
    :nothing => write_address()
  }
}

fn read_request() -> Request {
  if router.query("made") is some(text) {
    made = code.open(text) else return :bad_code
    return :tower(:shared(made))
  }

  if router.query("workshop") is not none { return :workshop }
  number = router.query("tower")?.to_int() else return :nothing
  :tower(:numbered(Number.of(number) else return :nothing))
}

fn write_address() {
  match game.id {
    some(:numbered(number)) => router.replace("?tower={number}")
    some(:shared(text)) => router.replace("?made={text}")
    none => router.replace("?workshop")
  }
}
