// What the page adds to a tower while it's the maker's draft.
import icons { Icon }
import ./game
import ./made/ways
import ./words

pub view WorkshopLink() {
  <a class="make-link" href="?workshop" aria-current={if game.draft is not none { "page" }}>
    <Icon name={icons.hammer}/>
    "Make a tower"
  </a>
}

pub view CopyButton() {
  <button on.click={game.copy_last_played()}>"Copy the tower last played"</button>
}

// The count is worked out from the tower as it's drawn, so it can't be out of date.
pub view WaysUp() {
  live count = ways.count(game.tower)

  <div class="ways" class.blocked={@count == 0}>
    <p role="status">{words.ways_up(@count)}</p>
  </div>
}
