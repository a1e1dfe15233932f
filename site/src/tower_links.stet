// The row of links to the towers, which shows the ones that have been solved, and the workshop's.
import icons { Icon }
import ./game/game
import ./progress
import ./towers/catalog { Number, handmade_count }

live current = game.playing.number()

// The last link stands for all of the endless towers.
live endless = if @current is some(number) and number > handmade_count {
  number
} else {
  first_unsolved_endless()
}

fn is_solved(number: Int) -> Bool {
  Number.of(number) is some(known) and progress.is_solved(:numbered(known))
}

fn first_unsolved_endless() -> Int {
  var number = handmade_count + 1
  while is_solved(number) { number += 1 }
  number
}

pub view TowerLinks() {
  // On a phone the row is wider than the screen.
  task show_current {
    restart on @current

    number = @current else return
    await next_draw()
    Window.scroll_into_view("tower-{number}")
  }

  <nav class="towers" aria-label="Towers">
    for number in 1..=handmade_count { <Link number={number}/> }
    <Link number={@endless}/>
  </nav>
}

view Link(number: Int) {
  <a
    id="tower-{number}"
    href="?tower={number}"
    class.solved={is_solved(number)}
    aria-label="Tower {number}{if is_solved(number) { ", solved" } else { "" }}"
    aria-current={if @current == number { "page" }}
  >
    if number > handmade_count { <Icon name={icons.infinity}/> }
    "{number}"
  </a>
}

pub view WorkshopLink() {
  <a class="make-link" href="?workshop" aria-current={if game.draft is not none { "page" }}>
    <Icon name={icons.hammer}/>
    "Make a tower"
  </a>
}
