// The row of links to the towers, which shows the ones that have been solved.
import icons { Icon }
import ./game
import ./progress
import ./towers/catalog { handmade_count }

// The last link stands for all of the endless towers.
live endless = if game.number > handmade_count { game.number } else { first_unsolved_endless() }

fn first_unsolved_endless() -> Int {
  var number = handmade_count + 1
  while progress.is_solved(number) { number += 1 }
  number
}

pub view TowerLinks() {
  // On a phone the row is wider than the screen.
  task show_current {
    restart on game.number

    await next_draw()
    Window.scroll_into_view("tower-{game.number}")
  }

  <nav class="towers" aria-label="Towers">
    for number in 1..=handmade_count { <Link number={number}/> }
    <Link number={@endless}/>
  </nav>
}

view Link(number: Int) {
  live is_solved = progress.is_solved(number)

  <a
    id="tower-{number}"
    href="?tower={number}"
    class.solved={@is_solved}
    aria-label="Tower {number}{if @is_solved { ", solved" } else { "" }}"
    aria-current={if number == game.number { "page" }}
  >
    if number > handmade_count { <Icon name={icons.infinity}/> }
    "{number}"
  </a>
}
