// The made towers that several tests use.
import ../rules/tower { Balcony, Thickness, Tint, Width }
import ../towers/catalog { Number }
import ./code
import ./design { Design, Recipe, Start }

pub fn copy_of_tower(number: Number) -> Design {
  level = catalog.level(number)
  Design.copy_of(level.title, level.tower)
}

pub fn ten_clouds(balcony: Balcony, start: Start) -> Design {
  shapes: List<(Thickness, Width)> = [
    (2, 1), (3, 1), (4, 1), (2, 2), (3, 2), (4, 2), (2, 3), (3, 3), (4, 3), (4, 4),
  ]
  Design { name: "Ten", clouds: all_lopsided(shapes), balconies: [balcony], gap: 2, start }
}

// No clouds were found that have more ways for a stair to end, and they have to be tried in full.
pub fn hardest() -> Design {
  shapes: List<(Thickness, Width)> = [
    (4, 1), (4, 1), (4, 1), (1, 1), (1, 1), (2, 1), (1, 2), (1, 2), (2, 2), (1, 3),
  ]
  balconies = [Balcony { height: 40, direction: :south }]
  Design { name: "Hardest", clouds: all_lopsided(shapes), balconies, gap: 4, start: 15 }
}

fn all_lopsided(shapes: [(Thickness, Width)]) -> List<Recipe> {
  List.filled_by(shapes.size, at => Recipe {
    tint: Tint.all[at],
    thickness: shapes[at].0,
    width: shapes[at].1,
    is_lopsided: true,
  })
}

// As tall as a tower can be, with a name that's as wide.
pub fn tallest() -> Design {
  Design {
    name: "W".repeat(30),
    clouds: Tint.all.map(tint => Recipe { tint, thickness: 4, width: 1 }),
    balconies: [
      Balcony { height: 4, direction: :south_east },
      Balcony { height: 8, direction: :east },
      Balcony { height: 36, direction: :south_east },
      Balcony { height: 40, direction: :east },
    ],
    gap: 2,
    start: 40,
  }
}

pub fn address_of(made: Design) -> Text { "/?made={code.written(made)}" }

pub const tea_name = "Tea & <toast> #2, 100% ☕?"

pub fn tea() -> Design { Design { ..copy_of_tower(6), name: tea_name, start: 50 } }

pub const nudge = "Start wide & turn <b>back</b>, 100% ☕ #2?"

pub fn overslept() -> Design { Design { ..copy_of_tower(6), advice: nudge, start: 50 } }
