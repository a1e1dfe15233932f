// The made towers that several tests use.
import ../rules/tower { Balcony, Thickness, Tint, Width }
import ../towers/catalog { Number }
import ./code
import ./design { Design, Recipe, Start }

pub fn copy_of_tower(number: Number) -> Design {
  level = catalog.level(number)
  Design.copy_of(level.title, level.tower)
}

// All ten are lopsided, and none melts.
pub fn ten_clouds(balcony: Balcony, start: Start) -> Design {
  shapes: List<(Thickness, Width)> = [
    (2, 1), (3, 1), (4, 1), (2, 2), (3, 2), (4, 2), (2, 3), (3, 3), (4, 3), (4, 4),
  ]
  clouds = List.filled_by(10, at => Recipe {
    tint: Tint.all[at],
    thickness: shapes[at].0,
    width: shapes[at].1,
    is_lopsided: true,
  })

  Design { name: "Ten", clouds, balconies: [balcony], gap: 2, start }
}

// As tall as a tower can be, with a name that's as wide.
pub fn tallest() -> Design {
  Design {
    name: "W".repeat(30),
    clouds: Tint.all.map(tint => Recipe { tint, thickness: 4, width: 1 }),
    balconies: [
      Balcony { height: 4, direction: :south_east },
      Balcony { height: 8, direction: :east },
      Balcony { height: 36, direction: :south_east },
      Balcony { height: 40, direction: :east },
    ],
    gap: 2,
    start: 40,
  }
}

pub fn address_of(made: Design) -> Text { "/?made={code.written(made)}" }

pub const tea_name = "Tea & <toast> #2, 100% ☕?"

pub fn tea() -> Design { Design { ..copy_of_tower(6), name: tea_name, start: 50 } }
