// Every tower has a number. The handmade ones come first, and the weather makes the rest.
import ../rules/solver
import ./handmade { Level }
import ./weather

pub const handmade_count = handmade.levels.size

pub type Number = Int where 1 <= it <= 999_999

const skies: List<Text> = ["Drifting", "Hazy", "Breezy", "Golden", "Misty", "Windswept", "Rosy"]
const dishes: List<Text> = ["Waffles", "Porridge", "Crumpets", "Marmalade", "Muffins", "Brioche"]

pub fn level(number: Number) -> Level {
  claim if number > handmade_count { solver.can_be_solved(result.tower) }

  if number <= handmade_count { return handmade.levels[number - 1] }
  Level {
    title: "{skies[number % skies.size]} {dishes[number % dishes.size]}",
    advice: "The weather made this tower, and there's a way up it. Send its address to a friend, "
      + "and they'll get the same one.",
    tower: weather.tower(number),
  }
}
