// What a puzzle is made of. Every height, turn and time is a whole number.

// A full turn round the pole has this many slices, one for each direction.
pub const slices = 8

// The directions are in the order that a stair passes them, unless a flipped step turns it back.
pub table Direction | label: Str   | letters: Str {
  south             | "south"      | "S"
  south_east        | "south-east" | "SE"
  east              | "east"       | "E"
  north_east        | "north-east" | "NE"
  north             | "north"      | "N"
  north_west        | "north-west" | "NW"
  west              | "west"       | "W"
  south_west        | "south-west" | "SW"
}

// A bearing counts slices from the doorstep, which is in the south, and doesn't wrap round.
pub fn Direction.at(bearing: Int) -> Direction {
  claim Int(result) == bearing.floor_mod(slices)

  Direction.all[bearing.floor_mod(slices)]
}

// No two clouds of a tower have the same tint, so a tint is also a cloud's name.
pub table Tint | label: Str {
  rose         | "Rose"
  apricot      | "Apricot"
  butter       | "Butter"
  lime         | "Lime"
  mint         | "Mint"
  sky          | "Sky"
  iris         | "Iris"
  violet       | "Violet"
  cocoa        | "Cocoa"
  pearl        | "Pearl"
}

pub type Thickness = Int where 1 <= it <= 4
pub type Width = Int where 1 <= it <= 4

// `width` is in slices. `lasts_until` is the last minute at which the cloud can be stood on,
// counted from when the climber sets out.
pub data Cloud {
  key tint: Tint,
  thickness: Thickness,
  width: Width,
  lasts_until: Int,
  is_lopsided: Bool = false,
}

pub data Balcony { height: Int, direction: Direction }

// `headroom` is the climber's height, with her tray. `noon` is in minutes from when she sets out.
pub data Tower { clouds: List<Cloud>, balconies: List<Balcony>, headroom: Int, noon: Int }
