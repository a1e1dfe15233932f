// What a puzzle is made of. Every height, turn and time is a whole number.

// A full turn round the pole has this many slices, one for each direction.
pub const slices = 8

// The directions are in the order that a stair passes them, unless a flipped step turns it back.
pub table Direction | label: Str   | letters: Str {
  south             | "south"      | "S"
  south_east        | "south-east" | "SE"
  east              | "east"       | "E"
  north_east        | "north-east" | "NE"
  north             | "north"      | "N"
  north_west        | "north-west" | "NW"
  west              | "west"       | "W"
  south_west        | "south-west" | "SW"
}

// A bearing counts slices from the doorstep, which is in the south, and doesn't wrap round.
pub fn Direction.at(bearing: Int) -> Direction {
  claim Int(result) == bearing.floor_mod(slices)

  Direction.all[bearing.floor_mod(slices)]
}

// No two clouds of a tower have the same tint, so a tint is also a cloud's name.
pub table Tint | label: Str {
  rose         | "Rose"
  apricot      | "Apricot"
  butter       | "Butter"
  lime         | "Lime"
  mint         | "Mint"
  sky          | "Sky"
  iris         | "Iris"
  violet       | "Violet"
  cocoa        | "Cocoa"
  pearl        | "Pearl"
}

pub const thickest = 4
pub const widest = 4

pub type Thickness = Int where 1 <= it <= thickest
pub type Width = Int where 1 <= it <= widest

// `width` is in slices. `lasts_past_start` is the last minute at which the cloud can be stood on,
// counted from when the climber sets out. It's negative if the cloud is gone by then.
pub data Cloud {
  key tint: Tint,
  thickness: Thickness,
  width: Width,
  lasts_past_start: Int,
  is_lopsided: Bool = false,
}

// A balcony is always above the doorstep, so a climb can't miss one before it has begun.
pub data Balcony { height: Int where it >= 1, direction: Direction }

// The page tells balconies apart by their heights, and lists them and names their guests in order.
pub type Balconies = List<Balcony> where go_up(it)

// The page and the saved stairs tell clouds apart by their tints.
pub type Clouds = List<Cloud> where have_own_tints(it, cloud => cloud.tint)

// `headroom` is the climber's height, with her tray. `noon` is in minutes from when she sets out.
pub data Tower { clouds: Clouds, balconies: Balconies, headroom: Int, noon: Int }

pub fn go_up(balconies: [Balcony]) -> Bool {
  claim result == every upper in 0..balconies.size {
    every lower in 0..upper { balconies[lower].height < balconies[upper].height }
  }

  for upper, balcony in balconies {
    if balconies[..upper].any(lower => lower.height >= balcony.height) { return false }
  }

  true
}

pub fn have_own_tints<T>(clouds: [T], tint_of: pure fn(T) -> Tint) -> Bool {
  claim result == every later in 0..clouds.size {
    every earlier in 0..later { tint_of(clouds[earlier]) != tint_of(clouds[later]) }
  }

  for later, cloud in clouds {
    if clouds[..later].any(earlier => tint_of(earlier) == tint_of(cloud)) { return false }
  }

  true
}
