// The part of a shared address that holds the tower. People keep these addresses, so this format
// never changes, and another would begin with another version.
//
// It's in hex, with a byte for each number: the version, the gap, the start, and how many clouds
// and balconies there are. Then come the clouds, the balconies, the name and a checksum. It ends
// with a letter that isn't a hex digit, so no code is the beginning of another.
import codec
import crc
import ../rules/solver
import ../rules/tower { Balcony, Direction, Thickness, Tint, Width }
import ./design { Design, Gap, Hung, MeltingTime, Name, Recipe, Recipes, Start }
import ./ways

const version: u8 = 1
const header_size = 5
const cloud_size = 5
const balcony_size = 2
const checksum_size = 4
const end_mark = "z"

// Only a tower that has a way up is given a code.
pub fn share(made: Design) -> Text? {
  claim (result is not none) == solver.can_be_solved(made.tower())
  claim if result is some(code) { code == written(made) }

  if ways.has_any(made.tower()) { written(made) } else { none }
}

// Anyone can write a code by hand, so the way up is looked for again.
pub fn open(code: Str) -> Design? {
  claim if result is some(made) { code == written(made) and solver.can_be_solved(made.tower()) }
  claim if read_code(code) is some(made) and solver.can_be_solved(made.tower()) { result == made }

  made = try read_code(code)
  if ways.has_any(made.tower()) { made } else { none }
}

pub fn written(made: Design) -> Text {
  var bytes = contents(made)
  bytes.put_be32(crc.crc32(0, bytes))
  codec.hex(bytes) + end_mark
}

fn contents(made: Design) -> List<u8> {
  var bytes: List<u8> = [
    version,
    u8(made.gap),
    u8(made.start),
    u8(made.clouds.size),
    u8(made.balconies.size),
  ]
  for recipe in made.clouds {
    bytes.extend([
      u8(Int(recipe.tint)),
      u8(recipe.thickness),
      u8(recipe.width),
      if recipe.is_lopsided { 1 } else { 0 },
      if recipe.lasts_till is some(time) { u8(time) } else { 0 },
    ])
  }

  for balcony in made.balconies {
    bytes.extend([u8(balcony.height), u8(Int(balcony.direction))])
  }

  bytes.extend(made.name)
  bytes
}

// Writing the tower out again checks the version and the checksum, and gives each tower one code.
fn read_code(code: Str) -> Design? {
  bytes = try codec.from_hex(try code.strip_suffix(end_mark))
  if bytes.size < checksum_size { return none }
  made = try read_contents(bytes[..bytes.size - checksum_size])
  if written(made) == code { made } else { none }
}

fn read_contents(bytes: [u8]) -> Design? {
  [_, gap, start, cloud_count, balcony_count, ..] = bytes else return none
  balconies_at = header_size + Int(cloud_count) * cloud_size
  name_at = balconies_at + Int(balcony_count) * balcony_size
  if name_at > bytes.size { return none }

  var clouds = List<Recipe>(), balconies = List<Balcony>()
  for at in 0..Int(cloud_count) {
    clouds.push(try read_cloud(bytes[header_size + at * cloud_size..]))
  }

  for at in 0..Int(balcony_count) {
    balconies.push(try read_balcony(bytes[balconies_at + at * balcony_size..]))
  }

  Design {
    name: try Name.of(try bytes[name_at..].utf8()),
    clouds: try Recipes.of(clouds),
    balconies: try Hung.of(balconies),
    gap: try Gap.of(gap),
    start: try Start.of(start),
  }
}

fn read_cloud(bytes: [u8]) -> Recipe? {
  [tint, thickness, width, lopsided, time, ..] = bytes else return none
  Recipe {
    tint: try Tint.all.get(tint),
    thickness: try Thickness.of(thickness),
    width: try Width.of(width),
    is_lopsided: lopsided == 1,
    lasts_till: if time == 0 { none } else { some(try MeltingTime.of(time)) },
  }
}

fn read_balcony(bytes: [u8]) -> Balcony? {
  [height, direction, ..] = bytes else return none
  if height == 0 { return none }
  Balcony { height, direction: try Direction.all.get(direction) }
}
