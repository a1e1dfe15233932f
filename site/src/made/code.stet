// The part of a shared address that holds the tower. People keep these addresses, so this format
// never changes, and another would begin with another version.
//
// It's in hex, with a byte for each number: the version, the gap, the start, and how many clouds
// and balconies there are. Then come the clouds, the balconies, the name and a checksum. It ends
// with a letter that isn't a hex digit, so no code is the beginning of another.
//
// A tower with advice has version 2, where the name has its size in bytes before it and the advice
// after it. One without is still written as version 1, since its saves go by its code.
import codec
import crc
import ../rules/solver
import ../rules/tower { Balcony, Direction, Thickness, Tint, Width }
import ./design { Advice, Design, Gap, Hung, MeltingTime, Name, Recipe, Recipes, Start }
import ./ways

const plain_version: u8 = 1
const advice_version: u8 = 2
const header_size = 5
const cloud_size = 5
const balcony_size = 2
const checksum_size = 4
const end_mark = "z"

// Only a tower that has a way up is given a code.
pub fn share(made: Design) -> Text? {
  claim (result is not none) == solver.can_be_solved(made.tower())
  claim if result is some(code) { code == written(made) }

  if ways.has_any(made.tower()) { written(made) } else { none }
}

// Anyone can write a code by hand, so the way up is looked for again.
pub fn open(code: Str) -> Design? {
  claim if result is some(made) { code == written(made) and solver.can_be_solved(made.tower()) }
  claim every made: Design {
    if written(made) returns text {
      if code == text and solver.can_be_solved(made.tower()) { result == made }
    }
  }

  // A code that's cut short opens nothing, since no other is the beginning of it.
  claim every made: Design {
    if code.size < written(made).size and code.is_prefix_of(written(made)) { result is none }
  }

  made = try read_code(code)
  if ways.has_any(made.tower()) { made } else { none }
}

pub fn written(made: Design) -> Text {
  claim never panics
  claim terminates
  claim result.size > 0 and result[result.size - 1] == 'z'
  claim every at in 0..result.size - 1 { result[at] != 'z' }
  claim codec.from_hex(result[..result.size - 1]) is some(bytes)
    and bytes.size >= checksum_size
    and holds(bytes[..bytes.size - checksum_size], made)

  var bytes = contents(made)
  bytes.put_be32(crc.crc32(0, bytes))
  codec.hex(bytes) + end_mark
}

spec fn holds_cloud(bytes: [u8], at: Int, recipe: Recipe) -> Bool {
  0 <= at <= bytes.size - 5
    and bytes[at] == Int(recipe.tint)
    and bytes[at + 1] == recipe.thickness
    and bytes[at + 2] == recipe.width
    and (bytes[at + 3] == 1) == recipe.is_lopsided
    and bytes[at + 4] == (recipe.lasts_past_eleven else 0)
}

spec fn holds_balcony(bytes: [u8], at: Int, balcony: Balcony) -> Bool {
  0 <= at <= bytes.size - 2
    and bytes[at] == balcony.height
    and bytes[at + 1] == Int(balcony.direction)
}

spec fn holds_header(bytes: [u8], made: Design) -> Bool {
  bytes.size >= 5
    and bytes[0] == (if made.advice is none { 1 } else { 2 })
    and bytes[1] == made.gap
    and bytes[2] == made.start
    and bytes[3] == made.clouds.size
    and bytes[4] == made.balconies.size
}

spec fn holds_words(bytes: [u8], name: Name, advice: Advice?) -> Bool {
  line = advice else return bytes == name.bytes
  bytes.size > name.size
    and bytes[0] == name.size
    and bytes[1..1 + name.size] == name.bytes
    and bytes[1 + name.size..] == line.bytes
}

spec fn holds(bytes: [u8], made: Design) -> Bool {
  balconies_at = 5 + 5 * made.clouds.size
  name_at = balconies_at + 2 * made.balconies.size
  holds_header(bytes, made)
    and (every at, recipe in made.clouds { holds_cloud(bytes, 5 + 5 * at, recipe) })
    and (every at, balcony in made.balconies {
      holds_balcony(bytes, balconies_at + 2 * at, balcony)
    })
    and name_at <= bytes.size
    and holds_words(bytes[name_at..], made.name, made.advice)
}

fn contents(made: Design) -> List<u8> {
  claim holds(result, made) and result.size <= (if made.advice is none { 200 } else { 600 })

  var bytes: List<u8> = [
    if made.advice is none { plain_version } else { advice_version },
    u8(made.gap),
    u8(made.start),
    u8(made.clouds.size),
    u8(made.balconies.size),
  ]
  for done, recipe in made.clouds {
    invariant every at in 0..done { holds_cloud(bytes, 5 + 5 * at, made.clouds[at]) }

    bytes.extend([
      u8(Int(recipe.tint)),
      u8(recipe.thickness),
      u8(recipe.width),
      if recipe.is_lopsided { 1 } else { 0 },
      if recipe.lasts_past_eleven is some(time) { u8(time) } else { 0 },
    ])
  }

  for done, balcony in made.balconies {
    invariant bytes.size == 5 + 5 * made.clouds.size + 2 * done and holds_header(bytes, made)
    invariant every at in 0..done {
      holds_balcony(bytes, 5 + 5 * made.clouds.size + 2 * at, made.balconies[at])
    }

    bytes.extend([u8(balcony.height), u8(Int(balcony.direction))])
  }

  bytes.extend(written_words(made.name, made.advice))
  bytes
}

fn written_words(name: Name, advice: Advice?) -> List<u8> {
  claim holds_words(result, name, advice)

  line = advice else return name.bytes
  concat([[u8(name.size)], name, line])
}

// Writing the tower out again checks the version and the checksum, and gives each tower one code.
fn read_code(code: Str) -> Design? {
  claim never panics
  claim if result is some(made) { code == written(made) }
  claim every made: Design {
    if written(made) returns text {
      if code == text { result == made }
    }
  }

  bytes = try codec.from_hex(try code.strip_suffix(end_mark))
  if bytes.size < checksum_size { return none }
  made = try read_contents(bytes[..bytes.size - checksum_size])
  if written(made) == code { made } else { none }
}

fn read_contents(bytes: [u8]) -> Design? {
  claim every made: Design {
    if holds(bytes, made) { result == made }
  }

  [version, gap, start, cloud_count, balcony_count, ..] = bytes else return none
  balconies_at = header_size + Int(cloud_count) * cloud_size
  name_at = balconies_at + Int(balcony_count) * balcony_size
  if name_at > bytes.size { return none }

  var clouds = List<Recipe>(), balconies = List<Balcony>()
  for at in 0..Int(cloud_count) {
    invariant every made: Design {
      if holds(bytes, made) { clouds == made.clouds[..at] }
    }

    clouds.push(try read_cloud(bytes, header_size + at * cloud_size))
  }

  for at in 0..Int(balcony_count) {
    invariant every made: Design {
      if holds(bytes, made) { balconies == made.balconies[..at] }
    }

    balconies.push(try read_balcony(bytes, balconies_at + at * balcony_size))
  }

  (name, advice) = try read_words(bytes[name_at..], version == advice_version)
  Design {
    name,
    advice,
    clouds: try Recipes.of(clouds),
    balconies: try Hung.of(balconies),
    gap: try Gap.of(gap),
    start: try Start.of(start),
  }
}

fn read_words(bytes: [u8], has_advice: Bool) -> (Name, Advice?)? {
  claim every name: Name {
    every advice: Advice? {
      if holds_words(bytes, name, advice) and has_advice == (advice is not none) {
        result == some((name, advice))
      }
    }
  }

  if not has_advice { return (try Name.of(try bytes.utf8()), none) }
  advice_at = 1 + Int(try bytes.first())
  if advice_at > bytes.size { return none }
  name = try Name.of(try bytes[1..advice_at].utf8())
  (name, some(try Advice.of(try bytes[advice_at..].utf8())))
}

fn read_cloud(bytes: [u8], at: Size) -> Recipe? {
  proved require at <= bytes.size
  claim every recipe: Recipe {
    if holds_cloud(bytes, at, recipe) { result == recipe }
  }

  [tint, thickness, width, lopsided, time, ..] = bytes[at..] else return none
  Recipe {
    tint: try Tint.all.get(tint),
    thickness: try Thickness.of(thickness),
    width: try Width.of(width),
    is_lopsided: lopsided == 1,
    lasts_past_eleven: if time == 0 { none } else { some(try MeltingTime.of(time)) },
  }
}

fn read_balcony(bytes: [u8], at: Size) -> Balcony? {
  proved require at <= bytes.size
  claim every balcony: Balcony {
    if holds_balcony(bytes, at, balcony) { result == balcony }
  }

  [height, direction, ..] = bytes[at..] else return none
  if height == 0 { return none }
  Balcony { height, direction: try Direction.all.get(direction) }
}
