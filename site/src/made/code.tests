import ./samples { copy_of_tower, overslept, tea }

// These three were worked out apart from this program. If one fails, so has every address that
// has been shared, so mend the code. They're never rewritten to fit a change.
test "a code gives the tower that it always has" {
  code = "0102320602000203000001030100000202040000040201000005010101000702020100060409015465612026"
    + "203c746f6173743e2023322c203130302520e298953fb77e01c5z"
  expect share(tea()) == code and open(code) == tea()
}

test "so does one with every tint, and each limit at both ends" {
  times: List<MeltingTime?> = [none, 15, 59]
  clouds = List.filled_by(10, at => Recipe {
    tint: Tint.all[9 - at],
    thickness: at % 4 + 1,
    width: at / 2 % 4 + 1,
    is_lopsided: at % 2 == 1,
    lasts_past_eleven: times[at % 3],
  })

  balconies = [
    Balcony { height: 1, direction: :south },
    Balcony { height: 2, direction: :north_east },
    Balcony { height: 39, direction: :west },
    Balcony { height: 40, direction: :south_west },
  ]
  made = Design { name: " é ", clouds, balconies, gap: 4, start: 15 }
  code = "01040f0a040901010000080201010f070302003b0604020100050103000f040203013b030304000002040401"
    + "0f010101003b0002010100010002032706280720c3a92017413010z"
  expect written(made) == code and read_code(code) == made
}

test "so does one with advice" {
  code = "020232060200020300000103010000020204000004020100000501010100070202010006040901094f766572"
    + "736c657074537461727420776964652026207475726e203c623e6261636b3c2f623e2c203130302520e298952023323f658e89c9z"
  expect share(overslept()) == code and open(code) == overslept()
}

test "a code's numbers stand for the tints and the directions that they always have" {
  expect Tint.all.map(tint => tint.name).join(" ")
    == "rose apricot butter lime mint sky iris violet cocoa pearl"
  expect Direction.all.map(direction => direction.letters).join(" ") == "S SE E NE N NW W SW"
}

test "any name reads back, with any gap and start" (name: Text, gap: Gap, start: Start) {
  made = Design { ..tea(), name: Name.of(name) else "☕".repeat(30), gap, start }
  expect read_code(written(made)) == made
}

test "any advice reads back, with any name" (name: Text, advice: Text) {
  made = Design {
    ..tea(),
    name: Name.of(name) else "🥐".repeat(30),
    advice: Advice.of(advice) else "🥐".repeat(80),
  }

  expect read_code(written(made)) == made
}

test "a tower with no way up is neither shared nor opened" {
  late = Design { ..copy_of_tower(6), start: 53 }
  expect read_code(written(late)) == late
  expect share(late) is none and open(written(late)) is none
}

test "a code that's cut short, added to or wrong in any one place is refused" {
  code = written(each(tea(), overslept()))
  for at in 0..code.size {
    expect open(code[..at]) is none and open(code[at + 1..]) is none
    expect at == code.size - 1 or open(code[..at] + "z") is none
    for digit in "0123456789abcdefzA".chars {
      changed = "{code[..at]}{digit}{code[at + 1..]}"
      expect changed == code or open(changed) is none
    }
  }

  expect open(code + "z") is none and open(code + code) is none
}

fn sealed(take bytes: List<u8>) -> Text {
  bytes.put_be32(crc.crc32(0, bytes))
  codec.hex(bytes) + "z"
}

test "a code with a good checksum is refused if it's outside the limits" {
  good: List<u8> = [1, 2, 40, 2, 2, 0, 1, 1, 0, 0, 1, 1, 1, 0, 0, 1, 1, 2, 2, 'A']
  expect open(sealed(good)) is not none

  // Each is a position, and a byte that can't go there.
  for (at, byte) in [
    (0, 2), (1, 1), (1, 5), (2, 14), (2, 59), (3, 255), (4, 255), (5, 10), (5, 1), (6, 0), (6, 5),
    (7, 0), (7, 5), (8, 2), (9, 14), (9, 60), (15, 0), (15, 2), (15, 3), (16, 8), (17, 41),
    (19, 32), (19, 255),
  ] {
    var bytes = copy good
    bytes[at] = u8(byte)
    expect read_code(sealed(bytes)) is none
  }

  five_balconies: List<u8> = [1, 2, 40, 1, 5, 0, 1, 1, 0, 0, 1, 1, 2, 1, 3, 1, 4, 1, 5, 1, 'A']
  no_cloud: List<u8> = [1, 2, 40, 0, 1, 1, 1, 'A']
  no_balcony: List<u8> = [1, 2, 40, 1, 0, 0, 1, 1, 0, 0, 'A']
  no_name: List<u8> = good[..19]
  long_name = good + List.filled(30, u8('A'))
  for bytes in [five_balconies, no_cloud, no_balcony, long_name, no_name] {
    expect read_code(sealed(bytes)) is none
  }
}

test "so is one whose advice is outside the limits, or whose name has the wrong size" {
  puzzle: List<u8> = [2, 2, 40, 1, 1, 0, 1, 1, 0, 0, 1, 1]
  good = concat([puzzle, [1], "AGo"])
  expect open(sealed(good))?.advice == "Go"
  expect read_code(sealed(puzzle)) is none and read_code(sealed(good + [255])) is none
  for advice in ["", "   ", "é".repeat(81), "Go\nup", "Go\rup"] {
    expect read_code(sealed(concat([puzzle, [1], "A", advice]))) is none
  }

  for (at, byte) in [(0, 0), (0, 3), (12, 0), (12, 3), (12, 4), (12, 255)] {
    var bytes = copy good
    bytes[at] = u8(byte)
    expect read_code(sealed(bytes)) is none
  }
}

test "any bytes at all are read or refused, without a panic" (bytes: List<u8>) {
  code = sealed(bytes)
  expect (read_code(code).map(written) else code) == code
}
