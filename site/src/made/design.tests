import ../towers/catalog
import ./samples { copy_of_tower, ten_clouds }
import ./ways

fn ways_up(design: Design) -> Int { ways.count(design.tower()) }

test "a copy of a numbered tower is the same puzzle" {
  set_time_limit(120s)
  for number in List.filled_by(150, index => index + 1) + [999_999] {
    expect copy_of_tower(number).tower() == catalog.level(number).tower
  }
}

test "a wider gap leaves fewer ways up the first tower" {
  first = copy_of_tower(1)
  expect [ways_up(first), ways_up(Design { ..first, gap: 3 }), ways_up(Design { ..first, gap: 4 })]
    == [18, 12, 8]
  expect ways_up(Design { ..first, balconies: first.balconies[1..] }) == 21
}

test "an earlier start gives more ways up, and doesn't make a cloud melt at the old noon" {
  sixth = copy_of_tower(6)
  expect sixth.start == 52 and sixth.clouds.all(recipe => recipe.lasts_past_eleven is none)
  expect [53, 52, 50, 15].map(start => ways_up(Design { ..sixth, start })) == [0, 1, 8, 8]
}

test "melting times stay as they read on the clock" {
  third = copy_of_tower(3)
  expect third.start == 42
    and third.clouds.filter_map(recipe => recipe.lasts_past_eleven) == [54, 48]
  expect [40, 38, 35].map(start => ways_up(Design { ..third, start })) == [6, 18, 21]

  // Apricot is gone before Pip sets out.
  expect Design { ..third, start: 50 }.tower().clouds[1].lasts_past_start == -2
}

test "ten clouds are counted, whether or not they have a way up" {
  expect ways_up(ten_clouds(Balcony { height: 31, direction: :south }, 40)) == 0
  expect ways_up(ten_clouds(Balcony { height: 31, direction: :south_east }, 40)) == 21
  expect ways_up(ten_clouds(Balcony { height: 31, direction: :south_east }, 41)) == 0
}

test "a name has 1 to 30 characters, however many bytes they take, and isn't all spaces" {
  for name in ["W", " W ", "☕".repeat(30)] { expect Name.of(name) is not none }
  for name in ["", "   ", "\u{a0}\u{3000}", "W".repeat(31)] { expect Name.of(name) is none }
}

test "advice is one line of up to 80 characters, counted as a name's are" {
  for line in ["W", " W ", "é".repeat(80), "🇫🇷".repeat(40)] { expect Advice.of(line) is not none }
  for line in ["", "   ", "é".repeat(81), "e\u{301}".repeat(41), "Go\nup", "Go\r"] {
    expect Advice.of(line) is none
  }
}
