import ./tower { Balcony, Direction, Thickness, Tint, Width }

const rose = Cloud { tint: :rose, thickness: 1, width: 2, lasts_until: 9, is_lopsided: true }
const lime = Cloud { tint: :lime, thickness: 2, width: 1, lasts_until: 9 }
const iris = Cloud { tint: :iris, thickness: 4, width: 1, lasts_until: 9 }

// The only way up is Rose, flipped, and then Lime.
const westward = Tower {
  clouds: [rose, lime, iris],
  balconies: [
    Balcony { height: 1, direction: :west },
    Balcony { height: 3, direction: :north_west },
  ],
  headroom: 2,
  noon: 9,
}

fn hint_for(steps: [Step]) -> Hint? {
  var stair = Stair(westward.clouds)
  for step in steps { stair.thread(step) }
  hint(westward, stair)
}

test "a hint is about the lowest step that's wrong or missing" {
  flipped = Step { cloud: rose, is_flipped: true }
  expect hint_for([]) == Hint.thread(flipped)
  expect hint_for([Step { cloud: rose }, Step { cloud: lime }]) == Hint.flip(rose)
  expect hint_for([Step { cloud: lime }, flipped]) == Hint.take_off(lime)
  expect hint_for([flipped, Step { cloud: iris }, Step { cloud: lime }]) == Hint.take_off(iris)
  expect hint_for([flipped, Step { cloud: lime }]) == Hint.ready
}

test "a tower that can't be solved has no hint" {
  expect hint(Tower { ..westward, noon: 3 }, Stair(westward.clouds)) is none
}

// Tries every order and every flip, and never gives up on a stair early.
fn can_win(tower: Tower, steps: List<Step>) -> Bool {
  if climb.judge(tower, path.along(steps)) is :delivered(_) { return true }
  for cloud in tower.clouds {
    if steps.any(step => step.cloud == cloud) { continue }
    if can_win(tower, steps + [Step { cloud }]) { return true }
    if cloud.is_lopsided and can_win(tower, steps + [Step { cloud, is_flipped: true }]) {
      return true
    }
  }

  false
}

type Small = Int where 1 <= it <= 9
data Shape { thickness: Thickness, width: Width, lasts_until: Small, is_lopsided: Bool }

test "the search finds a stair whenever trying everything does" (
  shapes: (Shape, Shape, Shape, Shape),
  height: Small,
  direction: Direction,
  headroom: Thickness,
) {
  var clouds = List<Cloud>()
  for index, shape in [shapes.0, shapes.1, shapes.2, shapes.3] {
    Shape { thickness, width, lasts_until, is_lopsided } = shape
    clouds.push(Cloud { tint: Tint.all[index], thickness, width, lasts_until, is_lopsided })
  }

  tower = Tower { clouds, balconies: [Balcony { height, direction }], headroom, noon: 9 }
  expect solutions(tower, Stair(clouds), 1).size == if can_win(tower, []) { 1 } else { 0 }
}
