import random { Rng }
import ./tower { Balcony, Direction, Thickness, Tint, Width }

const rose = Cloud { tint: :rose, thickness: 1, width: 2, lasts_past_start: 9, is_lopsided: true }
const lime = Cloud { tint: :lime, thickness: 2, width: 1, lasts_past_start: 9 }
const iris = Cloud { tint: :iris, thickness: 4, width: 1, lasts_past_start: 9 }

// The only way up is Rose, flipped, and then Lime.
const westward = Tower {
  clouds: [rose, lime, iris],
  balconies: [
    Balcony { height: 1, direction: :west },
    Balcony { height: 3, direction: :north_west },
  ],
  headroom: 2,
  noon: 9,
}

fn hint_for(steps: [Step]) -> Hint? {
  var stair = Stair(westward.clouds)
  for step in steps { stair.thread(step) }
  hint(westward, stair)
}

test "a hint is about the lowest step that's wrong or missing" {
  flipped = Step { cloud: rose, is_flipped: true }
  expect hint_for([]) == Hint.thread(flipped)
  expect hint_for([Step { cloud: rose }, Step { cloud: lime }]) == Hint.flip(rose)
  expect hint_for([Step { cloud: lime }, flipped]) == Hint.take_off(lime)
  expect hint_for([flipped, Step { cloud: iris }, Step { cloud: lime }]) == Hint.take_off(iris)
  expect hint_for([flipped, Step { cloud: lime }]) == Hint.ready
}

test "a tower that can't be solved has no hint" {
  expect hint(Tower { ..westward, noon: 3 }, Stair(westward.clouds)) is none
}

// Tries every order and every flip, and never gives up on a stair early.
fn can_win(tower: Tower, steps: List<Step>) -> Bool {
  if climb.judge(tower, path.along(steps)) is :delivered(_) { return true }
  for cloud in tower.clouds {
    if steps.any(step => step.cloud == cloud) { continue }
    if can_win(tower, steps + [Step { cloud }]) { return true }
    if cloud.is_lopsided and can_win(tower, steps + [Step { cloud, is_flipped: true }]) {
      return true
    }
  }

  false
}

type Small = Int where 1 <= it <= 9
data Shape { thickness: Thickness, width: Width, lasts_past_start: Small, is_lopsided: Bool }

test "the search finds a stair whenever trying everything does" (
  shapes: (Shape, Shape, Shape, Shape),
  height: Small,
  direction: Direction,
  headroom: Thickness,
) {
  var clouds = List<Cloud>()
  for index, shape in [shapes.0, shapes.1, shapes.2, shapes.3] {
    Shape { thickness, width, lasts_past_start, is_lopsided } = shape
    clouds.push(Cloud { tint: Tint.all[index], thickness, width, lasts_past_start, is_lopsided })
  }

  tower = Tower { clouds, balconies: [Balcony { height, direction }], headroom, noon: 9 }
  expect solutions(tower, Stair(clouds), 1).size == if can_win(tower, []) { 1 } else { 0 }
}

// Every stair that begins with these steps, whether it works or not.
fn all_stairs(clouds: [Cloud], steps: List<Step>) -> List<List<Step>> {
  var found: List<List<Step>> = [steps]
  for cloud in clouds {
    if steps.any(step => step.cloud == cloud) { continue }
    found.append(all_stairs(clouds, steps + [Step { cloud }]))
    if cloud.is_lopsided {
      found.append(all_stairs(clouds, steps + [Step { cloud, is_flipped: true }]))
    }
  }

  found
}

fn is_delivered(tower: Tower, steps: [Step]) -> Bool {
  climb.judge(tower, path.along(steps)) is :delivered(_)
}

// Balconies at random could hardly ever all be met, so these stand beside one of the stairs. That
// stair may still melt, be late or be cramped.
fn tower_round_a_stair(edit rng: Rng) -> Tower {
  clouds = List.filled_by(5, index => Cloud {
    tint: Tint.all[index],
    thickness: rng.between(1, 3),
    width: rng.between(1, 3),
    lasts_past_start: rng.between(4, 20),
    is_lopsided: index < 2,
  })

  var steps = clouds.map(cloud => Step { cloud, is_flipped: cloud.is_lopsided and rng.chance(0.3) })
  rng.shuffle(edit steps)
  served = rng.sample(path.spans(steps), rng.between(2, 3)).sorted_by(span => span.top)
  balconies = served.map(span => Balcony { height: span.top, direction: Direction.at(span.last) })
  Tower { clouds, balconies, headroom: rng.between(1, 3), noon: rng.between(8, 16) }
}

test "with several balconies, the search finds every stair that has no step to spare" {
  var rng = random.new(1), solvable = 0
  for _ in 0..100 {
    tower = tower_round_a_stair(edit rng)
    wanted = all_stairs(tower.clouds, []).filter(steps => {
      is_delivered(tower, steps) and not is_delivered(tower, steps[..steps.size - 1])
    })

    found = solutions(tower, Stair(tower.clouds), 9999).map(stair => stair.steps)
    expect found.size == wanted.size and wanted.all(steps => found.has(steps))
    if not wanted.is_empty() { solvable += 1 }
  }

  // Both kinds of tower were tried.
  expect 20 <= solvable <= 80
}
