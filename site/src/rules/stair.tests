const rose = Cloud { tint: :rose, thickness: 1, width: 2, lasts_past_start: 9 }
const lime = Cloud { tint: :lime, thickness: 2, width: 1, lasts_past_start: 9, is_lopsided: true }
const iris = Cloud { tint: :iris, thickness: 3, width: 3, lasts_past_start: 9 }

fn full_stair() -> Stair {
  var stair = Stair([rose, lime, iris])
  for cloud in [rose, lime, iris] { stair.thread(Step { cloud }) }
  stair
}

fn Stair.describe(self) -> Text {
  @steps.map(step => "{step.cloud.tint.name}{if step.is_flipped { "!" } else { "" }}").join(" ")
}

test "a cloud is either on the pole or loose" {
  var stair = full_stair()
  expect stair.describe() == "rose lime iris" and stair.loose().is_empty()
  stair.take_off(lime)
  expect stair.describe() == "rose iris" and stair.loose() == [lime]
  stair.take_off(lime)
  expect stair.describe() == "rose iris"
}

test "a cloud can't be threaded twice, and nor can another tower's" {
  var stair = Stair([rose, lime])
  for cloud in [rose, rose, iris] { stair.thread(Step { cloud }) }
  expect stair.describe() == "rose"
}

test "a move that's out of range goes to the nearer end, and a stranger's cloud isn't moved" {
  var stair = Stair([rose, lime])
  stair.move(rose, 5)
  stair.move(lime, -1)
  stair.move(iris, 0)
  stair.keep_lowest(9)
  expect stair.describe() == "lime rose"
}

test "only a lopsided cloud flips" {
  var stair = full_stair()
  stair.flip(rose)
  stair.flip(lime)
  expect stair.describe() == "rose lime! iris"
  stair.flip(lime)
  expect stair.describe() == "rose lime iris"
}

test "a step keeps its flip when it's moved" {
  var stair = full_stair()
  stair.flip(lime)
  stair.move(lime, 2)
  expect stair.describe() == "rose iris lime!"
  stair.move(iris, 0)
  expect stair.describe() == "iris rose lime!"
  stair.keep_lowest(1)
  stair.move(lime, 7)
  expect stair.describe() == "iris lime"
}
