import ../rules/shorthand { at }
import ./samples { copy_of_tower, overslept, tallest }

test "a change that's outside the limits is refused, with its reason" {
  (first, full) = (copy_of_tower(1), tallest())
  least = Design { ..first, clouds: first.clouds[..1], balconies: [at(4, :west)] }
  expect apply(:rename(""), first) fails :bad_name
  expect apply(:rename("W".repeat(31)), first) fails :bad_name
  expect apply(:set_advice("W".repeat(81)), first) fails :bad_advice
  expect apply(:add_cloud, full) fails :too_many_clouds
  expect apply(:remove_cloud(:rose), least) fails :last_cloud
  expect apply(:set_cloud(:rose, first.clouds[3]), first) fails :tint_taken(:sky)
  expect apply(:add_balcony(at(1, :south)), full) fails :too_many_balconies
  expect apply(:remove_balcony(at(4, :west)), least) fails :last_balcony
  expect apply(:add_balcony(at(41, :south)), first) fails :too_high
  expect apply(:move_balcony(at(7, :south_east), at(4, :south_east)), first) fails :level_with(
    Balcony { height: 4, direction: :west }
  )
}

test "advice is kept as it's typed, unless it's all spaces, however many" {
  expect apply(:set_advice("  two  spaces "), overslept()).advice == "  two  spaces "
  for blank in ["", "   ", "\u{a0}\u{3000}", " ".repeat(81)] {
    expect apply(:set_advice(blank), overslept()) == Design { ..overslept(), advice: none }
  }
}

test "balconies stay in order of height, and a full tower's can still be moved" {
  expect apply(:add_balcony(at(5, :north)), copy_of_tower(1)).balconies
    == [at(4, :west), at(5, :north), at(7, :south_east)]
  expect apply(:move_balcony(at(4, :south_east), at(39, :north)), tallest()).balconies
    == [at(8, :east), at(36, :south_east), at(39, :north), at(40, :east)]
  expect apply(:move_balcony(at(4, :west), at(4, :east)), copy_of_tower(1)).balconies
    == [at(4, :east), at(7, :south_east)]
}

test "a new cloud takes the first tint that's free, and goes at the end" {
  expect apply(:add_cloud, copy_of_tower(1)).clouds.map(recipe => recipe.tint.name).join(" ")
    == "rose apricot butter sky violet lime"
}

// Rose flipped, Sky and Butter, on a copy of the fourth tower.
fn built() -> Stair {
  clouds = copy_of_tower(4).tower().clouds
  var begun = Stair(clouds)
  for index in [0, 3, 2] {
    begun.thread(Step { cloud: clouds[index], is_flipped: index == 0 })
  }

  begun
}

fn stair_after(change: Change) -> Text {
  steps = carry_over(change, built(), apply(change, copy_of_tower(4)).tower().clouds).steps
  steps
    .map(step => {
      "{step.cloud.tint.name}{if step.is_flipped { "!" } else { "" }} {step.cloud.thickness}"
    })
    .join(", ")
}

test "a changed cloud keeps its place, a removed one comes off, and an even one loses its flip" {
  rose = copy_of_tower(4).clouds[0]
  expect stair_after(:set_start(20)) == "rose! 3, sky 2, butter 3"
  expect stair_after(:add_cloud) == "rose! 3, sky 2, butter 3"
  expect stair_after(:set_cloud(:rose, Recipe { ..rose, thickness: 1 }))
    == "rose! 1, sky 2, butter 3"
  expect stair_after(:set_cloud(:rose, Recipe { ..rose, tint: :mint }))
    == "mint! 3, sky 2, butter 3"
  expect stair_after(:set_cloud(:rose, Recipe { ..rose, is_lopsided: false }))
    == "rose 3, sky 2, butter 3"
  expect stair_after(:remove_cloud(:sky)) == "rose! 3, butter 3"
  expect stair_after(:remove_cloud(:violet)) == "rose! 3, sky 2, butter 3"
}

test "a new balcony hangs on the highest step that hasn't got one" {
  fourth = copy_of_tower(4)
  expect place_for_balcony(fourth, built().steps) == at(8, :north)
  expect place_for_balcony(apply(:add_balcony(at(8, :east)), fourth), built().steps) == at(5, :west)
  expect place_for_balcony(fourth, []) == at(11, :south_east)
  expect place_for_balcony(apply(:add_balcony(at(40, :east)), fourth), []) == at(1, :south_east)
}
