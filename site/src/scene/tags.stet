// Keeps the balconies' tags apart. From some angles, a low one at the back lines up with a high one
// at the front.
import ../rules/tower { Balcony }

pub const width = 94
pub const height = 28
const gap = 2

// The middle of a balcony's tag, in the picture's own units.
pub data Placed { balcony: Balcony, x: Int, y: Int }

spec fn are_apart(one: Placed, other: Placed) -> Bool {
  (one.x - other.x).abs() > width or (one.y - other.y).abs() > height
}

spec fn are_all_apart(tags: [Placed]) -> Bool {
  every later in 0..tags.size {
    every earlier in 0..later { are_apart(tags[earlier], tags[later]) }
  }
}

spec fn has_only_dropped(tag: Placed, from: Placed) -> Bool {
  tag.balcony == from.balcony and tag.x == from.x and tag.y >= from.y
}

// From the top of the picture down, each tag drops just below any that it would have touched.
pub fn spread(wanted: [Placed]) -> List<Placed> {
  claim result.size == wanted.size and are_all_apart(result)
  claim every from in wanted {
    any tag in result { has_only_dropped(tag, from) }
  }

  in_order = wanted.sorted_by(tag => tag.y)
  var placed = List<Placed>()
  for done, tag in in_order {
    invariant placed.size == done and are_all_apart(placed)

    var y = tag.y
    for passed, above in placed {
      invariant y >= tag.y
      invariant every other in placed[..passed] {
        (other.x - tag.x).abs() > width or y - other.y > height
      }

      if (above.x - tag.x).abs() < width + gap { y = max(y, above.y + height + gap) }
    }

    placed.push(Placed { ..tag, y })
  }

  placed
}
