// How many ways there are up a tower.
import ../rules/solver
import ../rules/stair { Stair }
import ../rules/tower { Tower }

pub const most_counted = 20

// Each of these is a way up, none is there twice, and unless there are too many, none is missing.
spec fn are_the_ways(tower: Tower, found: [Stair]) -> Bool {
  empty = Stair(tower.clouds)
  found.all_distinct(way => way)
    and (every way in found { solver.is_way(tower, way, empty) })
    and (found.size == 21
      or found.size < 21 and every other: Stair {
        if solver.is_way(tower, other, empty) { found.has(other) }
      })
}

// One more than `most_counted` stands for any greater number.
pub fn count(tower: Tower) -> Size {
  claim (result > 0) == solver.can_be_solved(tower)
  claim any found: List<Stair> { found.size == result and are_the_ways(tower, found) }

  found = solver.solutions(tower, Stair(tower.clouds), most_counted + 1)
  found.size
}

pub fn has_any(tower: Tower) -> Bool {
  claim result == solver.can_be_solved(tower)

  not solver.solutions(tower, Stair(tower.clouds), 1).is_empty()
}
