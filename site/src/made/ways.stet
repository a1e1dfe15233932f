// How many ways there are up a tower.
import ../rules/solver
import ../rules/stair { Stair }
import ../rules/tower { Tower }

pub const most_counted = 20

// One more than `most_counted` stands for any greater number.
pub fn count(tower: Tower) -> Size {
  claim (result > 0) == solver.can_be_solved(tower)

  solver.solutions(tower, Stair(tower.clouds), most_counted + 1).size
}

pub fn has_any(tower: Tower) -> Bool {
  claim result == solver.can_be_solved(tower)

  not solver.solutions(tower, Stair(tower.clouds), 1).is_empty()
}
