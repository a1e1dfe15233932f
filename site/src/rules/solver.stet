// Searches for stairs that work, to give hints and to tell how hard a tower is.
import ./climb
import ./path
import ./stair { Stair, Step }
import ./tower { Cloud, Tower }

// `take_off` names the lowest step that has to go, and the ones above it go too.
pub type Hint = ready | thread(Step) | flip(Cloud) | take_off(Cloud)

// Up to `limit` stairs that go on from this one, and end on the step that serves the last balcony.
pub fn solutions(tower: Tower, stair: Stair, limit: Size) -> List<Stair> {
  var found = List<Stair>()
  search(tower, stair, limit, edit found)
  found
}

fn search(tower: Tower, stair: Stair, limit: Size, edit found: List<Stair>) {
  if found.size >= limit { return }
  match climb.judge(tower, path.along(stair.steps)) {
    :delivered(_) => found.push(stair)
    :stopped(_, :too_short(_)) => for step in next_steps(stair) {
      var taller = stair
      taller.thread(step)
      search(tower, taller, limit, edit found)
    }
    // More steps on top can't mend any other fault.
    :stopped(_, _) => return
  }
}

fn next_steps(stair: Stair) -> List<Step> {
  loose = stair.loose()
  flipped = loose.filter(cloud => cloud.is_lopsided).map(cloud => Step { cloud, is_flipped: true })
  loose.map(cloud => Step { cloud }) + flipped
}

// The next move toward a solution that keeps as much of the player's stair as any does. It's none
// only if the tower can't be solved.
pub fn hint(tower: Tower, stair: Stair) -> Hint? {
  for kept in reverse 0..=stair.steps.size {
    var base = stair
    base.keep_lowest(kept)
    solution = solutions(tower, base, 1).pop() else continue
    return first_difference(stair.steps.get(kept), solution.steps.get(kept))
  }

  none
}

fn first_difference(built: read Step?, wanted: read Step?) -> Hint {
  match (built, wanted) {
    (none, none) => :ready
    (none, some(step)) => :thread(step)
    (some(step), some(other)) if step.cloud == other.cloud => :flip(step.cloud)
    (some(step), _) => :take_off(step.cloud)
  }
}

pub fn Hint.follow(self, edit stair: Stair) {
  match self {
    :ready => return
    :thread(step) => stair.thread(step)
    :flip(cloud) => stair.flip(cloud)
    :take_off(cloud) => if stair.position(cloud) is some(below) { stair.keep_lowest(below) }
  }
}
