// What the browser remembers between visits.
import json { Json }
import storage
import ./rules/stair { Stair, Step }
import ./rules/tower { Cloud, Tint }
import ./towers/catalog { Number }

data Pick { tint: Tint, is_flipped: Bool }

data Progress {
  last_opened: Number = 1,
  stairs: Map<Int, List<Pick>> = Map(),
  solved: Set<Int> = Set(),
}

Progress is Json

live saved = storage.slot("spiral-stair", Progress {})

pub fn last_opened() -> Number { @saved.value.last_opened }

pub fn is_solved(number: Int) -> Bool { @saved.value.solved.has(number) }

// The stair is threaded afresh, so a step that the rules don't allow is left out.
pub fn stair(number: Number, clouds: [Cloud]) -> Stair? {
  var restored = Stair(clouds)
  for pick in try @saved.value.stairs.get(number) {
    cloud = clouds.first_where(it => it.tint == pick.tint) else continue
    restored.thread(Step { cloud, is_flipped: pick.is_flipped })
  }

  restored
}

pub fn save_stair(number: Number, steps: [Step]) {
  picks = steps.map(step => Pick { tint: step.cloud.tint, is_flipped: step.is_flipped })
  @saved.change(it => it.stairs[number] = picks)
}

pub fn mark_opened(number: Number) { @saved.change(it => it.last_opened = number) }

pub fn mark_solved(number: Number) { _ = @saved.change(it => it.solved.add(number)) }
