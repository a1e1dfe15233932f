// The changes that a maker can ask for, and what each does to the stair on the pole.
import ../rules/path
import ../rules/stair { Stair, Step }
import ../rules/tower { Balcony, Cloud, Direction, Tint }
import ./design { Advice, Design, Gap, Name, Recipe, Start }

pub type Change =
  | rename(Text)
  | set_advice(Text)
  | set_gap(Gap)
  | set_start(Start)
  | add_cloud
  | set_cloud(Tint, to: Recipe)
  | remove_cloud(Tint)
  | add_balcony(Balcony)
  | move_balcony(Balcony, to: Balcony)
  | remove_balcony(Balcony)

pub type Refusal =
  | bad_name
  | bad_advice
  | too_many_clouds
  | last_cloud
  | tint_taken(Tint)
  | too_many_balconies
  | last_balcony
  | too_high
  | level_with(Balcony)

pub fn apply(change: Change, made: Design) -> Design fails Refusal {
  claim never panics
  claim if succeeds and change is :set_start(start) { result == Design { ..made, start } }
  claim if change is :set_advice(text) {
    is_one_line = not text.has('\n') and not text.has('\r')
    succeeds == (text.is_blank() or text.char_count() <= 80 and is_one_line)
  }

  claim if succeeds and change is :set_advice(text) {
    result == Design { ..made, advice: result.advice }
      and (if result.advice is some(kept) { kept == text } else { text.is_blank() })
  }

  claim if succeeds and change is not :set_advice(_) { result.advice == made.advice }

  match change {
    :rename(text) => Design { ..made, name: Name.of(text) else fail Refusal.bad_name }
    :set_advice(text) if text.is_blank() => Design { ..made, advice: none }
    :set_advice(text) => Design { ..made, advice: Advice.of(text) else fail Refusal.bad_advice }
    :set_gap(gap) => Design { ..made, gap }
    :set_start(start) => Design { ..made, start }
    :add_cloud => with_new_cloud(made)
    :set_cloud(tint, to) => with_changed_cloud(made, tint, to)
    :remove_cloud(tint) => {
      clouds = made.clouds.filter(recipe => recipe.tint != tint)
      if clouds.is_empty() { fail Refusal.last_cloud }
      Design { ..made, clouds }
    }
    :add_balcony(balcony) => with_balcony(made, made.balconies, balcony)
    :move_balcony(from, to) => with_balcony(made, made.balconies.filter(it => it != from), to)
    :remove_balcony(balcony) => {
      balconies = made.balconies.filter(it => it != balcony)
      if balconies.is_empty() { fail Refusal.last_balcony }
      Design { ..made, balconies }
    }
  }
}

pub fn free_tints(made: Design) -> List<Tint> {
  Tint.all.filter(tint => made.clouds.all(recipe => recipe.tint != tint))
}

fn with_new_cloud(made: Design) -> Design {
  if made.clouds.size == design.most_clouds { fail Refusal.too_many_clouds }
  tint = free_tints(made).first() else fail Refusal.too_many_clouds
  Design { ..made, clouds: made.clouds + [Recipe { tint, thickness: 2, width: 2 }] }
}

fn with_changed_cloud(made: Design, tint: Tint, to: Recipe) -> Design {
  if to.tint != tint and made.clouds.any(recipe => recipe.tint == to.tint) {
    fail Refusal.tint_taken(to.tint)
  }

  Design {
    ..made,
    clouds: made.clouds.map(recipe => if recipe.tint == tint { to } else { recipe }),
  }
}

fn with_balcony(made: Design, others: [Balcony], added: Balcony) -> Design {
  if others.size >= design.most_balconies { fail Refusal.too_many_balconies }
  if added.height > design.highest_balcony { fail Refusal.too_high }
  if others.first_where(it => it.height == added.height) is some(level) {
    fail Refusal.level_with(level)
  }

  below = others.find_where(it => it.height > added.height) else others.size
  Design { ..made, balconies: others[..below] + [added] + others[below..] }
}

// A new balcony goes where the highest step that hasn't got one ends, or else above the others.
pub fn place_for_balcony(made: Design, steps: [Step]) -> Balcony {
  for span in path.spans(steps).reversed() {
    if is_free(made, span.top) {
      return Balcony { height: span.top, direction: Direction.at(span.last) }
    }
  }

  var height = made.balconies[made.balconies.size - 1].height
  while not is_free(made, height) { height = height % design.highest_balcony + 1 }
  Balcony { height, direction: :south_east }
}

fn is_free(made: Design, height: Int) -> Bool { made.balconies.all(it => it.height != height) }

// What a step has become, unless its cloud has been removed.
fn step_after(change: Change, step: Step, clouds: [Cloud]) -> Step? {
  claim match result {
    some(after) => clouds.has(after.cloud)
      and after.cloud.tint == tint_after(change, step.cloud.tint)
      and after.is_flipped == (step.is_flipped and after.cloud.is_lopsided)
    none => every cloud in clouds { cloud.tint != tint_after(change, step.cloud.tint) }
  }

  cloud = try clouds.first_where(it => it.tint == tint_after(change, step.cloud.tint))
  Step { cloud, is_flipped: step.is_flipped and cloud.is_lopsided }
}

fn tint_after(change: Change, tint: Tint) -> Tint {
  if change is :set_cloud(changed, to) and changed == tint { to.tint } else { tint }
}

// The same stair, built from the clouds as they are after a change.
pub fn carry_over(change: Change, built: Stair, clouds: [Cloud]) -> Stair {
  spec are_told_apart = built.steps.all_distinct(step => tint_after(change, step.cloud.tint))
  claim result.clouds == clouds
  claim if are_told_apart {
    result.steps == built.steps.filter_map(step => step_after(change, step, clouds))
  }

  var carried = Stair(clouds)
  for step in built.steps {
    if step_after(change, step, clouds) is some(after) { carried.thread(after) }
  }

  carried
}

// No change that's allowed could get two of the draft's steps mixed up.
pub proof fn keeps_steps_apart(change: Change, made: Design, built: Stair) {
  require built.clouds == made.tower().clouds, apply(change, made) succeeds
  claim built.steps.all_distinct(step => tint_after(change, step.cloud.tint))
}

// The count, the verdicts and the hints are worked out from the tower and the stair alone.
pub proof fn advice_changes_no_puzzle(text: Text, made: Design, built: Stair) {
  require built.clouds == made.tower().clouds, apply(:set_advice(text), made) succeeds

  spec advised = apply(:set_advice(text), made).tower()
  claim advised == made.tower()
  claim carry_over(:set_advice(text), built, advised.clouds).steps == built.steps
}
