// What the browser remembers between visits.
import json { Json }
import storage
import ./made/design { Design }
import ./rules/stair { Stair, Step }
import ./rules/tower { Cloud, Tint }
import ./towers/catalog { Number }

// A shared tower goes by the code in its address.
pub type Id = numbered(Number) | shared(Text)

data Pick { tint: Tint, is_flipped: Bool }

// `last_shared` is none unless a shared tower was opened after the one that `last_opened` names.
data Progress {
  last_opened: Number = 1,
  stairs: Map<Int, List<Pick>> = Map(),
  solved: Set<Int> = Set(),
  last_shared: Text? = none,
  shared_stairs: Map<Text, List<Pick>> = Map(),
  shared_solved: Set<Text> = Set(),
}

Progress is Json

fn Progress.picks(self, id: Id) -> List<Pick>? {
  match id {
    :numbered(number) => @stairs.get(number)
    :shared(code) => @shared_stairs.get(code)
  }
}

fn Progress.has_solved(self, id: Id) -> Bool {
  match id {
    :numbered(number) => @solved.has(number)
    :shared(code) => @shared_solved.has(code)
  }
}

// Nothing that's done with one tower changes another's stair or solved mark.
fn Progress.set_picks(edit self, id: Id, picks: List<Pick>) {
  claim every other: Id {
    @picks(other) == (if other == id { some(picks) } else { (old self).picks(other) })
      and @has_solved(other) == (old self).has_solved(other)
  }

  match id {
    :numbered(number) => @stairs[number] = picks
    :shared(code) => @shared_stairs[code] = picks
  }
}

fn Progress.solve(edit self, id: Id) {
  claim every other: Id {
    @picks(other) == (old self).picks(other)
      and @has_solved(other) == (other == id or (old self).has_solved(other))
  }

  match id {
    :numbered(number) => _ = @solved.add(number)
    :shared(code) => _ = @shared_solved.add(code)
  }
}

fn Progress.open(edit self, id: Id) {
  claim every other: Id {
    @picks(other) == (old self).picks(other) and @has_solved(other) == (old self).has_solved(other)
  }

  match id {
    :numbered(number) => (@last_opened, @last_shared) = (number, none)
    :shared(code) => @last_shared = code
  }
}

live saved = storage.slot("spiral-stair", Progress {})

pub fn last_number() -> Number { @saved.value.last_opened }

pub fn last_shared() -> Text? { @saved.value.last_shared }

pub fn is_solved(id: Id) -> Bool { @saved.value.has_solved(id) }

pub fn stair(id: Id, clouds: [Cloud]) -> Stair? { restore(try @saved.value.picks(id), clouds) }

pub fn save_stair(id: Id, steps: [Step]) {
  picks = picks_of(steps)
  @saved.change(it => it.set_picks(id, picks))
}

pub fn mark_opened(id: Id) { @saved.change(it => it.open(id)) }

pub fn mark_solved(id: Id) { @saved.change(it => it.solve(id)) }

data Draft { design: Design, picks: List<Pick> }

Draft is Json

// The draft is saved apart, so that if either it or the progress is damaged, the other is kept.
live saved_draft = storage.slot<Draft?>("spiral-stair-draft", none)

pub fn draft() -> (Design, Stair)? {
  Draft { design: made, picks } = try @saved_draft.value
  (made, restore(picks, made.tower().clouds))
}

pub fn save_draft(made: Design, steps: [Step]) {
  @saved_draft.set(Draft { design: made, picks: picks_of(steps) })
}

fn picks_of(steps: [Step]) -> List<Pick> {
  steps.map(step => Pick { tint: step.cloud.tint, is_flipped: step.is_flipped })
}

// The stair is threaded afresh, so a step that the rules don't allow is left out.
fn restore(picks: [Pick], clouds: [Cloud]) -> Stair {
  var restored = Stair(clouds)
  for pick in picks {
    cloud = clouds.first_where(it => it.tint == pick.tint) else continue
    restored.thread(Step { cloud, is_flipped: pick.is_flipped })
  }

  restored
}
