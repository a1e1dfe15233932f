// Which tower is being played.
import ./made/code
import ./made/design { Design }
import ./progress { Id }
import ./towers/catalog { Number }
import ./towers/handmade { Level }

pub type Venue = numbered(Number) | shared(Design) | workshop(Design)

pub fn Venue.number(self) -> Number? {
  if self is :numbered(number) { number } else { none }
}

// The draft has none, so nothing that's done with it can be saved as another tower's.
pub fn Venue.id(self) -> Id? {
  match self {
    :numbered(number) => :numbered(number)
    :shared(made) => :shared(code.written(made))
    :workshop(_) => none
  }
}

pub fn Venue.level(self) -> Level {
  match self {
    :numbered(number) => catalog.level(number)
    :shared(made) => Level {
      title: made.name,
      advice: made.advice else "Someone made this tower, and there's a way up it.",
      tower: made.tower(),
    }
    :workshop(made) => Level {
      title: "The workshop",
      advice: "Build a stair, and hang the balconies on it. Once there's a way up, you can share the tower.",
      tower: made.tower(),
    }
  }
}

pub fn Venue.design(self) -> Design {
  match self {
    :numbered(number) => {
      level = catalog.level(number)
      Design.copy_of(level.title, level.tower)
    }
    :shared(made) | :workshop(made) => made
  }
}
