// Which tower is being played.
import ./made/code
import ./made/design { Design }
import ./progress { Id }
import ./towers/catalog { Number }
import ./towers/handmade { Level }

pub type Venue = numbered(Number) | shared(Design)

pub fn Venue.number(self) -> Number? {
  if self is :numbered(number) { number } else { none }
}

pub fn Venue.id(self) -> Id {
  match self {
    :numbered(number) => :numbered(number)
    :shared(made) => :shared(code.written(made))
  }
}

pub fn Venue.level(self) -> Level {
  match self {
    :numbered(number) => catalog.level(number)
    :shared(made) => Level {
      title: made.name,
      advice: "Someone made this tower, and there's a way up it.",
      tower: made.tower(),
    }
  }
}
