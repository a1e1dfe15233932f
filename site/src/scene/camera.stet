// Turns places round the pole into points of the picture, whose origin is the pole's foot.
import math { tau }
import ../rules/tower { slices }

// One unit of height, in the picture's own units.
pub const rise = 32.0

// The camera looks down a little, so a circle is drawn as an ellipse that's this much flatter.
pub const tilt = 0.3

pub data Point { x: F64, y: F64 }

// `facing` is the bearing that's nearest to the viewer.
pub data Camera { facing: F64 }

fn Camera.angle(self, bearing: F64) -> F64 { (bearing - @facing) * tau / F64(slices) }

// From -1 straight behind the pole to 1 straight in front of it.
pub fn Camera.nearness(self, bearing: F64) -> F64 { @angle(bearing).cos() }

pub fn Camera.point(self, bearing: F64, radius: F64, height: F64) -> Point {
  Point { x: radius * @angle(bearing).sin(), y: radius * @nearness(bearing) * tilt - height * rise }
}

// The shorter way round from where the camera faces to this bearing, in slices.
pub fn Camera.turn_toward(self, bearing: F64) -> F64 {
  half = F64(slices) / 2.0
  (bearing - @facing + half).floor_mod(F64(slices)) - half
}

pub fn Point.pair(self) -> Text { "{@x.to_fixed(1)} {@y.to_fixed(1)}" }

// The outline of a flat piece of a ring, which is less than half a turn.
pub fn Camera.wedge(self, from: F64, to: F64, inner: F64, outer: F64, height: F64) -> Text {
  "M{@point(from, inner, height).pair()} L{@point(from, outer, height).pair()}"
    + " A{outer} {outer * tilt} 0 0 0 {@point(to, outer, height).pair()}"
    + " L{@point(to, inner, height).pair()}"
    + " A{inner} {inner * tilt} 0 0 1 {@point(from, inner, height).pair()} Z"
}

// The outline of an ellipse. It runs the same way round as a wedge's, so the two can be joined in
// one path without leaving holes.
pub fn Point.oval(self, across: F64, up: F64) -> Text {
  "M{(@x - across).to_fixed(1)} {@y.to_fixed(1)}"
    + " a{across} {up} 0 1 0 {2.0 * across} 0 a{across} {up} 0 1 0 {-2.0 * across} 0"
}
