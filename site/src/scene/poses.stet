// Where the steps are drawn while they slide and swing to their places.
import ../rules/path { Span }
import ../rules/tower { Cloud }

// `base` is the height of the underside, and `middle` is the bearing halfway along the step.
pub data Pose { cloud: Cloud, base: F64, middle: F64 }

pub fn at_rest(span: Span) -> Pose {
  base = F64(span.top - span.cloud.thickness)
  Pose { cloud: span.cloud, base, middle: F64(span.first + span.last) / 2.0 }
}

// The poses when this share of the move has been made. A new step spins down from the pole's tip.
pub fn between(before: [Pose], after: [Pose], pole_tip: F64, share: F64) -> List<Pose> {
  after.map(to => {
    from = before.first_where(pose => pose.cloud.tint == to.cloud.tint)
      else Pose { cloud: to.cloud, base: pole_tip, middle: to.middle + 1.5 }
    Pose { ..to, base: mix(from.base, to.base, share), middle: mix(from.middle, to.middle, share) }
  })
}

pub fn mix(from: F64, to: F64, share: F64) -> F64 { from * (1.0 - share) + to * share }
