// A burst of paper from the pole's tip, for a tower that's been solved.
import ../rules/tower { Tint }

const scraps = 40

// Turning by the golden angle each time scatters the scraps evenly, with no need for chance.
const golden_angle = 2.39996

pub view Confetti(y: F64) {
  <g class="confetti" transform="translate(0 {y})">
    for scrap in 0..scraps {
      (angle, reach) = (F64(scrap) * golden_angle, 40.0 * F64(scrap + 1).sqrt())
      <rect
        class="tint-{Tint.all[scrap % Tint.all.size].name}"
        width="13"
        height="8"
        rx="2"
        style.translate="{reach * angle.cos()}px {0.7 * reach * angle.sin() + 130.0}px"
        style.rotate="{angle % 9.0}rad"
      />
    }
  </g>
}
