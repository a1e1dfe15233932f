// The sky behind everything. Its sun climbs with the clock, and is at its highest at noon.
import ./ascent
import ./game/game

const far_clouds = 4

pub view Sky() {
  live morning_gone = ascent.minutes / F64(game.tower.noon)

  <div class="sky" aria-hidden="true">
    <div class="sun" style.translate="{@morning_gone * 12.0}vw {@morning_gone * -30.0}vh"></div>
    for _ in 0..far_clouds {
      <svg viewBox="0 0 120 44">
        <path d="M16 44 a15 15 0 0 1 2 -30 a21 21 0 0 1 39 -2 a17 17 0 0 1 30 7 a13 13 0 1 1 15 25 Z"/>
      </svg>
    }
  </div>
}
