// Pip, the climber. She stands on the origin, and with her tray she's exactly `headroom` units
// tall.

pub const unit = 32.0
const pancake_height = 8.0

pub view Pip(headroom: Int, is_worried: Bool, has_balloon: Bool = false) {
  live pancakes = (headroom - 2) * 4

  <g class="pip">
    if has_balloon {
      <path class="string" d="M13 -22 Q26 -34 26 -56"/>
      <ellipse class="balloon" cx="26" cy="-70" rx="13" ry="15"/>
    }
    <path
      class="limb"
      d="M-4 -10 V-1 h-2 M4 -10 V-1 h2 M-6 -26 Q-17 -34 -11 -49 M6 -26 Q17 -34 11 -49"
    />
    <path class="dress" d="M-6 -29 H6 L11 -9 Q0 -5 -11 -9 Z"/>
    <path class="apron" d="M-3.5 -25 H3.5 L6 -10 Q0 -8 -6 -10 Z"/>
    <circle class="hair" cy="-39" r="10.5"/>
    <path class="skin" d="M-8.5 -38 Q-2 -39 2 -44 Q4 -39 8.5 -38 A8.5 9.5 0 0 1 -8.5 -38 Z"/>
    <path class="eyes" d="M-3.4 -36 v0.6 M3.4 -36 v0.6"/>
    <path class="mouth" d={if is_worried { "M-2 -31 q2 -2 4 0" } else { "M-2 -32.5 q2 2.2 4 0" }}/>
    <rect class="silver" x="-16" y="-52" width="32" height="3.5" rx="1.7"/>
    for layer in 0..@pancakes {
      <rect
        class="pancake"
        x={-12.0 + F64(layer % 3 - 1)}
        y={-52.0 - F64(layer + 1) * pancake_height}
        width="24"
        height={pancake_height}
        rx="4"
      />
    }
    <g transform="translate(0 {-52.0 - F64(@pancakes) * pancake_height})">
      <circle class="silver" cy="-10" r="2"/>
      <path class="silver" d="M-11 0 A11 9 0 0 1 11 0 Z"/>
    </g>
  </g>
}
