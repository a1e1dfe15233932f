// The animals who wait on the balconies.
import ./rules/tower { Balcony, Tower }

pub table Guest | label: Str {
  cat           | "Cat"
  rabbit        | "Rabbit"
  bear          | "Bear"
  owl           | "Owl"
}

pub fn living_on(tower: Tower, balcony: Balcony) -> Guest {
  index = tower.balconies.find(balcony) else panic("the balcony belongs to another tower")
  Guest.all[index % Guest.all.size]
}

// A face that's 20 units across, centered on the origin.
pub view Face(guest: Guest, is_happy: Bool) {
  <g class="face {guest.name}">
    match guest {
      :cat => <path class="fur" d="M-9.5 -2 L-9 -12.5 L-2 -7 M9.5 -2 L9 -12.5 L2 -7"/>
      :rabbit => <path class="fur" d="M-7 -5 C-12 -21 -1 -21 -1.5 -6 M7 -5 C12 -21 1 -21 1.5 -6"/>
      :bear => <path class="fur" d="M-9 -3 A4 4 0 1 1 -3 -8 M9 -3 A4 4 0 1 0 3 -8"/>
      :owl => <path class="fur" d="M-9.5 -2 L-11 -11 L0 -7 L11 -11 L9.5 -2"/>
    }
    <ellipse class="fur" rx="10" ry="8.6"/>
    if guest == :owl {
      <circle class="pale" cx="-4.2" cy="-1" r="4.2"/>
      <circle class="pale" cx="4.2" cy="-1" r="4.2"/>
      <path class="beak" d="M-1.8 2 H1.8 L0 6 Z"/>
    } else {
      <ellipse class="pale" cy="3.4" rx="4.4" ry="3.4"/>
      <ellipse class="dot" cy="1.8" rx="1.3" ry="0.9"/>
      <path class="line" d={if is_happy { "M-2.3 3.7 Q0 6.6 2.3 3.7" } else { "M-1.2 4.8 H1.2" }}/>
    }
    if is_happy {
      <path class="line" d="M-6 -0.6 Q-4.2 -3.4 -2.4 -0.6 M6 -0.6 Q4.2 -3.4 2.4 -0.6"/>
    } else {
      <circle class="dot" cx="-4.2" cy="-1.2" r="1.35"/>
      <circle class="dot" cx="4.2" cy="-1.2" r="1.35"/>
    }
  </g>
}
