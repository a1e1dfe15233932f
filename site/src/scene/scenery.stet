// The parts of the scene that the player doesn't build: the island, the pole and the balconies.
import ../guests { Face, Guest }
import ../rules/tower { Balcony, Direction }
import ./camera { Camera, rise, tilt }
import ./poses { Pose }
import ./tags { Placed }

const island_radius = 236.0
const deck_inner = 156.0
const deck_outer = 228.0
const deck_reach = 0.26
const rail_posts = 6

pub const seat_radius = 198.0
pub const kitchen_bearing = -0.4

pub view Island(camera: Camera) {
  <path class="rock" d="M-232 8 L-212 56 -150 98 -72 112 -30 138 8 126 44 144 150 96 232 8 Z"/>
  <path class="rock-shade" d="M44 144 L150 96 214 52 232 8 70 40 Z"/>
  <ellipse class="turf" cy="9" rx={island_radius} ry={island_radius * tilt}/>
  <ellipse class="grass" rx={island_radius} ry={island_radius * tilt}/>
  for direction in Direction.all {
    bearing = F64(Int(direction))
    letters = camera.point(bearing, 192.0, 0.0)
    <path
      class={if direction == :south { "doorstep" } else { "lawn" }}
      d={camera.wedge(bearing - 0.48, bearing + 0.48, 10.0, 158.0, 0.0)}
    />
    <text class="compass" x={letters.x} y={letters.y + 5.0}>{direction.letters}</text>
  }
}

pub view Kitchen(camera: Camera) {
  <g transform="translate({camera.point(kitchen_bearing, 206.0, 0.0).pair()})">
    <ellipse class="shadow" rx="27" ry="7"/>
    <rect class="roof" x="8" y="-52" width="8" height="18" rx="1"/>
    <rect class="wall" x="-20" y="-28" width="40" height="29" rx="3"/>
    <path class="roof" d="M-26 -25 L0 -48 L26 -25 Z"/>
    <path class="door" d="M-13 1 V-12 a6 6 0 0 1 12 0 V1 Z"/>
    <circle class="window" cx="9" cy="-13" r="4.5"/>
    <circle class="steam" cx="12" cy="-58" r="5"/>
  </g>
}

// The tower itself is only sky, so it's drawn as a faint ring at each balcony's height.
pub view SkyTower(balconies: [Balcony], height: F64) {
  live radius = (deck_inner + deck_outer) / 2.0

  <linearGradient id="glass" x2="0" y2="1">
    <stop stop-color="white" stop-opacity="0"/>
    <stop offset="1" stop-color="white" stop-opacity="0.35"/>
  </linearGradient>
  <rect
    fill="url(#glass)"
    x={-@radius}
    y={-height * rise}
    width={2.0 * @radius}
    height={height * rise}
  />
  for balcony in balconies key balcony.height {
    <ellipse class="ring" cy={-F64(balcony.height) * rise} rx={@radius} ry={@radius * tilt}/>
  }
}

pub view Pole(height: F64, poses: [Pose]) {
  <g transform="translate(0 {-height * rise})">
    <rect class="brass" x="-5" width="10" height={height * rise + 2.0} rx="4"/>
    <path class="pennant" d="M4 6 Q22 2 30 10 T54 14 Q40 26 28 22 T4 26 Z"/>
    <circle class="brass" r="9"/>
  </g>
  for pose in poses key pose.cloud.tint {
    thickness = F64(pose.cloud.thickness)
    <rect
      class="collar tint-{pose.cloud.tint.name}"
      x="-10"
      y={-(pose.base + thickness) * rise}
      width="20"
      height={thickness * rise}
      rx="8"
    />
  }
}

fn railing(camera: Camera, bearing: F64, height: F64) -> Text {
  var posts = "", rail = ""
  for post in 0..=rail_posts {
    along = bearing + deck_reach * (2.0 * F64(post) / F64(rail_posts) - 1.0)
    top = camera.point(along, deck_outer - 2.0, height + 0.5).pair()
    posts.add("M{camera.point(along, deck_outer - 2.0, height).pair()} L{top} ")
    rail.add("{if post == 0 { "M" } else { "L" }}{top} ")
  }

  posts + rail
}

pub view Terrace(camera: Camera, balcony: Balcony, guest: Guest, is_served: Bool) {
  live bearing = F64(Int(balcony.direction))
  live height = F64(balcony.height)
  live seat = camera.point(@bearing, seat_radius, @height)
  live is_in_front = camera.nearness(@bearing) > 0.0

  fn deck(level: F64) -> Text {
    camera.wedge(@bearing - deck_reach, @bearing + deck_reach, deck_inner, deck_outer, level)
  }

  <g class="terrace {guest.name}">
    <path class="deck-edge" d={deck(@height - 0.2)}/>
    <path class="deck" d={deck(@height)}/>
    if not @is_in_front {
      <path class="railing" d={railing(camera, @bearing, @height)}/>
    }
    <g class="seat" transform="translate({@seat.pair()})">
      <path class="stem" d="M17 0 V-62"/>
      <path
        class="parasol"
        d="M-15 -58 Q17 -92 49 -58 q-8 -6 -16 0 q-8 -6 -16 0 q-8 -6 -16 0 q-8 -6 -16 0"
      />
      <path class="jumper" d="M-12 2 Q-13 -20 0 -20 Q13 -20 12 2 Z"/>
      <g transform="translate(0 -28) scale(1.45)"><Face guest={guest} is_happy={is_served}/></g>
    </g>
    if is_served { <g transform="translate({@seat.pair()})"><Breakfast/></g> }
    if @is_in_front {
      <path class="railing" d={railing(camera, @bearing, @height)}/>
    }
  </g>
}

// Each tag hangs under its balcony, or a little lower if another is in the way.
pub fn tag_places(camera: Camera, balconies: [Balcony]) -> List<Placed> {
  tags.spread(balconies.map(balcony => {
    seat = camera.point(F64(Int(balcony.direction)), seat_radius, F64(balcony.height))
    Placed { balcony, x: seat.x.round().to_int_clamped(), y: seat.y.round().to_int_clamped() + 35 }
  }))
}

// A balcony's height and direction. It's drawn over the stair, so a hidden balcony isn't forgotten.
// It can end up nearer to another balcony than its own, so it has its guest's face.
pub view Tag(placed: Placed, guest: Guest, is_served: Bool) {
  <g class="tag" class.served={is_served} transform="translate({placed.x} {placed.y})">
    <rect x={-tags.width / 2} y={-tags.height / 2} width={tags.width} height={tags.height} rx="12"/>
    <g transform="translate(-31 3.5)"><Face guest={guest} is_happy={is_served}/></g>
    <text x="12" y="6">"{placed.balcony.height} {placed.balcony.direction.letters}"</text>
  </g>
}

view Breakfast() {
  <g class="breakfast">
    <ellipse class="plate" cy="-5" rx="17" ry="6"/>
    <ellipse class="toast" cx="-5" cy="-7" rx="8" ry="3.6"/>
    <circle class="yolk" cx="7" cy="-7" r="3.2"/>
  </g>
  <path class="heart" d="M-26 -44 l-8 -9 a4.8 4.8 0 0 1 8 -5 a4.8 4.8 0 0 1 8 5 Z"/>
}
