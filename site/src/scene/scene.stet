// The tower in the round. SVG has no depth, so its pieces are sorted from the back to the front.
import icons { Icon }
import ../ascent
import ../game
import ../guests
import ../motion
import ../pip { Pip }
import ../rules/tower { Balcony, slices }
import ./camera { Camera, rise }
import ./cloud_slice { CloudSlice }
import ./confetti { Confetti }
import ./poses { Pose }
import ./scenery

const walking_radius = 112.0
const settling_ms = 550.0
const slices_per_pixel = 0.012

// The camera trails Pip by this many slices, so that a balcony doesn't hide her.
const slack = 0.7

type Thing = pole | kitchen | climber | slice(Pose, index: Int) | terrace(Balcony)
data Piece { key name: Text, thing: Thing, nearness: F64, height: F64 }

var lens = Camera { facing: 0.4 }
var is_dragging = false
var shown_poses = game.spans.map(poses.at_rest)

live pole_height = F64(game.sky_height) + 0.7

task settle {
  restart on game.spans

  (before, after) = (@shown_poses, game.spans.map(poses.at_rest))
  if before != after and not motion.is_reduced() {
    start = await Window.next_frame()
    var share = 0.0
    while share < 1.0 {
      @shown_poses = poses.between(before, after, @pole_height, 1.0 - (1.0 - share).powi(3))
      share = (await Window.next_frame() - start) / settling_ms
    }
  }

  @shown_poses = after
}

// The camera keeps Pip in front while she climbs, and then turns to whatever stopped her.
// The player can take it back by dragging.
task follow {
  run while ascent.phase != :building
  restart on ascent.phase

  var last_frame = await Window.next_frame()
  loop {
    subject = ascent.trouble.map(place => F64(Int(place.direction))) else ascent.position.bearing
    away = @lens.turn_toward(subject)
    turn = away - away.clamp(-slack, slack)
    if @is_dragging or (ascent.phase == :finished and turn.abs() < 0.01) { return }
    now = await Window.next_frame()
    @lens.facing += if motion.is_reduced() {
      turn
    } else {
      turn * min((now - last_frame) / 400.0, 1.0)
    }

    last_frame = now
  }
}

// Slices in the same direction are equally near, and are then drawn from the bottom up. Balconies
// and the kitchen stand outside the stair, so they're further to the front or the back.
fn pieces() -> List<Piece> {
  var all: List<Piece> = [
    Piece { name: "pole", thing: :pole, nearness: 0.0, height: 0.0 },
    Piece {
      name: "kitchen",
      thing: :kitchen,
      nearness: 1.5 * nearness(scenery.kitchen_bearing),
      height: 0.0,
    },
  ]
  all.push(climber_piece())
  for pose in @shown_poses {
    for index in 0..pose.cloud.width {
      all.push(Piece {
        name: "{pose.cloud.tint.name} {index}",
        thing: :slice(pose, index),
        nearness: nearness(cloud_slice.bearing_of(pose, index)),
        height: pose.base,
      })
    }
  }

  for balcony in game.tower.balconies {
    all.push(Piece {
      name: "balcony {balcony.height}",
      thing: :terrace(balcony),
      nearness: 1.5 * nearness(F64(Int(balcony.direction))),
      height: F64(balcony.height),
    })
  }

  all.sorted_by(piece => (piece.nearness, piece.height))
}

// Between two slices, Pip is drawn with the nearer one, so that neither covers her feet.
fn climber_piece() -> Piece {
  ascent.Position { bearing, height } = ascent.position
  nearer = max(nearness(bearing.floor()), nearness(bearing.ceil()))
  Piece { name: "climber", thing: :climber, nearness: nearer, height: height - 0.01 }
}

fn nearness(bearing: F64) -> F64 { @lens.nearness(bearing.round().floor_mod(F64(slices))) }

action turn_by(turn: F64) {
  overlap if running

  for _ in 0..16 {
    @lens.facing += turn / 16.0
    _ = await Window.next_frame()
  }
}

pub view Scene() {
  live top = @pole_height * rise + 40.0

  // A tall tower is drawn smaller, so it needs more room below for a note not to cover its foot.
  live bottom = 85.0 + @top * 0.15

  <svg
    class="tower"
    viewBox="-265 {-@top} 530 {@top + @bottom}"
    role="img"
    aria-label="The stair, winding round its pole"
    on.pointerdown={@is_dragging = event.button == 0}
    on.pointermove={if @is_dragging { @lens.facing -= event.dx * slices_per_pixel }}
    on.pointerup={@is_dragging = false}
    on.pointercancel={@is_dragging = false}
  >
    <scenery.SkyTower balconies={game.tower.balconies} height={@pole_height}/>
    <scenery.Island camera={@lens}/>
    for piece in pieces() { <Drawing thing={piece.thing}/> }
    for balcony in game.tower.balconies key balcony.height {
      <scenery.Tag camera={@lens} balcony={balcony} is_served={ascent.is_served(balcony)}/>
    }
    if ascent.trouble is some(place) { <Pointer place={place}/> }
    if ascent.verdict is some(:delivered(_)) { <Confetti y={-@pole_height * rise}/> }
  </svg>
  <div class="turners">
    <button
      class="icon"
      aria-label="Turn the view left"
      data-tip="Turn the view"
      on.click={turn_by(1.0)}
    >
      <Icon name={icons.rotate_cw}/>
    </button>
    <button
      class="icon"
      aria-label="Turn the view right"
      data-tip="Turn the view"
      on.click={turn_by(-1.0)}
    >
      <Icon name={icons.rotate_ccw}/>
    </button>
  </div>
}

view Drawing(thing: Thing) {
  match thing {
    :pole => <scenery.Pole height={@pole_height} poses={@shown_poses}/>
    :climber => <Climber/>
    :kitchen => <scenery.Kitchen camera={@lens}/>
    :slice(pose, index) => <CloudSlice
      camera={@lens}
      pose={pose}
      index={index}
      is_gone={ascent.is_gone(pose.cloud)}
    />
    :terrace(balcony) => <scenery.Terrace
      camera={@lens}
      balcony={balcony}
      guest={guests.living_on(game.tower, balcony)}
      is_served={ascent.is_served(balcony)}
    />
  }
}

view Climber() {
  live feet = @lens.point(ascent.position.bearing, walking_radius, ascent.position.height)
  live underfoot = game.spots[ascent.reached].cloud

  <g class="climber" transform="translate({@feet.pair()})">
    <Pip
      headroom={game.tower.headroom}
      is_worried={ascent.trouble is not none}
      has_balloon={
        ascent.phase == :finished and @underfoot is some(cloud) and ascent.is_gone(cloud)
      }
    />
  </g>
}

// Points at the place where the climb went wrong. It's drawn over everything, so it's never hidden.
view Pointer(place: Balcony) {
  live is_balcony = ascent.verdict is some(:stopped(_, :missed(_) | :too_short(_)))
  live radius = if @is_balcony { scenery.seat_radius } else { walking_radius }
  live tip = @lens.point(F64(Int(place.direction)), @radius, F64(place.height))

  <g class="pointer" transform="translate({@tip.pair()})">
    if @is_balcony { <ellipse cy="-20" rx="62" ry="66"/> } else { <ellipse rx="30" ry="11"/> }
    <g class="pin" transform="translate(0 {if @is_balcony { -86 } else { 0 }})">
      <path d="M0 -2 L-13 -25 A15 15 0 1 1 13 -25 Z"/>
      <text y="-25">"!"</text>
    </g>
  </g>
}
