// The tower in the round. SVG has no depth, so its pieces are sorted from the back to the front.
import icons { Icon }
import ../game
import ../guests
import ../rules/climb
import ../rules/tower { Balcony, slices }
import ./camera { Camera, rise }
import ./cloud_slice { CloudSlice }
import ./poses { Pose }
import ./scenery

const settling_ms = 550.0
const slices_per_pixel = 0.012

type Thing = pole | kitchen | slice(Pose, index: Int) | terrace(Balcony)
data Piece { key name: Text, thing: Thing, nearness: F64, height: F64 }

// The first view is a little askew, so that the pole hides no balcony.
var lens = Camera { facing: 0.4 }
var is_dragging = false
var shown_poses = game.spans.map(poses.at_rest)

live pole_height = F64(game.sky_height) + 0.7

task settle {
  restart on game.spans

  (before, after) = (@shown_poses, game.spans.map(poses.at_rest))
  if before != after and not Window.matches_media("(prefers-reduced-motion: reduce)") {
    start = await Window.next_frame()
    var share = 0.0
    while share < 1.0 {
      @shown_poses = poses.between(before, after, @pole_height, 1.0 - (1.0 - share).powi(3))
      share = (await Window.next_frame() - start) / settling_ms
    }
  }

  @shown_poses = after
}

// Slices in the same direction are equally near, and are then drawn from the bottom up. Balconies
// and the kitchen stand outside the stair, so they're further to the front or the back.
fn pieces() -> List<Piece> {
  var all: List<Piece> = [
    Piece { name: "pole", thing: :pole, nearness: 0.0, height: 0.0 },
    Piece {
      name: "kitchen",
      thing: :kitchen,
      nearness: 1.5 * nearness(scenery.kitchen_bearing),
      height: 0.0,
    },
  ]
  for pose in @shown_poses {
    for index in 0..pose.cloud.width {
      all.push(Piece {
        name: "{pose.cloud.tint.name} {index}",
        thing: :slice(pose, index),
        nearness: nearness(cloud_slice.bearing_of(pose, index)),
        height: pose.base,
      })
    }
  }

  for balcony in game.tower.balconies {
    all.push(Piece {
      name: "balcony {balcony.height}",
      thing: :terrace(balcony),
      nearness: 1.5 * nearness(F64(Int(balcony.direction))),
      height: F64(balcony.height),
    })
  }

  all.sorted_by(piece => (piece.nearness, piece.height))
}

fn nearness(bearing: F64) -> F64 { @lens.nearness(bearing.round().floor_mod(F64(slices))) }

action turn_by(turn: F64) {
  overlap if running

  for _ in 0..16 {
    @lens.facing += turn / 16.0
    _ = await Window.next_frame()
  }
}

pub view Scene() {
  live top = @pole_height * rise + 50.0

  <svg
    class="tower"
    viewBox="-265 {-@top} 530 {@top + 140.0}"
    role="img"
    aria-label="The stair, winding round its pole"
    on.pointerdown={@is_dragging = event.button == 0}
    on.pointermove={if @is_dragging { @lens.facing -= event.dx * slices_per_pixel }}
    on.pointerup={@is_dragging = false}
    on.pointercancel={@is_dragging = false}
  >
    <scenery.SkyTower balconies={game.tower.balconies} height={@pole_height}/>
    <scenery.Island camera={@lens}/>
    for piece in pieces() { <Drawing thing={piece.thing}/> }
  </svg>
  <div class="turners">
    <button
      class="icon"
      aria-label="Turn the view left"
      data-tip="Turn the view"
      on.click={turn_by(1.0)}
    >
      <Icon name={icons.rotate_cw}/>
    </button>
    <button
      class="icon"
      aria-label="Turn the view right"
      data-tip="Turn the view"
      on.click={turn_by(-1.0)}
    >
      <Icon name={icons.rotate_ccw}/>
    </button>
  </div>
}

view Drawing(thing: Thing) {
  match thing {
    :pole => <scenery.Pole height={@pole_height} poses={@shown_poses}/>
    :kitchen => <scenery.Kitchen camera={@lens}/>
    :slice(pose, index) => <CloudSlice camera={@lens} pose={pose} index={index}/>
    :terrace(balcony) => <scenery.Terrace
      camera={@lens}
      balcony={balcony}
      guest={guests.living_on(game.tower, balcony)}
      is_happy={climb.meeting(balcony, game.spots) is not none}
    />
  }
}
