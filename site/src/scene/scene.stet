// The tower in the round. SVG has no depth, so its pieces are sorted from the back to the front.
import ../ascent
import ../game/game
import ../game/preview
import ../guests
import ../motion
import ../rules/tower { Balcony, slices }
import ./camera { rise }
import ./climber { Climber, Pointer }
import ./cloud_slice { CloudSlice }
import ./confetti { Confetti }
import ./poses { Pose }
import ./scenery
import ./viewpoint

const settling_ms = 550.0

// Balconies and the kitchen are about this many times as far from the pole as the steps are.
const outside = 1.5

type Thing = pole | kitchen | climber | slice(Pose, index: Int) | terrace(Balcony)
data Piece { key name: Text, thing: Thing, nearness: F64, height: F64 = 0.0 }

var shown_poses = preview.spans.map(poses.at_rest)

live pole_height = F64(game.sky_height) + 0.7

task settle {
  restart on preview.spans

  (before, after) = (@shown_poses, preview.spans.map(poses.at_rest))
  if before != after and not motion.is_reduced() {
    start = await Window.next_frame()
    var share = 0.0
    while share < 1.0 {
      @shown_poses = poses.between(before, after, @pole_height, 1.0 - (1.0 - share).powi(3))
      share = (await Window.next_frame() - start) / settling_ms
    }
  }

  @shown_poses = after
}

// Slices in the same direction are equally near, and are then drawn from the bottom up.
fn pieces() -> List<Piece> {
  var all: List<Piece> = [
    Piece { name: "pole", thing: :pole, nearness: 0.0 },
    Piece {
      name: "kitchen",
      thing: :kitchen,
      nearness: outside * nearness(scenery.kitchen_bearing),
    },
    climber_piece(),
  ]
  for pose in @shown_poses {
    for index in 0..pose.cloud.width {
      all.push(Piece {
        name: "{pose.cloud.tint.name} {index}",
        thing: :slice(pose, index),
        nearness: nearness(cloud_slice.bearing_of(pose, index)),
        height: pose.base,
      })
    }
  }

  for balcony in game.tower.balconies {
    all.push(Piece {
      name: "balcony {balcony.height}",
      thing: :terrace(balcony),
      nearness: outside * nearness(F64(Int(balcony.direction))),
      height: F64(balcony.height),
    })
  }

  all.sorted_by(piece => (piece.nearness, piece.height))
}

// Between two slices, Pip is drawn with the nearer one, so that neither covers her feet.
fn climber_piece() -> Piece {
  ascent.Position { bearing, height } = ascent.position
  nearer = max(nearness(bearing.floor()), nearness(bearing.ceil()))
  Piece { name: "climber", thing: :climber, nearness: nearer, height: height - 0.01 }
}

fn nearness(bearing: F64) -> F64 {
  viewpoint.lens.nearness(bearing.round().floor_mod(F64(slices)))
}

pub view Scene() {
  live top = @pole_height * rise + 40.0

  // A tall tower is drawn smaller, so it needs more room below for a note not to cover its foot.
  live bottom = 85.0 + @top * 0.15

  <svg
    class="tower"
    viewBox="-265 {-@top} 530 {@top + @bottom}"
    role="img"
    aria-label="The stair, winding round its pole"
    on.pointerdown={if event.button == 0 { viewpoint.grab() }}
    on.pointermove={viewpoint.drag(event.dx)}
    on.pointerup={viewpoint.let_go()}
    on.pointercancel={viewpoint.let_go()}
  >
    <scenery.SkyTower balconies={game.tower.balconies} height={@pole_height}/>
    <scenery.Island camera={viewpoint.lens}/>
    for piece in pieces() { <Drawing thing={piece.thing}/> }
    for tag in scenery.tag_places(viewpoint.lens, game.tower.balconies) key tag.balcony.height {
      <scenery.Tag
        placed={tag}
        guest={guests.living_on(game.tower, tag.balcony)}
        is_served={ascent.is_served(tag.balcony)}
      />
    }
    if ascent.trouble is some(place) { <Pointer camera={viewpoint.lens} place={place}/> }
    if ascent.verdict is some(:delivered(_)) { <Confetti y={-@pole_height * rise}/> }
  </svg>
}

view Drawing(thing: Thing) {
  match thing {
    :pole => <scenery.Pole height={@pole_height} poses={@shown_poses}/>
    :climber => <Climber camera={viewpoint.lens}/>
    :kitchen => <scenery.Kitchen camera={viewpoint.lens}/>
    :slice(pose, index) => <CloudSlice
      camera={viewpoint.lens}
      pose={pose}
      index={index}
      is_gone={ascent.is_gone(pose.cloud)}
    />
    :terrace(balcony) => <scenery.Terrace
      camera={viewpoint.lens}
      balcony={balcony}
      guest={guests.living_on(game.tower, balcony)}
      is_served={ascent.is_served(balcony)}
    />
  }
}
