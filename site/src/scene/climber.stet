// Pip on the stair, and the pointer to where her climb went wrong.
import ../ascent { Place }
import ../game/game
import ../game/preview
import ../pip { Pip }
import ./camera { Camera }
import ./scenery

const walking_radius = 112.0

pub view Climber(camera: Camera) {
  live feet = camera.point(ascent.position.bearing, walking_radius, ascent.position.height)
  live underfoot = preview.spots[ascent.reached].cloud

  <g class="climber" transform="translate({@feet.pair()})">
    <Pip
      headroom={game.tower.headroom}
      is_worried={ascent.trouble is not none}
      has_balloon={
        ascent.shown_phase == :finished and @underfoot is some(cloud) and ascent.is_gone(cloud)
      }
    />
  </g>
}

// This is drawn over everything, so it's never hidden. A balcony's ring goes round its tag too.
pub view Pointer(camera: Camera, place: Place) {
  live is_balcony = ascent.verdict is some(:stopped(_, :missed(_, _) | :too_short(_)))
  live radius = if @is_balcony { scenery.seat_radius } else { walking_radius }
  live tip = camera.point(F64(Int(place.direction)), @radius, F64(place.height))

  <g class="pointer" transform="translate({@tip.pair()})">
    if @is_balcony { <ellipse cy="-13" rx="70" ry="76"/> } else { <ellipse rx="30" ry="11"/> }
    <g class="pin" transform="translate(0 {if @is_balcony { -89 } else { 0 }})">
      <path d="M0 -2 L-13 -25 A15 15 0 1 1 13 -25 Z"/>
      <text y="-25">"!"</text>
    </g>
  </g>
}
