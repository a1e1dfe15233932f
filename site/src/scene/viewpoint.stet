// Where the tower is seen from. The player can turn it, and it follows Pip while she climbs.
import icons { Icon }
import ../ascent
import ../game/game
import ../motion
import ./camera { Camera }

// The first view is a little askew, so that the pole hides no balcony.
const home = 0.4
const slices_per_pixel = 0.012
const frames_per_turn = 16

// The camera trails Pip by this many slices, so that a balcony doesn't hide her.
const slack = 0.7
const catching_up_ms = 400.0

pub var lens = Camera { facing: home }
var is_dragging = false

task return_to_the_door {
  restart on game.id

  @lens.facing = home
}

// After the climb, the camera turns to whatever stopped Pip. Turning it by hand takes it back.
task follow {
  run while ascent.actual_phase != :building
  restart on ascent.actual_phase

  var last_frame = await Window.next_frame()
  loop {
    await until not ascent.is_set_aside
    subject = ascent.trouble.map(place => F64(Int(place.direction))) else ascent.position.bearing
    away = @lens.turn_toward(subject)
    turn = away - away.clamp(-slack, slack)
    if @is_dragging or turn_by.running { return }
    if ascent.shown_phase == :finished and turn.abs() < 0.01 { return }
    now = await Window.next_frame()
    share = if motion.is_reduced() { 1.0 } else { min((now - last_frame) / catching_up_ms, 1.0) }
    @lens.facing += turn * share
    last_frame = now
  }
}

pub fn grab() { @is_dragging = true }

pub fn drag(pixels: F64) {
  if @is_dragging { @lens.facing -= pixels * slices_per_pixel }
}

pub fn let_go() { @is_dragging = false }

action turn_by(turn: F64) {
  overlap if running

  frames = if motion.is_reduced() { 1 } else { frames_per_turn }
  for _ in 0..frames {
    @lens.facing += turn / F64(frames)
    _ = await Window.next_frame()
  }
}

pub view TurnButtons() {
  <div class="turners">
    <button
      class="icon"
      aria-label="Turn the view left"
      data-tip="Turn the view"
      on.click={turn_by(1.0)}
    >
      <Icon name={icons.rotate_cw}/>
    </button>
    <button
      class="icon"
      aria-label="Turn the view right"
      data-tip="Turn the view"
      on.click={turn_by(-1.0)}
    >
      <Icon name={icons.rotate_ccw}/>
    </button>
  </div>
}
