// The game's sounds. The stair is a scale, so a climb plays a tune that rises with it.
import browser
import icons { Icon }
import storage

const lowest_pitch = 196.0
const pentatonic = [0, 2, 4, 7, 9]

live is_on = storage.slot("spiral-stair-sound", true)

// A browser allows sound only after a click or a key press, so this is made for the first note.
var audio: AudioContext? = none

pub fn footstep(height: Int) { ring(height * 2 / 3, volume: 0.07) }

pub fn served() {
  for index, note in [10, 13] { ring(note, delay: 0.1 + 0.12 * F64(index)) }
}

pub fn won() {
  for index, note in [5, 7, 8, 10, 12, 15] { ring(note, delay: 0.09 * F64(index)) }
}

pub fn lost() {
  for index, note in [2, -1] { ring(note, delay: 0.15 + 0.2 * F64(index)) }
}

fn pitch(note: Int) -> F64 {
  octave = note.floor_div(pentatonic.size)
  semitones = 12 * octave + pentatonic[note.floor_mod(pentatonic.size)]
  lowest_pitch * (F64(semitones) / 12.0).exp2()
}

fn ring(note: Int, delay: F64 = 0.0, volume: F64 = 0.1) {
  if not @is_on.value { return }
  if @audio is none and window.supports("AudioContext") { @audio = AudioContext() }
  context = @audio else return
  start = context.current_time + delay
  tone = OscillatorNode(context, frequency: pitch(note), type: :triangle)
  fade = GainNode(context)
  fade.gain.set_value_at_time(0.0, start)
  fade.gain.linear_ramp_to_value_at_time(volume, start + 0.01)
  fade.gain.exponential_ramp_to_value_at_time(0.001, start + 0.7)
  tone.connect(fade)
  fade.connect(context.destination)
  tone.start(start)
  tone.stop(start + 0.7)
}

pub view SoundSwitch() {
  <button
    class="icon ghost"
    aria-label="Sound"
    aria-pressed={@is_on.value}
    data-tip="Sound"
    on.click={@is_on.set(not @is_on.value)}
  >
    <Icon name={if @is_on.value { icons.volume_2 } else { icons.volume_x }}/>
  </button>
}
