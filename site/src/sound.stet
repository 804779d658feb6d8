// Each finger has a note, so a dive plays a tune and zooming out plays it backward.
import browser
import icons { Icon }
import storage
import ./maze { Finger }

live is_on = storage.slot("sound", true)

// A browser allows sound only after a click or a key press, so this is made for the first note.
var audio: AudioContext? = none

// These make a pentatonic scale, in which any order of notes is pleasant.
table hertz(finger: Finger) -> F64 {
  :thumb  => 392.0
  :index  => 440.0
  :middle => 493.88
  :ring   => 587.33
  :little => 659.26
}

pub fn dive(finger: Finger) { pluck(hertz(finger)) }
pub fn retrace(finger: Finger) { pluck(hertz(finger) / 2.0) }

pub fn fanfare() {
  for finger in Finger.all {
    pluck(hertz(finger) * 2.0, delay: 0.3 + 0.09 * F64(finger.number()))
  }
}

fn pluck(frequency: F64, delay: F64 = 0.0) {
  if not @is_on.value or not may_play() { return }
  if @audio is none { @audio = AudioContext() }

  context = @audio else return
  start = context.current_time + delay
  tone = OscillatorNode(context, frequency: frequency, type: :triangle)
  volume = GainNode(context, gain: 0.0)
  volume.gain.set_value_at_time(0.0, start)
  volume.gain.linear_ramp_to_value_at_time(0.1, start + 0.01)
  volume.gain.exponential_ramp_to_value_at_time(0.001, start + 0.7)
  tone.connect(volume)
  volume.connect(context.destination)
  tone.start(start)
  tone.stop(start + 0.7)
}

// The wheel doesn't count as a click. Notes that it played first would wait, and all sound at once.
fn may_play() -> Bool {
  window.supports("AudioContext")
    and window.supports("UserActivation")
    and window.navigator.user_activation.has_been_active
}

pub view Button() {
  <button
    class="ghost icon"
    aria-label="Sound"
    aria-pressed={@is_on.value}
    data-tip="Sound"
    on.click={@is_on.set(not @is_on.value)}
  >
    <Icon name={if @is_on.value { icons.volume_2 } else { icons.volume_x }}/>
  </button>
}
