// The sounds, which are all made of short notes, and the button that turns them off.
import browser
import icons { Icon }
import storage
import ./cues { Cue }

// Semitones above the root, for the scale that the counted balls climb.
const pentatonic = [0, 2, 4, 7, 9]

live is_on = storage.slot("sound", true)

// A browser allows sound only after a click or a key press, so `wake` is called from those.
var audio: AudioContext? = none

pub fn wake() {
  if @audio is none and @is_on.value and window.supports("AudioContext") { @audio = AudioContext() }
}

pub fn play(cue: Cue) {
  match cue {
    :knock(radius, force) => note(7500.0 / radius, min(force / 900.0, 0.35), 0.14, bend: 0.55)
    :counted(total) => note(pitch(pentatonic[total % 5] + 12 * (total / 5 % 2) + 12), 0.035, 0.09)
    :bang => note(320.0, 0.4, 0.25, bend: 0.12)
    :jam => tune([0, 7, 12], 0.1)
    :sigh => tune([-5, -6, -7, -8], 0.2)
    :fanfare => tune([0, 4, 7, 12, 7, 12, 16, 19, 24], 0.1)
  }
}

// The frequency of the note that's this far above middle C.
fn pitch(semitones: Int) -> F64 { 261.63 * (F64(semitones) / 12.0).exp2() }

fn tune(semitones: [Int], beat: F64) {
  for i, step in semitones { note(pitch(step), 0.16, 3.5 * beat, delay: F64(i) * beat) }
}

// As the note fades, its frequency slides to `bend` times what it was.
fn note(frequency: F64, loudness: F64, seconds: F64, delay: F64 = 0.0, bend: F64 = 1.0) {
  context = @audio else return
  if not @is_on.value { return }
  start = context.current_time + delay
  tone = OscillatorNode(context, frequency: frequency, type: :triangle)
  tone.frequency.set_value_at_time(frequency, start)
  tone.frequency.exponential_ramp_to_value_at_time(frequency * bend, start + seconds)
  volume = GainNode(context)
  volume.gain.set_value_at_time(loudness, start)
  volume.gain.exponential_ramp_to_value_at_time(0.001, start + seconds)
  tone.connect(volume)
  volume.connect(context.destination)
  tone.start(start)
  tone.stop(start + seconds)
}

fn toggle() {
  @is_on.set(not @is_on.value)
  wake()
}

pub view SoundButton() {
  <button class="ghost" on.click={toggle()}>
    if @is_on.value {
      <Icon name={icons.volume_2}/>"Sound is on"
    } else {
      <Icon name={icons.volume_x}/>"Sound is off"
    }
  </button>
}
