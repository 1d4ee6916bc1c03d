// Each line can be heard as well as read: one note for each knot, at its color's pitch.
import browser
import icons { Icon }
import ../../share/knots { Dye, Line }

// A browser allows sound only after a click, so this is none until the person asks for it.
var audio: AudioContext? = none
var is_on = false

// These are a minor pentatonic scale, so that any song is a tune.
table pitch(dye: Dye) -> F64 {
  :red   => 293.66
  :blue  => 349.23
  :gold  => 392.0
  :green => 440.0
  :white => 523.25
}

const seconds_a_note = 0.24
const seconds_to_fade = 0.9

pub view SoundSwitch() {
  <button class="ghost small" aria-label="Sound" aria-pressed={@is_on} on.click={switch_sound()}>
    if @is_on { <Icon name={icons.volume_2}/> } else { <Icon name={icons.volume_x}/> }
    <span class="wide-only">"Sound"</span>
  </button>
}

fn switch_sound() {
  if @audio is none and window.supports("AudioContext") { @audio = AudioContext() }
  @is_on = not @is_on
  play(Line { count: 1, dye: :gold })
}

pub fn play(line: Line) {
  if not @is_on { return }
  context = @audio else return
  for note in 0..line.count {
    pluck(context, pitch(line.dye), context.current_time + F64(note) * seconds_a_note)
  }
}

fn pluck(context: AudioContext, frequency: F64, start: F64) {
  tone = OscillatorNode(context, frequency: frequency, type: :triangle)
  volume = GainNode(context)
  volume.gain.set_value_at_time(0.25, start)
  volume.gain.exponential_ramp_to_value_at_time(0.001, start + seconds_to_fade)
  tone.connect(volume)
  volume.connect(context.destination)
  tone.start(start)
  tone.stop(start + seconds_to_fade)
}
