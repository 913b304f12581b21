// Small sounds, which follow what happens on the bench.
import browser
import icons { Icon }
import storage
import ./bench

// The notes are in hertz, and each rings for so many seconds.
pub table Sound | notes: List<F64>              | seconds: F64 {
  thud          | [170.0]                       | 0.12
  clink         | [2350.0, 3130.0]              | 0.25
  held          | [660.0, 990.0]                | 0.5
  shipped       | [523.0, 659.0, 784.0, 1047.0] | 0.9
}

// This is a port so that a test can listen.
pub port Speaker {
  ring(sound: Sound)
}

pub data WebAudio {}

pub WebAudio is Speaker {
  fn ring(self, sound: Sound) { ring_notes(sound) }
}

live is_on = storage.slot("sound", true)

// A browser allows sound only after a click or a key press, so this is made for the first note.
var audio: AudioContext? = none

live placed = bench.packing.placed().size
live is_held = bench.packing.passes()
live touches_gold = bench.hand_refusal is some(:fragile(_))

// A box that opens with wedges in it makes no sound, since that may come before any click.
task thud {
  restart on @placed

  if @placed > 0 and bench.is_touched { play(:thud) }
}

task clink {
  run while @touches_gold

  play(:clink)
}

task chime {
  run while @is_held

  if bench.is_touched { play(:held) }
}

task fanfare {
  run while bench.is_sealed

  play(:shipped)
}

fn play(sound: Sound) {
  if @is_on.value { Speaker.ring(sound) }
}

fn ring_notes(sound: Sound) {
  if @audio is none and window.supports("AudioContext") { @audio = AudioContext() }
  context = @audio else return
  for i, frequency in sound.notes {
    start = context.current_time + 0.09 * F64(i)
    tone = OscillatorNode(context, frequency: frequency)
    volume = GainNode(context)
    volume.gain.set_value_at_time(0.1, start)
    volume.gain.exponential_ramp_to_value_at_time(0.001, start + sound.seconds)
    tone.connect(volume)
    volume.connect(context.destination)
    tone.start(start)
    tone.stop(start + sound.seconds)
  }
}

pub view SoundButton() {
  live label = if @is_on.value { "Turn the sound off" } else { "Turn the sound on" }

  <button
    class="icon on-mat"
    aria-label={@label}
    data-tip={@label}
    on.click={@is_on.set(not @is_on.value)}
  >
    <Icon name={if @is_on.value { icons.volume_2 } else { icons.volume_x }}/>
  </button>
}
