// A note for each beat, so that a chain plays a run up or down the bench.
import browser
import ../rules/script { Beat }
import ./game

// One note for each seat, in hertz. They're pentatonic, so any order is a tune.
const scale = [262.0, 294.0, 330.0, 392.0, 440.0, 523.0, 587.0, 659.0, 784.0, 880.0]

pub data Note { hertz: F64, delay: Duration = 0s, seconds: F64 = 0.5 }

// It's a port so that a test can listen.
pub port Speaker {
  ring(note: Note)
}

pub var is_on = false

// A browser allows sound only after a click, so this is made when the sound is turned on.
var audio: AudioContext? = none

pub fn toggle() {
  @is_on = not @is_on
  if @audio is none and window.supports("AudioContext") { @audio = AudioContext() }
  ring(Note { hertz: scale[5] })
}

// A note waits for its turn here, so that it's never rung if its beat is skipped meanwhile.
task accompany {
  restart on game.beat

  beat = game.beat else return
  var waited = 0s
  for note in notes(beat) {
    if note.delay > waited { await sleep(note.delay - waited) }
    waited = note.delay
    ring(note)
  }
}

fn notes(beat: Beat) -> List<Note> {
  match beat.deed {
    :taps => [400ms, 620ms].map(delay => Note { hertz: 1250.0, delay, seconds: 0.07 })
    :calls_to_drive(..) =>
      [0ms, 240ms].flat_map(delay => [349.0, 440.0].map(hertz => Note { hertz, delay }))
    :delights(_) => List.filled_by(5, step => Note { hertz: scale[5 + step], delay: 90ms * step })
    :steps_down => [Note { hertz: scale[3] }, Note { hertz: scale[0], delay: 200ms }]
    else => [Note { hertz: scale[beat.crowd.seat_of(beat.who)] }]
  }
}

fn ring(note: Note) {
  if @is_on { Speaker.ring(note) }
}

pub data BrowserSpeaker {}

pub BrowserSpeaker is Speaker {
  fn ring(self, note: Note) {
    context = sound.audio else return
    start = context.current_time
    tone = OscillatorNode(context, frequency: note.hertz, type: :triangle)
    volume = GainNode(context)
    volume.gain.set_value_at_time(0.16, start)
    volume.gain.exponential_ramp_to_value_at_time(0.001, start + note.seconds)
    tone.connect(volume)
    volume.connect(context.destination)
    tone.start(start)
    tone.stop(start + note.seconds)
  }
}
