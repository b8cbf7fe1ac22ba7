// The engine, a bicycle bell and a tune for the summit. It's all silent until it's turned on.
import browser
import ./ride

// The page has a context only while the sound is on, and closing it cuts off whatever is playing.
var audio: AudioContext? = none

pub live is_on = @audio is not none

pub action toggle() {
  overlap if running

  if @audio is some(context) {
    @audio = none
    await context.close()
  } else if window.supports("AudioContext") {
    @audio = AudioContext()
    ring_bell()
  }
}

task accompany {
  restart on ride.phase

  match ride.phase {
    :choosing => ring_bell()
    :climbing => play(Note { pitch: 46.0, bend: 1.7, seconds: 2.2, is_engine: true })
    :groaning => play(Note { pitch: 96.0, bend: 0.2, seconds: 2.2, is_engine: true })
    :arriving => play(Note { pitch: 74.0, bend: 0.7, seconds: 1.8, is_engine: true })
    :summit => play_tune([294.0, 392.0, 440.0, 494.0, 587.0, 494.0, 587.0, 784.0])
    else => return
  }
}

fn ring_bell() {
  for delay in [0.0, 0.13] { play(Note { pitch: 1760.0, seconds: 0.7, delay }) }
}

fn play_tune(pitches: [F64]) {
  for beat, pitch in pitches { play(Note { pitch, seconds: 1.4, delay: F64(beat) * 0.24 }) }
}

// Over its length, a note slides to `bend` times its pitch.
data Note { pitch: F64, seconds: F64, bend: F64 = 1.0, delay: F64 = 0.0, is_engine: Bool = false }

fn play(note: Note) {
  context = @audio else return
  start = context.current_time + note.delay
  end = start + note.seconds
  tone = OscillatorNode(context, type: if note.is_engine { :sawtooth } else { :triangle })
  tone.frequency.set_value_at_time(note.pitch, start)
  tone.frequency.exponential_ramp_to_value_at_time(note.pitch * note.bend, end)

  // The engine swells, and anything else is struck.
  volume = GainNode(context, gain: 0.0)
  volume.gain.set_value_at_time(0.0, start)
  volume.gain.linear_ramp_to_value_at_time(0.07, start + (if note.is_engine { 0.9 } else { 0.01 }))
  volume.gain.exponential_ramp_to_value_at_time(0.001, end)
  tone.connect(volume)
  volume.connect(context.destination)
  tone.start(start)
  tone.stop(end)
}
