// The band organ. It plays a bar of its waltz for each turn of the carousel, and a chime for each
// deed.
import browser
import ./options
import ./rules/board { Event }

// Pitches are MIDI numbers, where 69 is the A at 440 Hz.
data Bar { bass: Int, chord: [Int; 2], tune: [Int; 3] }

const waltz = [
  Bar { bass: 48, chord: [64, 67], tune: [67, 72, 76] },
  Bar { bass: 43, chord: [64, 67], tune: [79, 78, 79] },
  Bar { bass: 53, chord: [65, 69], tune: [81, 77, 74] },
  Bar { bass: 43, chord: [62, 65], tune: [71, 74, 77] },
  Bar { bass: 48, chord: [64, 67], tune: [76, 74, 72] },
  Bar { bass: 45, chord: [60, 64], tune: [69, 72, 76] },
  Bar { bass: 52, chord: [62, 68], tune: [83, 80, 76] },
  Bar { bass: 53, chord: [65, 69], tune: [77, 81, 84] },
  Bar { bass: 43, chord: [62, 65], tune: [83, 79, 74] },
  Bar { bass: 48, chord: [64, 67], tune: [76, 79, 84] },
]

// A browser allows sound only after a click or a key press, so this is made for the first note.
var audio: AudioContext? = none
var bars_played = 0

pub fn play_bar(length: Duration) {
  bar = waltz[@bars_played % waltz.size]
  @bars_played += 1
  for beat, pitch in bar.tune {
    delay = length * beat / 3
    play_note(pitch, delay, 0.1)
    if beat == 0 {
      play_note(bar.bass, delay, 0.16)
    } else {
      for harmony in bar.chord { play_note(harmony, delay, 0.04) }
    }
  }
}

// Like a remark, a chime depends only on what's public.
pub fn chime_for(event: Event) {
  pitches: List<Int> = match event.deed {
    :took(_) if event.wins_prize() => [72, 76, 79, 84, 79, 84, 88, 96]
    :took(rings) => List.filled(rings.size, 91)
    :fumbled => [58, 57, 56, 51]
    :swapped(_, _, _) => [67, 74, 79, 74]
    :peeked => [86, 93]
    :stayed | :let_go => []
  }

  for place, pitch in pitches { play_note(pitch, 90ms * place, 0.1) }
}

fn play_note(pitch: Int, delay: Duration, loudness: F64) {
  // After a reload, rivals may move before any click. Their notes would be held, and all sound at
  // once.
  if not options.has_sound or not window.navigator.user_activation.has_been_active { return }
  if @audio is none and window.supports("AudioContext") { @audio = AudioContext() }
  context = @audio else return
  start = context.current_time + F64(delay.ms()) / 1000.0
  pipe =
    OscillatorNode(context, frequency: 440.0 * 2.0.pow(F64(pitch - 69) / 12.0), type: :triangle)
  volume = GainNode(context)
  volume.gain.set_value_at_time(loudness, start)
  volume.gain.exponential_ramp_to_value_at_time(0.001, start + 0.6)
  pipe.connect(volume)
  volume.connect(context.destination)
  pipe.start(start)
  pipe.stop(start + 0.6)
}
