import ../helpers { chord_named, tune }
import ../music/chord { all_chords }

fn played(sounds: [Sound]) -> List<(Int, Int, Int)> {
  sounds.map(sound => (sound.start, sound.length, sound.pitch))
}

test "held chords have the root in the bass, and move by small steps" {
  sounds = arrange(tune("r-1 E5-6"), [chord_named("C"), chord_named("G7")], :held)
  expect played(sounds.filter(sound => sound.voice == :lead)) == [(1, 6, 76)]
  expect played(sounds.filter(sound => sound.voice == :bass)) == [(0, 4, 48), (4, 4, 43)]
  expect sounds.filter(sound => sound.voice == :keys).map(sound => sound.pitch)
    == [55, 60, 64, 53, 59, 62]
}

test "each pattern sounds every note of every chord" {
  pattern = each(Pattern.flowing, Pattern.held, Pattern.bouncing)
  for chord in all_chords {
    heard = accompany(chord, 0, pattern).map(sound => pitch_class(sound.pitch))
    expect Set.of(heard) == Set.of(chord.tones())
  }
}

expect accompany(chord_named("C"), 0, :silent).is_empty()
