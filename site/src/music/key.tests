import ../helpers { tune }
import ./melody { Note }
import ./samples { Sample }
import ./spelling { key_name }

expect key_name(estimate_key(Melody())) == "C major"

test "the sample tunes are heard in their own keys" {
  expect Sample.all.map(sample => key_name(estimate_key(sample.melody())))
    == ["F major", "G major", "F major", "A minor", "E♭ major", "G major", "C major"]
}

test "the same notes are major or minor by where they come to rest" {
  expect key_name(estimate_key(tune("E4-2 A4-2 G4-2 C4-2"))) == "C major"
  expect key_name(estimate_key(tune("E4-2 C4-2 G4-2 A4-2"))) == "A minor"
}

test "a scale is heard in its own key" {
  key = Key { tonic: each(0..12), mode: each(Mode.major, Mode.minor) }
  var melody = Melody()
  for start, degree in key.mode.scale.reversed() {
    melody.add(Note { start, length: 1, pitch: 60 + pitch_class(key.tonic + degree) })
  }

  expect estimate_key(melody) == key
}

test "an unfinished tune isn't taken to end on its tonic" {
  expect key_name(estimate_key(tune("F4-2 F4-2 C5-2 C5-2"))) == "F major"
}
