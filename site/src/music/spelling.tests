import ../helpers { a_minor, c_major, chord_named }
import ./chord { all_chords }
import ./key { all_keys }

fn spelled(key: Key, chord: Chord) -> Text {
  "{numeral(key, chord)}: {tone_names(key, chord).map(name => name.text()).join(" ")}"
}

test "chords are spelled as a musician would" {
  expect spelled(c_major, chord_named("G7")) == "V7: G B D F"
  expect spelled(c_major, chord_named("A♭maj7")) == "♭VImaj7: A♭ C E♭ G"
  expect spelled(c_major, chord_named("F♯m7♭5")) == "♯ivø7: F♯ A C E"
  expect spelled(c_major, chord_named("Fm6")) == "iv(6): F A♭ C D"
  expect spelled(c_major, chord_named("Gsus4")) == "Vsus4: G C D"
  expect spelled(a_minor, chord_named("Dm7")) == "iv7: D F A C"
  expect spelled(a_minor, chord_named("F")) == "VI: F A C"
  expect spelled(a_minor, chord_named("G♯dim")) == "♯vii°: G♯ B D"
}

test "a note takes its spelling from the chord that holds it" {
  expect note_over_chord(c_major, chord_named("E"), 68).name.text() == "G♯"
  expect note_over_chord(c_major, chord_named("Fm"), 68).name.text() == "A♭"
}

test "in every key, the printed names agree with what's marked as belonging" {
  key = all_keys[each(0..24)]
  expect Set.of(all_chords.map(chord => chord_name(key, chord))).size == all_chords.size
  for chord in all_chords {
    names = tone_names(key, chord).map(name => name.text())
    expect names[0] == root_text(key, chord)
    for pitch in 60..72 {
      shown = note_over_chord(key, chord, pitch)
      expect shown.belongs == names.has(shown.name.text())

      // Only a chord on a note of the scale may need a double sharp or flat.
      longest = if shown.belongs and key.has_pitch(chord.root) { 3 } else { 2 }
      expect shown.name.text().char_count() <= longest
    }
  }
}
