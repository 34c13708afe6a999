// What notes, chords and keys are called.
import ./chord { Chord, PitchClass, Quality, all_chords, pitch_class }
import ./key { Key, Mode, all_keys }

// A name is a place on the line of fifths, where F is -1, C is 0 and G is 1. That tells G♯, at 8,
// from A♭, at -4.
pub data NoteName { fifths: Int }

pub fn NoteName.pitch_class(self) -> PitchClass { pitch_class(@fifths.floor_mod(12) * 7) }

pub fn NoteName.text(self) -> Text {
  ["C", "G", "D", "A", "E", "B", "F"][@fifths.floor_mod(7)] + accidentals(@fifths)
}

fn accidentals(fifths: Int) -> Text {
  sharps = (fifths + 1).floor_div(7)
  if sharps < 0 { "♭".repeat(-sharps) } else { "♯".repeat(sharps) }
}

// How many letters there are up to a name, so from C it's 2 to any kind of E. A fifth is four.
spec fn letters_between(from: NoteName, to: NoteName) -> Int {
  (4 * (to.fifths - from.fifths)).floor_mod(7)
}

// How many letters up each interval of a chord goes. Six semitones are a diminished fifth.
const letters_spanned = [0, 1, 1, 2, 2, 3, 4, 4, 5, 5, 6, 6]

// Names beyond these two need a double flat or a double sharp.
const f_flat = -8
const b_sharp = 12

// Any twelve places in a row name each pitch once. This looks in those that start at `flattest`.
fn name_from(flattest: Int, pitch: PitchClass) -> NoteName {
  claim result.pitch_class() == pitch

  NoteName { fifths: flattest + (pitch * 7 - flattest).floor_mod(12) }
}

// Major keys run from D♭ to F♯, and minor keys from E♭ to G♯.
fn tonic_name(key: Key) -> NoteName {
  name_from(if key.mode is :major { -5 } else { -3 }, key.tonic)
}

pub fn key_name(key: Key) -> Text { "{tonic_name(key).text()} {key.mode.name}" }

pub fn name_in_key(key: Key, pitch: Int) -> NoteName {
  claim result.pitch_class() == pitch_class(pitch)

  // The scale has each letter once, in order from the tonic's.
  claim every letters, degree in key.mode.scale {
    key.degree(pitch) != degree or letters_between(tonic_name(key), result) == letters
  }

  // In a minor key, the note above the tonic is a lowered second, and not a raised tonic.
  claim if key.mode is :minor and key.degree(pitch) == 1 {
    letters_between(tonic_name(key), result) == 1
  }

  tonic = tonic_name(key).fifths
  if key.mode is :minor and key.degree(pitch) == 1 { return NoteName { fifths: tonic - 5 } }
  name_from((tonic - 4).clamp(f_flat, b_sharp - 11), pitch_class(pitch))
}

// Outside the key, diminished chords stand on raised notes, as in ♯iv°, and major chords stand on
// lowered ones, as in ♭VI.
table flattest_root(mode: Mode, quality: Quality) -> Int {
  :major | :diminished or :half_diminished          => -1
  :major | :minor or :minor_seventh or :minor_sixth => -3
  _      | _                                        => -5
}

// How many fifths the chord's root is above the tonic.
fn root_offset(key: Key, chord: Chord) -> Int {
  name_from(flattest_root(key.mode, chord.quality), key.degree(chord.root)).fifths
}

// A chord's flattest note is at most this many fifths below its root, which is a diminished fifth.
const reach_below_root = 6

// The root is named for its place in the key. One that's outside the scale takes its other name if
// a note would then need a double accidental.
fn root_name(key: Key, chord: Chord) -> NoteName {
  if key.has_pitch(chord.root) { return name_in_key(key, chord.root) }
  fifths = tonic_name(key).fifths + root_offset(key, chord)
  names = chord.tones().map(tone => name_from(fifths - reach_below_root, tone))
  if names.any(name => name.fifths < f_flat) { return NoteName { fifths: fifths + 12 } }
  if names.any(name => name.fifths > b_sharp) { return NoteName { fifths: fifths - 12 } }
  NoteName { fifths }
}

// The names of the chord's notes, from the root up.
pub fn tone_names(key: Key, chord: Chord) -> List<NoteName> {
  claim result.map(name => name.pitch_class()) == chord.tones()

  // A root that's in the scale is named as its row is labeled.
  claim if key.has_pitch(chord.root) { result[0] == name_in_key(key, chord.root) }

  flattest = root_name(key, chord).fifths - reach_below_root
  chord.tones().map(tone => name_from(flattest, tone))
}

// Every note is spelled from the root, as its third, fourth, fifth, sixth or seventh.
claim every key in all_keys {
  every chord in all_chords {
    every i, interval in chord.quality.intervals {
      letters_between(tone_names(key, chord)[0], tone_names(key, chord)[i])
        == letters_spanned[interval]
    }
  }
}

pub fn root_text(key: Key, chord: Chord) -> Text { root_name(key, chord).text() }

// A symbol such as "B♭maj7".
pub fn chord_name(key: Key, chord: Chord) -> Text { root_text(key, chord) + chord.quality.suffix }

// The chord's place in the key, such as "ii7" or "♭VI".
pub fn numeral(key: Key, chord: Chord) -> Text {
  offset = root_offset(key, chord)

  // A minor scale lies three fifths flatter than the major one.
  upper = accidentals(if key.mode is :major { offset } else { offset + 3 })
    + ["I", "V", "II", "VI", "III", "VII", "IV"][offset.floor_mod(7)]
  lower = upper.lower_ascii()
  match chord.quality {
    :major | :seventh | :major_seventh | :suspended => upper + chord.quality.suffix
    :minor => lower
    :minor_seventh => "{lower}7"
    :minor_sixth => "{lower}(6)"
    :diminished => "{lower}°"
    :half_diminished => "{lower}ø7"
  }
}

// A note of the melody, as the page shows it over a chord.
pub data NoteOverChord { name: NoteName, belongs: Bool }

// A note that's in the chord is spelled as the chord spells it, so the same piano key is G♯ over
// E major and A♭ over F minor.
pub fn note_over_chord(key: Key, chord: Chord, pitch: Int) -> NoteOverChord {
  claim result.belongs == tone_names(key, chord).has(result.name)

  // The name never misleads: it's the pitch that sounds, and it belongs just when that pitch does.
  claim result.name.pitch_class() == pitch_class(pitch)
  claim result.belongs == chord.holds(pitch)

  // Outside the chord, it has the key's name for it.
  claim result.belongs or result.name == name_in_key(key, pitch)

  match tone_names(key, chord).first_where(name => name.pitch_class() == pitch_class(pitch)) {
    some(name) => NoteOverChord { name, belongs: true }
    none => NoteOverChord { name: name_in_key(key, pitch), belongs: false }
  }
}
