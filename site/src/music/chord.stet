// The chords that the page can choose from, and which notes each one holds.

// A note without its octave, in semitones above C.
pub type PitchClass = Int where 0 <= it < 12

// Pitches are MIDI numbers, so middle C is 60.
pub fn pitch_class(pitch: Int) -> PitchClass { pitch.floor_mod(12) }

// The intervals are in semitones above the root.
pub table Quality | suffix: Str | label: Str         | intervals: [PitchClass] {
  major           | ""          | "major"            | [0, 4, 7]
  minor           | "m"         | "minor"            | [0, 3, 7]
  seventh         | "7"         | "dominant seventh" | [0, 4, 7, 10]
  major_seventh   | "maj7"      | "major seventh"    | [0, 4, 7, 11]
  minor_seventh   | "m7"        | "minor seventh"    | [0, 3, 7, 10]
  minor_sixth     | "m6"        | "minor sixth"      | [0, 3, 7, 9]
  suspended       | "sus4"      | "suspended fourth" | [0, 5, 7]
  diminished      | "dim"       | "diminished"       | [0, 3, 6]
  half_diminished | "m7♭5"      | "half-diminished"  | [0, 3, 6, 10]
}

pub data Chord { root: PitchClass, quality: Quality }

// The chord's notes, from the root up.
pub fn Chord.tones(self) -> List<PitchClass> {
  @quality.intervals.map(interval => pitch_class(@root + interval))
}

// Whether a pitch belongs to the chord, in whatever octave.
pub fn Chord.holds(self, pitch: Int) -> Bool {
  claim result == @tones().has(pitch_class(pitch))

  @quality.intervals.has(pitch_class(pitch_class(pitch) - @root))
}

pub fn Chord.transposed(self, semitones: Int) -> Chord {
  // It holds a note that has moved with it just when it held that note before.
  claim every pitch in 0..12 {
    result.holds(pitch + semitones.floor_mod(12)) == @holds(pitch)
  }

  Chord { ..self, root: pitch_class(@root + semitones) }
}

// There are nine qualities on each of twelve roots.
pub const chord_count = 108

// The search and its tables know a chord by its number.
pub type ChordId = Int where 0 <= it < chord_count

pub fn Chord.from_id(id: ChordId) -> Chord {
  Chord { root: id % 12, quality: Quality.all[id / 12] }
}

pub fn Chord.id(self) -> ChordId {
  // Every chord has a number, so a search of the numbers leaves none out.
  claim Chord.from_id(result) == self

  Int(@quality) * 12 + @root
}

pub const all_chords: List<Chord> = List.filled_by(chord_count, id => Chord.from_id(id))
