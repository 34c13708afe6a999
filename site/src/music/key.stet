// Keys, and how a melody's key is estimated.
import ./chord { Chord, PitchClass, pitch_class }
import ./melody { Melody }

// A profile says how likely a tune is to sound each semitone above its tonic. These are Aarden's
// percentages for folk songs, as ten times their logarithms, so that adding them multiplies the
// odds.
const major_profile = [29, -19, 27, -18, 30, 24, -12, 31, -19, 21, -15, 16]
const minor_profile = [29, -3, 26, 28, -4, 27, -4, 29, 15, 7, 20, 6]

pub table Mode | scale: [PitchClass]    | profile: [Int; 12] {
  major        | [0, 2, 4, 5, 7, 9, 11] | major_profile
  minor        | [0, 2, 3, 5, 7, 8, 10] | minor_profile
}

pub data Key { tonic: PitchClass, mode: Mode }

pub const all_keys: List<Key> =
  Mode.all.flat_map(mode => List.filled_by(12, tonic => Key { tonic, mode }))

// How many semitones a pitch is above the tonic, leaving out octaves.
pub fn Key.degree(self, pitch: Int) -> PitchClass { pitch_class(pitch_class(pitch) - @tonic) }

pub fn Key.has_pitch(self, pitch: Int) -> Bool { @mode.scale.has(@degree(pitch)) }

pub fn Key.has_chord(self, chord: Chord) -> Bool {
  chord.quality.intervals.all(interval => @has_pitch(chord.root + interval))
}

pub fn Key.home(self) -> Chord {
  Chord { root: @tonic, quality: if @mode is :major { :major } else { :minor } }
}

// The key with the same tonic and the other mode.
pub fn Key.parallel(self) -> Key {
  Key { tonic: @tonic, mode: if @mode is :major { :minor } else { :major } }
}

pub fn Key.transposed(self, semitones: Int) -> Key {
  Key { ..self, tonic: pitch_class(@tonic + semitones) }
}

// Tunes tend to begin in the tonic's chord, and to end on the tonic. A tune that's still being
// entered may stop anywhere, so its ending mustn't count for much.
const opening_bonus = 30
const ending_bonus = 35

fn Key.score(self, melody: Melody) -> Int {
  var total = melody.notes.sum(note => note.length * @mode.profile[@degree(note.pitch)])
  if melody.notes.first() is some(note) and @home().holds(note.pitch) { total += opening_bonus }
  if melody.notes.last() is some(note) and @degree(note.pitch) == 0 { total += ending_bonus }
  total
}

// The key that the melody suggests most strongly. An empty one is in C major.
pub fn estimate_key(melody: Melody) -> Key {
  var best = Key { tonic: 0, mode: :major }
  for key in all_keys {
    if key.score(melody) > best.score(melody) { best = key }
  }

  best
}
