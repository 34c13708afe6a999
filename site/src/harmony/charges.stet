// The music theory that decides which charges a chord runs up. It's the same in every version.
import ../music/chord { Chord, PitchClass, Quality, pitch_class }
import ../music/key { Key }
import ../music/melody { Pitch }
import ./preferences { Charge }
import ./stated

// What's charged for a melody note over a chord. Its third, fifth and seventh are free.
pub fn note_charge(key: Key, chord: Chord, pitch: Pitch) -> Charge? {
  claim result == stated.note_row(key, chord, pitch)

  proof pitches_agree(key, chord, pitch)
  proof pitches_agree(key, chord, pitch - 1)
  proof pitches_agree(key, chord, pitch + 1)

  if pitch_class(pitch) == chord.root { return :root_note }
  if chord.holds(pitch) { return none }
  neighbors = [pitch - 1, pitch + 1].filter(neighbor => chord.holds(neighbor))
  if neighbors.is_empty() { return :outside_note }
  is_in_key = key.has_pitch(pitch) and neighbors.all(neighbor => key.has_pitch(neighbor))
  if is_in_key { :rubbing_note } else { :clashing_note }
}

// The code and the help mean the same by a note that's in a chord, or in a key.
proof fn pitches_agree(key: Key, chord: Chord, pitch: Int) {
  claim chord.holds(pitch) == stated.is_in_chord(chord, pitch)
  claim key.has_pitch(pitch) == stated.is_in_key(key, pitch)
}

// A minor key raises its seventh to make a major V, so that chord is at home in both modes.
fn is_native(key: Key, chord: Chord) -> Bool {
  claim result == not stated.is_outside_key(key, chord)

  key.has_chord(chord) or (key.degree(chord.root) == 7 and chord.quality is :major | :seventh)
}

// Whether the chord stands on one of the key's notes, a fifth above another.
fn is_applied_dominant(key: Key, chord: Chord) -> Bool {
  chord.quality is :major | :seventh and key.has_pitch(chord.root) and key.has_pitch(chord.root + 5)
}

// A minor key borrows only on its own roots. B minor suits A minor, but F♯ minor sounds lost there.
fn is_borrowed(key: Key, chord: Chord) -> Bool {
  key.parallel().has_chord(chord) and (key.mode is :major or key.has_pitch(chord.root))
}

pub fn role_charge(key: Key, chord: Chord) -> Charge {
  claim result == stated.place_row(key, chord)

  degree = key.degree(chord.root)
  if is_native(key, chord) {
    return if degree is 0 | 5 | 7 { :primary } else { :secondary }
  }

  if is_applied_dominant(key, chord) { return :applied }
  if is_borrowed(key, chord) { :borrowed } else { :remote }
}

pub table color_charge(quality: Quality) -> Charge {
  :major                           => :bright
  :minor                           => :dark
  :seventh                         => :dominant
  :major_seventh or :minor_seventh => :soft
  :minor_sixth or :suspended       => :aching
  :diminished or :half_diminished  => :tense
}

// How many semitones the root rises, leaving out octaves. A fall of a fifth is a rise of 5.
fn rise(from: Chord, to: Chord) -> PitchClass { pitch_class(to.root - from.root) }

table root_charge(rise: PitchClass) -> Charge {
  0       => :recolored
  1..=2   => :step_up
  3..=4   => :third_up
  5       => :fifth_down
  6       => :tritone
  7       => :fifth_up
  8..=9   => :third_down
  10..=11 => :step_down
}

// Some chords lean toward another. This is false if `from` does, and `to` isn't where it leans.
fn resolves(key: Key, from: Chord, to: Chord) -> Bool {
  claim result == not stated.is_left_unresolved(key, from, to)

  match from.quality {
    :seventh => rise(from, to) is 5 | 11 or is_deceptive(key, from, to)
    :major =>
      role_charge(key, from) != :applied or rise(from, to) == 5 or is_deceptive(key, from, to)
    :suspended => rise(from, to) == 0
    :diminished => rise(from, to) == 1
    :half_diminished => rise(from, to) is 1 | 5
    :minor | :major_seventh | :minor_seventh | :minor_sixth => true
  }
}

// A dominant may step up in place of falling a fifth: III to IV, V to vi, or ♭VII to I.
fn is_deceptive(key: Key, from: Chord, to: Chord) -> Bool {
  (key.degree(from.root), rise(from, to)) is (4, 1) | (7, 1 | 2) | (10, 2) and key.has_chord(to)
}

pub fn motion_charges(key: Key, from: Chord, to: Chord, crosses_bar: Bool) -> List<Charge> {
  if from == to {
    return [if crosses_bar { :held_over } else { :held }]
  }

  var charges: List<Charge> = [root_charge(rise(from, to))]
  if not resolves(key, from, to) { charges.push(:unresolved) }
  if not is_native(key, from) and not is_native(key, to) { charges.push(:adrift) }
  charges
}
