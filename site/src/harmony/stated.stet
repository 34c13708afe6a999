// What the help's words mean, for the claims to hold the code to.
//
// This is written from the help, and it mustn't call the code that it checks, or one slip would
// change both. If a word of the help changes, so does this.
import ../music/chord { Chord }
import ../music/key { Key, Mode }
import ../music/melody { Melody, Pitch, max_steps }
import ../music/meter { Grid, Meter }
import ./preferences { Charge, Style }

// How many semitones it is from `low` up to `high`, leaving out octaves.
spec fn up(low: Int, high: Int) -> Int { (high - low).floor_mod(12) }

spec fn is_in_scale(tonic: Int, mode: Mode, pitch: Int) -> Bool {
  match mode {
    :major => up(tonic, pitch) is 0 | 2 | 4 | 5 | 7 | 9 | 11
    :minor => up(tonic, pitch) is 0 | 2 | 3 | 5 | 7 | 8 | 10
  }
}

pub spec fn is_in_key(key: Key, pitch: Int) -> Bool { is_in_scale(key.tonic, key.mode, pitch) }

spec fn fits_scale(tonic: Int, mode: Mode, chord: Chord) -> Bool {
  every interval in chord.quality.intervals { is_in_scale(tonic, mode, chord.root + interval) }
}

pub spec fn is_in_chord(chord: Chord, pitch: Int) -> Bool {
  any interval in chord.quality.intervals { up(chord.root, pitch) == interval }
}

// The row of "Holding the melody" that's true of a note, if there is one. "It rubs if it's a
// semitone from a note of the chord, and clashes instead if either of the two is outside the key."
pub spec fn note_row(key: Key, chord: Chord, pitch: Int) -> Charge? {
  opaque

  claim if result is some(row) { row.topic == :melody }

  if is_in_chord(chord, pitch) {
    return if up(chord.root, pitch) == 0 { :root_note } else { none }
  }

  (rubs_below, rubs_above) = (is_in_chord(chord, pitch - 1), is_in_chord(chord, pitch + 1))
  if not rubs_below and not rubs_above { return :outside_note }
  leaves_key = not is_in_key(key, pitch)
    or (rubs_below and not is_in_key(key, pitch - 1))
    or (rubs_above and not is_in_key(key, pitch + 1))
  if leaves_key { :clashing_note } else { :rubbing_note }
}

// "In 4/4, each chord's eighths count 4, 1, 2 and 1 times. In 3/4, the first chord's count 4, 1, 2
// and 1, and the second's 2 and 1. In 6/8, each chord's count 4, 1 and 2."
spec fn counts(meter: Meter) -> ([Int], [Int]) {
  match meter {
    :four_four => ([4, 1, 2, 1], [4, 1, 2, 1])
    :three_four => ([4, 1, 2, 1], [2, 1])
    :six_eight => ([4, 1, 2], [4, 1, 2])
  }
}

spec fn bar_length(meter: Meter) -> Int { counts(meter).0.size + counts(meter).1.size }

pub spec fn loop_length(grid: Grid) -> Int { grid.bars * bar_length(grid.meter) }

// "A pickup completes the last bar, so it sounds under that bar's chords, and counts by its place
// there."
pub spec fn times_counted(meter: Meter, pickup: Int, eighth: Int) -> Int {
  (first, second) = counts(meter)
  place = (eighth - pickup).floor_mod(bar_length(meter))
  if place < first.size { first[place] } else { second[place - first.size] }
}

// Which of the loop's chords an eighth sounds under, where bar 1's first is 0.
pub spec fn chord_over(grid: Grid, eighth: Int) -> Int {
  since_bar_1 = eighth - grid.pickup + if eighth < grid.pickup { loop_length(grid) } else { 0 }
  (bar, place) = (since_bar_1 / bar_length(grid.meter), since_bar_1 % bar_length(grid.meter))
  if place < counts(grid.meter).0.size { 2 * bar } else { 2 * bar + 1 }
}

// "A chord pays for one place in the key, the first that fits: in the key, the dominant of another
// chord, borrowed, or far. A minor key counts a major V as its own, and borrows only on its own
// roots." "The dominant of another chord is a major triad or a dominant seventh on one of the key's
// notes, a fifth above another."
pub spec fn place_row(key: Key, chord: Chord) -> Charge {
  opaque

  claim result is :primary | :secondary | :applied | :borrowed | :remote

  degree = up(key.tonic, chord.root)
  is_dominant = chord.quality is :major | :seventh
  if fits_scale(key.tonic, key.mode, chord) or (is_dominant and degree == 7) {
    return if degree is 0 | 5 | 7 { :primary } else { :secondary }
  }

  if is_dominant and is_in_key(key, chord.root) and is_in_key(key, chord.root - 7) {
    return :applied
  }

  is_borrowed = match key.mode {
    :major => fits_scale(key.tonic, :minor, chord)
    :minor => fits_scale(key.tonic, :major, chord) and is_in_key(key, chord.root)
  }

  if is_borrowed { :borrowed } else { :remote }
}

// The row for the kind of chord that its notes make.
pub spec fn kind_row(chord: Chord) -> Charge? {
  intervals = chord.quality.intervals
  if intervals == [0, 4, 7] { return :bright }
  if intervals == [0, 3, 7] { return :dark }
  if intervals == [0, 4, 7, 10] { return :dominant }
  if intervals == [0, 4, 7, 11] or intervals == [0, 3, 7, 10] { return :soft }
  if intervals == [0, 3, 7, 9] or intervals == [0, 5, 7] { return :aching }
  if intervals.has(6) { :tense } else { none }
}

// "Home is the key's own triad on the tonic, alone or with a seventh from the key."
pub spec fn is_home(key: Key, chord: Chord) -> Bool {
  chord.root == key.tonic and match key.mode {
    :major => chord.quality is :major | :major_seventh
    :minor => chord.quality is :minor | :minor_seventh
  }
}

// Home is "expected at bar 1's first chord. If the tune's last note is the tonic, it's also
// expected where that note starts, and at the first chord of each bar that it's held into."
pub spec fn expects_home(key: Key, melody: Melody, grid: Grid, half_bar: Int) -> Bool {
  bar_line = grid.pickup + half_bar / 2 * bar_length(grid.meter)
  half_bar == 0 or any note in melody.notes {
    is_held_into = half_bar % 2 == 0 and note.start < bar_line < note.start + note.length
    (chord_over(grid, note.start) == half_bar or is_held_into)
      and up(key.tonic, note.pitch) == 0
      and every other in melody.notes { other.start <= note.start }
  }
}

// "A dominant seventh, or the dominant of another chord, resolves by falling a fifth, or by
// stepping up into the key from its major third to its fourth, its fifth to its sixth, or its minor
// seventh to its tonic. A dominant seventh may also fall a semitone. A suspension resolves on its
// own root. A diminished fifth rises a semitone, and m7♭5 may also fall a fifth."
pub spec fn is_left_unresolved(key: Key, from: Chord, to: Chord) -> Bool {
  (rise, fall) = (up(from.root, to.root), up(to.root, from.root))
  degrees = (up(key.tonic, from.root), up(key.tonic, to.root))
  steps_into_key =
    degrees is (4, 5) | (7, 8) | (7, 9) | (10, 0) and fits_scale(key.tonic, key.mode, to)
  match from.quality {
    :seventh => not (fall == 7 or steps_into_key or fall == 1)
    :suspended => rise != 0
    :diminished => rise != 1
    :half_diminished => not (rise == 1 or fall == 7)
    else => place_row(key, from) == :applied and not (fall == 7 or steps_into_key)
  }
}

// The row for how the root moves between two different chords.
pub spec fn root_row(from: Chord, to: Chord) -> Charge {
  match (up(from.root, to.root), up(to.root, from.root)) {
    (0, 0) => :recolored
    (1 | 2, _) => :step_up
    (_, 1 | 2) => :step_down
    (3 | 4, _) => :third_up
    (_, 3 | 4) => :third_down
    (7, _) => :fifth_up
    (_, 7) => :fifth_down
    else => :tritone
  }
}

pub spec fn is_outside_key(key: Key, chord: Chord) -> Bool {
  place_row(key, chord) is not :primary | :secondary
}

spec fn price(row: Charge?, style: Style) -> Int {
  if row is some(charge) { charge.price(style) } else { 0 }
}

// "Following the last chord", where "a held chord pays only for being held", and "in 3/4,
// the same chord within the bar is free in every version".
pub spec fn moving_cost(
  key: Key,
  meter: Meter,
  style: Style,
  from: Chord,
  to: Chord,
  crosses_bar: Bool,
) -> Int {
  opaque

  if from == to {
    if meter == :three_four and not crosses_bar { return 0 }
    return price(if crosses_bar { :held_over } else { :held }, style)
  }

  price(root_row(from, to), style)
    + price(if is_left_unresolved(key, from, to) { :unresolved } else { none }, style)
    + price(
      if is_outside_key(key, from) and is_outside_key(key, to) { :adrift } else { none },
      style,
    )
}

// "The chord itself".
pub spec fn chord_cost(key: Key, style: Style, chord: Chord, is_home_expected: Bool) -> Int {
  opaque

  price(place_row(key, chord), style)
    + price(kind_row(chord), style)
    + price(if is_home_expected and not is_home(key, chord) { :away } else { none }, style)
}

// "Holding the melody", for an eighth note that counts once. A rest is free.
pub spec fn note_price(key: Key, style: Style, chord: Chord, pitch: Pitch?) -> Int {
  opaque

  if pitch is some(it) { price(note_row(key, chord, it), style) } else { 0 }
}

// "Those are for each eighth note that sounds."
pub spec fn eighth_cost(
  key: Key,
  style: Style,
  melody: Melody,
  grid: Grid,
  chord: Chord,
  eighth: Int,
) -> Int {
  if eighth < 0 or eighth >= max_steps { return 0 }
  times_counted(grid.meter, grid.pickup, eighth)
    * note_price(key, style, chord, melody.pitch_at(eighth))
}

// "A chord costs points for how it holds the melody, for what it is, and for how it follows the one
// before. The first chord follows the last, since the tune loops."
pub spec fn total_cost(key: Key, style: Style, melody: Melody, grid: Grid, chords: [Chord]) -> Int {
  range_list(0, chords.size).sum(i => share(key, style, melody, grid, chords, i))
}

// One half bar's part of that, with the move that leaves it.
pub spec fn share(
  key: Key,
  style: Style,
  melody: Melody,
  grid: Grid,
  chords: [Chord],
  i: Int,
) -> Int {
  if i < 0 or i >= chords.size { return 0 }
  next = if i + 1 < chords.size { chords[i + 1] } else { chords[0] }
  holding_cost(key, style, melody, grid, chords[i], i)
    + chord_cost(key, style, chords[i], expects_home(key, melody, grid, i))
    + moving_cost(key, grid.meter, style, chords[i], next, i % 2 == 1)
}

// What a chord pays in one half bar for the eighths that sound under it, wherever they are.
pub spec fn holding_cost(
  key: Key,
  style: Style,
  melody: Melody,
  grid: Grid,
  chord: Chord,
  i: Int,
) -> Int {
  range_list(0, loop_length(grid)).sum(eighth => if chord_over(grid, eighth) == i {
    eighth_cost(key, style, melody, grid, chord, eighth)
  } else {
    0
  })
}
