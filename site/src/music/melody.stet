// A tune, on a grid whose steps are eighth notes.

pub const max_bars = 32

// The longest bars are those of 4/4.
pub const max_steps = max_bars * 8

// The piano roll runs from the G below middle C to the A two octaves and a tone above it.
pub const lowest_pitch = 55
pub const highest_pitch = 81

pub type Pitch = Int where lowest_pitch <= it <= highest_pitch
pub type Step = Int where 0 <= it < max_steps
pub type Length = Int where 1 <= it <= max_steps

pub data Note { start: Step, length: Length, pitch: Pitch } where start + length <= max_steps

// The first step after the note.
pub fn Note.end(self) -> Int { @start + @length }

pub fn Note.covers(self, step: Int) -> Bool { @start <= step < @end() }

pub spec fn Note.overlaps(self, other: Note) -> Bool {
  @start < other.end() and other.start < @end()
}

// This is all of `whole` that comes before `cut`, or all that comes after it.
spec fn Note.is_remnant(self, whole: Note, cut: Note) -> Bool {
  is_before = @start == whole.start and @end() == min(whole.end(), cut.start)
  is_after = @start == max(whole.start, cut.end()) and @end() == whole.end()
  @pitch == whole.pitch and (is_before or is_after)
}

// The part of the note that sounds from step `from` up to step `to`, if there is one.
pub fn Note.within(self, from: Int, to: Int) -> Note? {
  claim every step: Int {
    (result is some(part) and part.covers(step)) == (@covers(step) and from <= step < to)
  }

  claim if result is some(part) { part.pitch == @pitch }

  (start, end) = (max(@start, from), min(@end(), to))
  if start >= end { return none }
  Note { start, length: end - start, pitch: @pitch }
}

pub type Melody { pub readonly notes: List<Note> }
  // The notes are in order, and only one sounds at a time.
  claim every later in 0..@notes.size {
    every earlier in 0..later { @notes[earlier].end() <= @notes[later].start }
  }

pub fn Melody.new() -> Melody { Melody { notes: [] } }

pub fn Melody.note_at(self, step: Int) -> Note? { @notes.first_where(note => note.covers(step)) }

// The pitch that sounds on a step, or none in a rest.
pub spec fn Melody.pitch_at(self, step: Int) -> Pitch? {
  claim every note in @notes {
    if note.covers(step) { result == note.pitch }
  }

  claim (result is none) == every note in @notes { not note.covers(step) }

  @notes.first_where(note => note.start <= step < note.start + note.length)?.pitch
}

// The part of the melody that sounds from step `from` up to step `to`.
pub fn Melody.within(self, from: Int, to: Int) -> Melody {
  claim result.notes == @notes.filter_map(note => note.within(from, to))
  claim every note in result.notes { from <= note.start and note.end() <= to }
  claim every step: Int {
    result.pitch_at(step) == if from <= step < to { @pitch_at(step) } else { none }
  }

  var notes = List<Note>()
  for note in @notes {
    if note.within(from, to) is some(part) { notes.push(part) }
  }

  Melody { notes }
}

// Adds a note, which takes the place of whatever sounded at the same time.
pub fn Melody.add(edit self, note: Note) {
  claim @notes.has(note)

  // Every other note stays whole, or loses only what's under the new one. No other appears.
  claim every other in old @notes { other.overlaps(note) or @notes.has(other) }
  claim every other: Note {
    @notes.has(other) == (other == note or any was in old @notes { other.is_remnant(was, note) })
  }

  // Outside the new note, the tune sounds as it did.
  claim every step: Int {
    @pitch_at(step) == if note.covers(step) { some(note.pitch) } else { old @pitch_at(step) }
  }

  @notes = @within(0, note.start).notes + [note] + @within(note.end(), max_steps).notes
}

pub fn Melody.remove(edit self, note: Note) {
  claim not @notes.has(note)

  // Every other note stays, and none appears.
  claim every other: Note { other == note or @notes.has(other) == old @notes.has(other) }

  @notes.retain(other => other != note)
}

// The same tune this many semitones higher, or none if a note would leave the roll.
pub fn Melody.transposed(self, semitones: Int) -> Melody? {
  claim (result is not none)
    == every note in @notes { lowest_pitch <= note.pitch + semitones <= highest_pitch }

  claim if result is some(moved) { moved.is_transposed_from(self, semitones) }

  var notes = List<Note>()
  for note in @notes {
    notes.push(Note { ..note, pitch: try Pitch.of(note.pitch + semitones) })
  }

  Melody { notes }
}

// It has the original's rhythm, and each of its notes is this many semitones higher.
pub spec fn Melody.is_transposed_from(self, original: Melody, semitones: Int) -> Bool {
  @notes.size == original.notes.size and every i, note in original.notes {
    @notes[i].start == note.start
      and @notes[i].length == note.length
      and @notes[i].pitch == note.pitch + semitones
  }
}

// Whether it's the other melody, in the same key or in another.
pub fn Melody.is_same_tune(self, other: Melody) -> Bool {
  (some(first), some(other_first)) = (@notes.first(), other.notes.first()) else return self == other
  other.transposed(first.pitch - other_first.pitch) == self
}
