// What a press or a drag in the piano roll does to the melody.
import ./music/melody { Length, Melody, Note, Pitch, Step, highest_pitch, lowest_pitch }
import ./song { Song }

// A place in the roll. Near the end of a step is where a note's tail can be caught.
pub data Spot { step: Step, pitch: Pitch, is_near_end: Bool = false }

const rows = highest_pitch - lowest_pitch + 1

// `across` and `down` are fractions of the roll's size. A drag that leaves it stays at its edge.
pub fn Spot.at(across: F64, down: F64, steps: Length) -> Spot {
  position = across * F64(steps)
  step = position.floor().to_int_clamped(0, steps - 1)
  row = (down * F64(rows)).floor().to_int_clamped(0, rows - 1)
  Spot { step, pitch: highest_pitch - row, is_near_end: position - F64(step) > 0.6 }
}

// The spot that's this far along and up, or as near to it as a loop of this many steps allows.
pub fn Spot.moved(self, along: Int, up: Int, steps: Length) -> Spot {
  Spot {
    step: (@step + along).clamp(0, steps - 1),
    pitch: (@pitch + up).clamp(lowest_pitch, highest_pitch),
  }
}

pub type Grip = nothing | body | tail

// `note` is the one that was pressed, or if there was none, the one that a click would add.
pub type Gesture { pub readonly grip: Grip, pub readonly note: Note, from: Spot, to: Spot? = none }

pub fn Gesture.begin(song: Song, at: Spot, usual_length: Length) -> Gesture {
  // A press takes hold of a note just when it's on one, and never of a note somewhere else.
  claim (result.grip != :nothing) == (song.heard().pitch_at(at.step) == at.pitch)
  claim result.note.covers(at.step) and result.note.pitch == at.pitch

  // It holds the whole note as it was entered, with any part that's in a removed bar.
  claim result.grip == :nothing or song.melody.notes.has(result.note)

  if at.step < song.steps()
      and song.melody.note_at(at.step) is some(note)
      and note.pitch == at.pitch {
    is_on_tail = at.is_near_end and at.step == min(note.end(), song.steps()) - 1
    return Gesture { grip: if is_on_tail { :tail } else { :body }, note, from: at }
  }

  // A new note stops short of the next one, so that a click doesn't wipe out what follows it.
  limit = song.heard().notes.first_where(note => note.start > at.step)?.start else song.steps()
  length = min(usual_length, limit - at.step)
  Gesture { grip: :nothing, note: Note { start: at.step, length, pitch: at.pitch }, from: at }
}

pub fn Gesture.drag_to(edit self, spot: Spot) {
  // A new note keeps its usual length until the pointer leaves its first step.
  if @grip is :nothing and @to is none and spot.step == @from.step { return }
  @to = spot
}

pub fn Gesture.pitch(self) -> Pitch {
  if @grip is :body and @to is some(to) { to.pitch } else { @note.pitch }
}

// The note that the gesture leaves in a loop of this many steps. A click on a note leaves none.
pub fn Gesture.outcome(self, steps: Length) -> Note? {
  claim (result is none) == (@grip != :nothing and @to is none)

  // A note that's moved keeps its length, and one that's stretched keeps its start and its pitch.
  claim if @grip == :body and result is some(moved) { moved.length == @note.length }
  claim if @grip == :tail and result is some(stretched) {
    stretched.start == @note.start and stretched.pitch == @note.pitch
  }

  // A tail that's pulled to the loop's end makes its note no shorter.
  claim if @grip == :tail and @to?.step == steps - 1 and result is some(stretched) {
    stretched.length >= @note.length
  }

  // A drag inside the loop reaches no further into the removed bars than its note already did.
  claim if @from.step < steps and @to is some(to) and to.step < steps and result is some(left) {
    left.end() <= max(steps, @note.end())
  }

  // A note that's held past the loop's end can't go further right, and its tail is at that end.
  to = @to else return if @grip is :nothing { @note } else { none }
  match @grip {
    :nothing => Note {
      ..@note,
      start: min(@from.step, to.step),
      length: (to.step - @from.step).abs() + 1,
    }
    :body => Note {
      ..@note,
      start: (@note.start + to.step - @from.step).clamp(0, max(steps - @note.length, @note.start)),
      pitch: to.pitch,
    }
    :tail if to.step == steps - 1 and @note.end() > steps => @note
    :tail => Note { ..@note, length: max(1, to.step + 1 - @note.start) }
  }
}

spec fn Gesture.holds(self, note: Note) -> Bool { @grip != :nothing and note == @note }

pub fn Gesture.apply(self, edit song: Song) {
  // Editing the melody never disturbs a pin.
  claim identical(song, Song { ..old song, melody: song.melody })

  // The only notes that change are the one that was pressed, and those that its outcome lands on.
  spec landed = @outcome(old song.steps())
  claim every note in old song.melody.notes {
    song.melody.notes.has(note) or @holds(note) or (landed is some(it) and it.overlaps(note))
  }

  // The outcome sounds where it lands, the pressed note leaves a rest, and nothing else is new.
  claim every step: Int {
    song.melody.pitch_at(step)
      == if landed is some(it) and it.covers(step) {
        some(it.pitch)
      } else if any note in old song.melody.notes { @holds(note) and note.covers(step) } {
        none
      } else {
        old song.melody.pitch_at(step)
      }
  }

  if @grip != :nothing { song.melody.remove(@note) }
  if @outcome(song.steps()) is some(note) { song.melody.add(note) }
}
