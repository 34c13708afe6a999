// What a press or a drag in the piano roll does to the melody.
import ./music/melody { Length, Melody, Note, Pitch, Step, highest_pitch, lowest_pitch }
import ./song { Song }

// A place in the roll. Near the end of a step is where a note's tail can be caught.
pub data Spot { step: Step, pitch: Pitch, is_near_end: Bool = false }

const rows = highest_pitch - lowest_pitch + 1

// `across` and `down` are fractions of the roll's size. A drag that leaves it stays at its edge.
pub fn Spot.at(across: F64, down: F64, steps: Length) -> Spot {
  position = across * F64(steps)
  step = position.floor().to_int_clamped(0, steps - 1)
  row = (down * F64(rows)).floor().to_int_clamped(0, rows - 1)
  Spot { step, pitch: highest_pitch - row, is_near_end: position - F64(step) > 0.6 }
}

// The spot that's this far along and up, or as near to it as a loop of this many steps allows.
pub fn Spot.moved(self, along: Int, up: Int, steps: Length) -> Spot {
  Spot {
    step: (@step + along).clamp(0, steps - 1),
    pitch: (@pitch + up).clamp(lowest_pitch, highest_pitch),
  }
}

pub type Grip = nothing | body | tail

// `note` is the one that was pressed, or if there was none, the one that a click would add.
pub type Gesture { pub readonly grip: Grip, pub readonly note: Note, from: Spot, to: Spot? = none }

pub fn Gesture.begin(song: Song, at: Spot, usual_length: Length) -> Gesture {
  if song.heard().note_at(at.step) is some(note) and note.pitch == at.pitch {
    is_on_tail = at.is_near_end and at.step == note.end() - 1
    return Gesture { grip: if is_on_tail { :tail } else { :body }, note, from: at }
  }

  // A new note stops short of the next one, so that a click doesn't wipe out what follows it.
  limit = song.heard().notes.first_where(note => note.start > at.step)?.start else song.steps()
  length = min(usual_length, limit - at.step)
  Gesture { grip: :nothing, note: Note { start: at.step, length, pitch: at.pitch }, from: at }
}

pub fn Gesture.drag_to(edit self, spot: Spot) {
  // A new note keeps its usual length until the pointer leaves its first step.
  if @grip is :nothing and @to is none and spot.step == @from.step { return }
  @to = spot
}

pub fn Gesture.pitch(self) -> Pitch {
  if @grip is :body and @to is some(to) { to.pitch } else { @note.pitch }
}

// The note that the gesture leaves in a loop of this many steps. A click on a note leaves none.
pub fn Gesture.outcome(self, steps: Length) -> Note? {
  to = @to else return if @grip is :nothing { @note } else { none }
  match @grip {
    :nothing => Note {
      ..@note,
      start: min(@from.step, to.step),
      length: (to.step - @from.step).abs() + 1,
    }
    :body => Note {
      ..@note,
      start: (@note.start + to.step - @from.step).clamp(0, steps - @note.length),
      pitch: to.pitch,
    }
    :tail => Note { ..@note, length: max(1, to.step + 1 - @note.start) }
  }
}

pub fn Gesture.apply(self, edit song: Song) {
  // Editing the melody never disturbs a pin.
  claim identical(song, Song { ..old song, melody: song.melody })

  // The whole note goes, even if some of it is past the end of the loop.
  if @grip != :nothing and song.melody.note_at(@note.start) is some(whole) {
    song.melody.remove(whole)
  }

  if @outcome(song.steps()) is some(note) { song.melody.add(note) }
}
