import ../helpers { tune }
import ./meter { Grid }
import ./notation

test "a new note cuts into the ones that it overlaps" {
  var melody = tune("C4-4 D4-1 E4-3")
  melody.add(Note { start: 3, length: 3, pitch: 67 })
  expect notation.write(melody) == "C4-3_G4-3_E4-2"
}

test "a note in the middle of a longer one splits it" {
  var melody = tune("C4-8")
  melody.add(Note { start: 2, length: 1, pitch: 62 })
  expect notation.write(melody) == "C4-2_D4-1_C4-5"
}

test "removing a note leaves its repeats, and a note that isn't there removes nothing" {
  var melody = tune("C4-2 C4-2 C4-2 D4-2")
  melody.remove(Note { start: 2, length: 2, pitch: 60 })
  melody.remove(Note { start: 6, length: 2, pitch: 60 })
  expect notation.write(melody) == "C4-2_r-2_C4-2_D4-2"
}

test "a note that's held across two half bars is in both" {
  (melody, grid) = (tune("r-3 E4-3"), Grid { bars: 2 })
  expect grid.notes_in(melody, 0) == [Note { start: 3, length: 1, pitch: 64 }]
  expect grid.notes_in(melody, 1) == [Note { start: 4, length: 2, pitch: 64 }]
  expect grid.notes_in(melody, 2).is_empty()
}

test "each step sounds the last note that was put over it" (notes: List<Note>) {
  var melody = Melody()
  for note in notes { melody.add(note) }
  for step in 0..max_steps {
    expect melody.note_at(step)?.pitch == notes.last_where(note => note.covers(step))?.pitch
  }
}

test "a tune is the same in another key, but not with another rhythm, interval or note" {
  melody = tune("C4-2 r-1 E4-1")
  expect melody.is_same_tune(melody) and melody.is_same_tune(tune("A3-2 r-1 Cs4-1"))
  other = tune(each("", "D4-2", "D4-2 Fs4-1", "D4-2 r-1 F4-1", "D4-2 r-1 Fs4-2", "A5-2 r-1 A5-1"))
  expect not melody.is_same_tune(other) and not other.is_same_tune(melody)
}
