import ../helpers { tune }
import ./meter { Grid }
import ./notation

test "a new note cuts into the ones that it overlaps" {
  var melody = tune("C4-4 D4-1 E4-3")
  melody.add(Note { start: 3, length: 3, pitch: 67 })
  expect notation.write(melody) == "C4-3_G4-3_E4-2"
}

test "a note in the middle of a longer one splits it" {
  var melody = tune("C4-8")
  melody.add(Note { start: 2, length: 1, pitch: 62 })
  expect notation.write(melody) == "C4-2_D4-1_C4-5"
}

test "removing a note leaves its repeats, and a note that isn't there removes nothing" {
  var melody = tune("C4-2 C4-2 C4-2 D4-2")
  melody.remove(Note { start: 2, length: 2, pitch: 60 })
  melody.remove(Note { start: 6, length: 2, pitch: 60 })
  expect notation.write(melody) == "C4-2_r-2_C4-2_D4-2"
}

test "a note that's held across two half bars is in both" {
  (melody, grid) = (tune("r-3 E4-3"), Grid { bars: 2 })
  expect grid.notes_in(melody, 0) == [Note { start: 3, length: 1, pitch: 64 }]
  expect grid.notes_in(melody, 1) == [Note { start: 4, length: 2, pitch: 64 }]
  expect grid.notes_in(melody, 2).is_empty()
}

test "each step sounds the last note that was put over it" (notes: List<Note>) {
  var melody = Melody()
  for note in notes { melody.add(note) }
  for step in 0..max_steps {
    expect melody.note_at(step)?.pitch == notes.last_where(note => note.covers(step))?.pitch
  }
}
