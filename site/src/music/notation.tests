expect parse("E4-2_r-1 Fs4-3")?.notes
  == [Note { start: 0, length: 2, pitch: 64 }, Note { start: 3, length: 3, pitch: 66 }]

test "text that isn't a tune is refused" {
  expect parse(each("E4", "E4-0", "E4--1", "H4-2", "Fs3-1", "As5-1", "-2", "r-256 C4-1")) is none
}

test "a melody reads back as it was written" (notes: List<Note>) {
  var tune = Melody()
  for note in notes { tune.add(note) }
  expect parse(write(tune)) == tune
}
