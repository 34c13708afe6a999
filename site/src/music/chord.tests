expect chord_count == 12 * Quality.all.size

test "a chord's notes wrap around the octave" {
  expect Chord { root: 7, quality: :seventh }.tones() == [7, 11, 2, 5]
  expect Chord { root: 11, quality: :half_diminished }.tones() == [11, 2, 5, 9]
}

test "A minor holds every A, C and E, and nothing else" {
  a_minor = Chord { root: 9, quality: :minor }
  two_octaves = List.filled_by(25, step => 57 + step)
  expect two_octaves.filter(pitch => a_minor.holds(pitch)) == [57, 60, 64, 69, 72, 76, 81]
}
