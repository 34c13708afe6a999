import ../helpers { chord_named, tune }

test "a song is known by its first six notes, or by its pins if it has none" {
  var song = Song { bars: 1 }
  expect describe(song) == "No notes · 1 bar"
  song.toggle_pin(7, chord_named("Fm6"))
  expect describe(song) == "Fm6 · 1 bar"
  song.toggle_pin(0, chord_named("Am"))
  expect describe(song) == "Am Fm6 · 1 bar, 1 pin"
  song.melody = tune("C4-1 D4-1 E4-1 F4-1 G4-1 A4-1 B4-1 C5-1")
  expect describe(song) == "C D E F G A · 1 bar, 1 pin"
}
