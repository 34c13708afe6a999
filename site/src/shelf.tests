import ./helpers { tune }

test "the shelf keeps the twenty newest songs, each once" {
  var shelf = Shelf {}
  for tempo in 60..90 { shelf.put_away(Song { melody: tune("C4-2"), tempo }) }
  shelf.put_away(Song { melody: tune("C4-2"), tempo: 88 })
  shelf.put_away(Song.of_sample(:twinkle))
  tempos = shelf.earlier_songs().map(song => song.tempo)
  expect tempos.size == 20 and tempos[..3] == [88, 89, 87]
}
