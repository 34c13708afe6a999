import ./helpers { tune }

fn songs_on(shelf: Shelf) -> List<Song> { shelf.lines().filter_map(line => line.song()) }

test "the shelf keeps every tune once, with the latest first" {
  var shelf = Shelf { current: Tune { id: "first" } }
  for tempo in 60..90 { shelf.save("{tempo}", Song { melody: tune("C4-2"), tempo }) }
  shelf.save("88", Song { melody: tune("C4-2"), tempo: 88 })
  shelf.save("sample", Song.of_sample(:twinkle))
  shelf.save("blank", Song {})
  tempos = songs_on(shelf).map(song => song.tempo)
  expect tempos.size == 30 and tempos[..3] == [88, 89, 87]
}

test "going back and forth between two tunes doesn't push a third out" {
  third = Song { melody: tune("G3-8") }
  var shelf = Shelf { current: Tune { id: "third", code: encode(third) } }
  for tempo in 100..110 {
    shelf.save("a", Song { melody: tune("A4-8"), tempo })
    shelf.save("b", Song { melody: tune("B4-8"), tempo })
  }

  expect songs_on(shelf)[2..] == [third]
}
