import ./helpers { a_minor, chord_named, tune }

test "a link's numbers keep their meaning" {
  var song = Song { melody: tune("A4-8"), bars: 1, tempo: 96, pattern: :held, chosen_key: a_minor }
  song.toggle_pin(1, chord_named("E7"))
  expect decode("1.96.held.21.1-28.A4-8") == song
  for (ending, meter, pickup) in [
    ("4-4.7", Meter.four_four, 7),
    ("3-4.2", Meter.three_four, 2),
    ("6-8.0", Meter.six_eight, 0),
  ] {
    expect decode("1.96.held.21.1-28.A4-8.{ending}") == Song { ..song, meter, pickup }
  }
}

test "a song reads back as it was written" (song: Song) { expect decode(encode(song)) == song }

test "a damaged code is refused" {
  code = each(
    "",
    "0.96.held...",
    "33.96.held...",
    "1.0.held...",
    "1.96.polka...",
    "1.96.held.24..",
    "1.96.held.-1..",
    "1.96.held..64-0.",
    "1.96.held..0-108.",
    "1.96.held..0.",
    "1.96.held...A4-",
    "1.96.held...A4-8.3-4",
    "1.96.held...A4-8..",
    "1.96.held...A4-8.5-4.0",
    "1.96.held...A4-8.4-4.8",
    "1.96.held...A4-8.3-4.6",
    "1.96.held...A4-8.6-8.6",
    "1.96.held...A4-8.3-4.-1",
    "1.96.held...A4-8.3-4.2.0",
  )
  expect decode(code) is none
}
