// A song as one line of text, for links and for the browser's storage.
//
// Dots separate its bars, tempo, pattern, key, pins and melody, as in "1.96.held.21.1-28.A4-8".
// Keys and chords are given by number, so people's links depend on the order of both lists.
import ./music/chord { Chord, ChordId }
import ./music/key { all_keys }
import ./music/notation
import ./song { Bars, HalfBarIndex, Song, Tempo }
import ./sound/arrangement { Pattern }

pub fn encode(song: Song) -> Text {
  key = if all_keys.find_where(it => it == song.chosen_key) is some(number) {
    "{number}"
  } else {
    ""
  }

  var pins = List<Text>()
  for index, pin in song.pins {
    if pin is some(chord) { pins.push("{index}-{chord.id()}") }
  }

  "{song.bars}.{song.tempo}.{song.pattern.name}.{key}.{pins.join("_")}.{notation.write(song.melody)}"
}

pub fn decode(code: Str) -> Song? {
  [bars, tempo, pattern, key, pins, melody] = code.split('.').list() else return none
  var song = Song {
    melody: try notation.parse(melody),
    bars: try Bars.of(try bars.to_int()),
    tempo: try Tempo.of(try tempo.to_int()),
    pattern: try Pattern.from_name(pattern),
  }

  if not key.is_empty() { song.chosen_key = try all_keys.get(try key.to_int()) }
  for pin in pins.replace("_", " ").words() {
    (index, some(id)) = pin.cut('-') else return none
    song.pins[try HalfBarIndex.of(try index.to_int())] =
      Chord.from_id(try ChordId.of(try id.to_int()))
  }

  song
}
