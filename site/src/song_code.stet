// A song as one line of text, for links and for the browser's storage.
//
// Dots separate its bars, tempo, pattern, key, pins and melody, as in "1.96.held.21.1-28.A4-8".
// Keys and chords are given by number, so people's links depend on the order of both lists.
//
// The meter and the pickup follow, as in ".3-4.2", unless the song is in 4/4 with no pickup. So any
// song that there could be before meters is written as it was then.
import ./music/chord { Chord, ChordId }
import ./music/key { all_keys }
import ./music/meter { Bars, Meter }
import ./music/notation
import ./song { HalfBarIndex, Song, Tempo }
import ./sound/arrangement { Pattern }

pub fn encode(song: Song) -> Text {
  key = if all_keys.find_where(it => it == song.chosen_key) is some(number) {
    "{number}"
  } else {
    ""
  }

  var pins = List<Text>()
  for index, pin in song.pins {
    if pin is some(chord) { pins.push("{index}-{chord.id()}") }
  }

  melody = notation.write(song.melody)
  code = "{song.bars}.{song.tempo}.{song.pattern.name}.{key}.{pins.join("_")}.{melody}"
  if song.meter is :four_four and song.pickup == 0 { return code }
  "{code}.{meter_code(song.meter)}.{song.pickup}"
}

fn meter_code(meter: Meter) -> Text { meter.label.replace("/", "-") }

pub fn decode(code: Str) -> Song? {
  var fields = code.split('.').list()
  if fields.size == 6 { fields += ["4-4", "0"] }
  [bars, tempo, pattern, key, pins, melody, meter_field, pickup_field] = fields else return none
  meter = try Meter.all.first_where(it => meter_code(it) == meter_field)
  pickup = try pickup_field.to_int()
  if pickup < 0 or pickup >= meter.steps { return none }

  var song = Song {
    melody: try notation.parse(melody),
    bars: try Bars.of(try bars.to_int()),
    meter,
    pickup,
    tempo: try Tempo.of(try tempo.to_int()),
    pattern: try Pattern.from_name(pattern),
  }

  if not key.is_empty() { song.chosen_key = try all_keys.get(try key.to_int()) }
  for pin in pins.replace("_", " ").words() {
    (index, some(id)) = pin.cut('-') else return none
    song.pins[try HalfBarIndex.of(try index.to_int())] =
      Chord.from_id(try ChordId.of(try id.to_int()))
  }

  song
}
