import codec
import ../music/chord { Chord }
import ../music/melody { Melody, Note, max_bars }
import ../music/meter { Grid }
import ../song { Song, Tempo }
import ./arrangement { Pattern, arrange }
import ./midi_helpers { read_midi }

// These are examples from the MIDI file specification.
expect [0, 0x7f, 0x80, 0x2000, 0x4000].map(n => codec.hex(variable_length(n)))
  == ["00", "7f", "8100", "c000", "818000"]

test "a repeated note over a bass note is written byte for byte" {
  sounds = [
    Sound { voice: :lead, pitch: 60, start: 2, length: 1 },
    Sound { voice: :lead, pitch: 60, start: 1, length: 1 },
    Sound { voice: :bass, pitch: 48, start: 0, length: 4 },
  ]
  expected = """
    4d546864 00000006 0001 0004 0060
    4d54726b 00000014 00ff510307a120 00ff580404021808 8300ff2f00
    4d54726b 0000001d 00ff03046c656164 30903c64 30803c64 00903c64 30803c64 8170ff2f00
    4d54726b 0000000d 00ff03046b657973 8300ff2f00
    4d54726b 00000016 00ff030462617373 00923044 8140823044 8140ff2f00
    """
  expect codec.hex(write(sounds, Grid { bars: 1 }, 120)) == expected.words().list().join("")
}

test "any melody reads back unaltered, over its chords and at its tempo" (
  notes: List<Note>,
  drawn: List<Chord>,
  last: Chord,
  pattern: Pattern,
  tempo: Tempo,
) {
  var melody = Melody()
  for note in notes { melody.add(note) }
  grid = Grid { bars: max_bars }
  chords = List.filled_by(grid.half_bar_count(), i => drawn.get(i) else last)
  file = read_midi(write(arrange(melody, chords, grid, pattern), grid, tempo))
  expect file.microseconds_a_beat == 60_000_000 / tempo
  expect file.part("lead")
    == melody.notes.map(note => (Int(note.start), Int(note.length), Int(note.pitch)))
  if pattern == :silent {
    expect file.notes.size == melody.notes.size
    return
  }

  for i, chord in chords {
    expect file.harmony(i) == Set.of(chord.tones().map(tone => Int(tone)))
  }

  expect file.part("bass").map(note => note.2 % 12) == chords.map(chord => Int(chord.root))
}

test "every track of any song lasts as long as its loop, and the lead is the loop's melody" (
  song: Song,
  chord: Chord,
) {
  sounds = arrange(song.heard(), List.filled(2 * song.bars, chord), song.grid(), song.pattern)
  file = read_midi(write(sounds, song.grid(), song.tempo))
  loop_end = song.bars * if song.meter == :four_four { 8 } else { 6 }
  expect file.track_ends == [loop_end, loop_end, loop_end, loop_end]
  expect file.part("lead") == song.melody.notes
    .filter(note => note.start < loop_end)
    .map(note => (Int(note.start), min(note.length, loop_end - note.start), Int(note.pitch)))
}

test "the file states the meter, with a pickup as a short bar of its own" {
  (meter, label) =
    each((Meter.four_four, "4/4"), (Meter.three_four, "3/4"), (Meter.six_eight, "6/8"))
  expect read_midi(write([], Grid { bars: 1, meter }, 100)).meters == [(0, label)]
  for pickup in 1..meter.steps {
    file = read_midi(write([], Grid { bars: 1, meter, pickup }, 100))
    expect file.meters == [(0, "{pickup}/8"), (pickup, label)]
    expect file.microseconds_a_beat == 600_000
  }
}
