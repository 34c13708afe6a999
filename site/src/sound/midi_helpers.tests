// Reads a standard MIDI file as another program would. It shares nothing with midi.stet, and fails
// the test if the file is malformed.

// `start` and `length` are in eighth notes.
pub data MidiNote { track: Text, channel: Int, start: Int, length: Int, pitch: Int }

// `track_ends` are in eighth notes too, and so is the time at which each of `meters` begins.
pub data MidiFile {
  microseconds_a_beat: Int? = none,
  meters: List<(Int, Text)> = [],
  notes: List<MidiNote> = [],
  track_ends: List<Int> = [],
}

// The start, length and pitch of each note in a track.
pub fn MidiFile.part(self, track: Str) -> List<(Int, Int, Int)> {
  notes = @notes.filter(note => note.track == track)
  notes.map(note => (note.start, note.length, note.pitch)).sorted()
}

// All that sounds under the melody at any time in a half bar, in semitones above C.
pub fn MidiFile.harmony(self, half_bar: Int) -> Set<Int> {
  (from, to) = (4 * half_bar, 4 * half_bar + 4)
  notes = @notes.filter(
    note => note.track != "lead" and note.start < to and from < note.start + note.length
  )
  Set.of(notes.map(note => note.pitch % 12))
}

data Reader { bytes: [u8], at: Int = 0 }

fn Reader.is_done(self) -> Bool { @at == @bytes.size }

fn Reader.next(edit self, count: Int) -> List<u8> {
  @at += count
  @bytes[@at - count..@at]
}

fn Reader.number(edit self, size: Int) -> Int {
  var number = 0
  for byte in @next(size) { number = number * 256 + byte }
  number
}

fn Reader.variable_number(edit self) -> Int {
  var number = 0
  loop {
    byte = @number(1)
    number = number * 128 + byte % 128
    if byte < 128 { return number }
  }
}

pub fn read_midi(bytes: [u8]) -> MidiFile {
  var reader = Reader { bytes }, file = MidiFile {}
  expect reader.next(4) == "MThd".bytes and reader.number(4) == 6
  expect reader.number(2) == 1  // The tracks play together.
  (tracks, ticks_a_beat) = (reader.number(2), reader.number(2))
  for _ in 0..tracks {
    expect reader.next(4) == "MTrk".bytes
    size = reader.number(4)
    file.read_track(reader.next(size), ticks_a_beat)
  }

  expect reader.is_done()

  // On a shared channel, one track's note would cut off another's.
  channels = Set.of(file.notes.map(note => note.channel))
  expect Set.of(file.notes.map(note => (note.channel, note.track))).size == channels.size
  file
}

fn MidiFile.read_track(edit self, bytes: [u8], ticks_a_beat: Int) {
  var reader = Reader { bytes }, track = "", now = 0, starts = Map<(Int, Int), Int>()
  loop {
    ticks = reader.variable_number()
    expect 2 * ticks % ticks_a_beat == 0
    now += 2 * ticks / ticks_a_beat
    status = reader.number(1)
    if status == 0xff {
      match (reader.number(1), reader.variable_number()) {
        (0x03, size) => track = reader.next(size).utf8_lossy()
        (0x51, 3) if now == 0 => @microseconds_a_beat = reader.number(3)
        (0x58, 4) => {
          signature = reader.next(4)
          @meters.push((now, "{signature[0]}/{1 << signature[1]}"))
        }
        (0x2f, 0) => break
        (kind, _) => panic("unexpected meta event {kind}")
      }

      continue
    }

    (channel, pitch, velocity) = (status % 16, reader.number(1), reader.number(1))
    expect status / 16 is 8 | 9 and pitch < 128 and velocity < 128
    expect channel != 9  // That one plays drums.
    if status / 16 == 9 and velocity > 0 {
      expect not starts.has((channel, pitch))
      starts[(channel, pitch)] = now
    } else {
      start = starts.swap_remove((channel, pitch)) else panic("{pitch} ends but never began")
      @notes.push(MidiNote { track, channel, start, length: now - start, pitch })
    }
  }

  expect reader.is_done() and starts.is_empty()
  @track_ends.push(now)
}
