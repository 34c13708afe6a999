// Writes an arrangement as a standard MIDI file, with a track for each voice.
import ../music/meter { Grid, Meter }
import ./arrangement { Sound, Voice }

const ticks_per_step = 48
const ticks_per_beat = 2 * ticks_per_step

const note_off = 0x80
const note_on = 0x90

// These are kinds of meta event.
const track_name = 0x03
const end_of_track = 0x2f
const set_tempo = 0x51
const time_signature = 0x58

// Every track lasts as long as the loop, so that a player which repeats the file keeps time.
pub fn write(sounds: [Sound], grid: Grid, tempo: Int) -> List<u8> {
  require sounds.all(sound => sound.start + sound.length <= grid.steps())

  var header = List<u8>()
  header.put_be16(1)  // In format 1, the tracks play together.
  header.put_be16(u16(1 + Voice.all.size))
  header.put_be16(ticks_per_beat)

  var file = chunk("MThd", header) + tempo_track(tempo, grid)
  for voice in Voice.all {
    file.append(voice_track(voice, sounds.filter(sound => sound.voice == voice), grid.steps()))
  }

  file
}

fn tempo_track(tempo: Int, grid: Grid) -> List<u8> {
  var microseconds_a_beat = List<u8>()
  microseconds_a_beat.put_be32(u32(60_000_000 / tempo))
  var events = meta_event(0, set_tempo, microseconds_a_beat[1..])

  // A pickup is a short bar of its own, counted in eighths.
  if grid.pickup > 0 {
    events.append(meta_event(0, time_signature, [u8(grid.pickup), 3, 12, 8]))
  }

  events.append(meta_event(grid.pickup, time_signature, signature(grid.meter)))
  track(events, grid.steps() - grid.pickup)
}

// These are the upper number, the lower as a power of two, the metronome's beat in 24ths of a
// quarter note, and how many 32nd notes make a quarter.
table signature(meter: Meter) -> [u8] {
  :four_four  => [4, 2, 24, 8]
  :three_four => [3, 2, 24, 8]
  :six_eight  => [6, 3, 36, 8]
}

data NoteEvent { step: Int, kind: Int, pitch: Int }

fn voice_track(voice: Voice, sounds: [Sound], steps: Int) -> List<u8> {
  var events = List<NoteEvent>()
  for sound in sounds {
    events.push(NoteEvent { step: sound.start, kind: note_on, pitch: sound.pitch })
    events.push(NoteEvent { step: sound.start + sound.length, kind: note_off, pitch: sound.pitch })
  }

  // Notes end before others begin, or a repeated note would be cut off as it started.
  events.sort_by(event => (event.step, event.kind))

  velocity: u8 = if voice is :lead { 100 } else { 68 }
  var bytes = meta_event(0, track_name, voice.name), last_step = 0
  for event in events {
    bytes.append(delay(event.step - last_step))
    bytes.extend([u8(event.kind + Int(voice)), u8(event.pitch), velocity])
    last_step = event.step
  }

  track(bytes, steps - last_step)
}

fn track(events: [u8], closing_rest: Int) -> List<u8> {
  chunk("MTrk", concat([events, meta_event(closing_rest, end_of_track, [])]))
}

fn meta_event(steps_before: Int, kind: u8, body: [u8]) -> List<u8> {
  concat([delay(steps_before), [0xff, kind, u8(body.size)], body])
}

// Each event begins with the time since the one before.
fn delay(steps: Int) -> List<u8> { variable_length(steps * ticks_per_step) }

fn chunk(name: Str, body: [u8]) -> List<u8> {
  var bytes = concat([name])
  bytes.put_be32(u32(body.size))
  bytes.extend(body)
  bytes
}

// Seven bits go in each byte, highest first, and the top bit says that another byte follows.
fn variable_length(number: Int) -> List<u8> {
  var bytes: List<u8> = [u8(number % 128)], rest = number / 128
  while rest > 0 {
    bytes.insert(0, u8(128 + rest % 128))
    rest /= 128
  }

  bytes
}
