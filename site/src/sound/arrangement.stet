// Turns a melody and its chords into the notes that are played.
import ../music/chord { Chord, pitch_class }
import ../music/melody { Melody, Note }
import ../music/meter { Grid, Span }

pub type Voice = lead | keys | bass

// `start` and `length` are in steps.
pub data Sound { voice: Voice, pitch: Int, start: Int, length: Int }

// The accompanist has a finger for the bass, three for the chord, and a thumb for a root that
// none of them plays.
type Finger = bass | low | middle | high | thumb

const longest_half_bar = 4

// One note of a pattern, which fills a half bar.
data Stroke { finger: Finger, start: Size, length: Size }
  where length > 0 and start + length <= longest_half_bar

pub table Pattern | title: Str {
  flowing         | "Flowing"
  held            | "Held chords"
  bouncing        | "Bouncing"
  silent          | "Melody alone"
}

fn strike(fingers: [Finger], start: Size, length: Size) -> List<Stroke> {
  fingers.map(finger => Stroke { finger, start, length })
}

// These are for a half bar of four steps. A shorter one has as much of them as fits.
fn Pattern.strokes(self) -> List<Stroke> {
  match self {
    :flowing => strike([:bass], 0, 4)
      + strike([:middle, :high], 0, 2)
      + strike([:low], 1, 3)
      + strike([:middle], 2, 2)
      + strike([:high], 3, 1)
    :held => strike([:bass, :low, :middle, :high], 0, 4)
    :bouncing => strike([:bass], 0, 2) + strike([:low, :middle, :high], 2, 1)
    :silent => []
  }
}

// The third beat of a waltz has a new bass only if the chord changes.
fn third_beat(chord: Chord, is_change: Bool) -> List<Stroke> {
  strokes = strike([:low, :middle, :high], 0, 1)
  if is_change { return strike([:bass], 0, 2) + strokes }
  if chord.tones().size > 3 { strike([:thumb], 0, 1) + strokes } else { strokes }
}

// Every chord is folded into the octave above one note, so the fingers move little between chords.
const lowest_chord_pitch = 53
const lowest_bass_pitch = 40

fn fold_above(lowest: u8, pitch: Int) -> Int {
  claim pitch_class(result) == pitch_class(pitch)

  lowest + pitch_class(pitch_class(pitch) - lowest)
}

fn pitch_under(finger: Finger, chord: Chord) -> Int {
  claim chord.holds(result)

  if finger is :bass { return fold_above(lowest_bass_pitch, chord.root) }
  if finger is :thumb { return fold_above(lowest_chord_pitch, chord.root) }

  // A chord of four notes leaves its root to the bass.
  tones = chord.tones()
  pitches = tones[tones.size - 3..].map(tone => fold_above(lowest_chord_pitch, tone))
  pitches.sorted()[Int(finger) - 1]
}

// The sound is one of the chord's notes, and lies within these steps.
spec fn backs(sound: Sound, chord: Chord, span: Span) -> Bool {
  sound.voice != :lead
    and chord.holds(sound.pitch)
    and span.start <= sound.start < sound.start + sound.length <= span.end
}

// Plays a half bar straight through, even past the loop's end. `is_change` says whether the chord
// differs from the first of its bar.
fn accompany(
  chord: Chord,
  grid: Grid,
  half_bar: Size,
  pattern: Pattern,
  is_change: Bool = false,
) -> List<Sound> {
  claim every sound in result { backs(sound, chord, grid.unwrapped(half_bar)) }

  span = grid.unwrapped(half_bar)
  is_third_beat = pattern is :bouncing and grid.meter is :three_four and half_bar % 2 == 1
  strokes = if is_third_beat { third_beat(chord, is_change) } else { pattern.strokes() }
  strokes.filter(stroke => stroke.start < span.length()).map(stroke => Sound {
    voice: if stroke.finger is :bass { :bass } else { :keys },
    pitch: pitch_under(stroke.finger, chord),
    start: span.start + stroke.start,
    length: min(stroke.length, span.length() - stroke.start),
  })
}

// The sound is one of the chord's notes, and lies within its half bar, at either end of the loop.
spec fn backs_in_loop(sound: Sound, chord: Chord, grid: Grid, half_bar: Int) -> Bool {
  sound.voice != :lead
    and chord.holds(sound.pitch)
    and grid.is_inside(sound.start, sound.start + sound.length, half_bar)
}

// A note that the loop's end cuts is struck again at its start, for the rest of its length.
fn accompany_in_loop(
  chord: Chord,
  grid: Grid,
  half_bar: Size,
  pattern: Pattern,
  is_change: Bool,
) -> List<Sound> {
  require half_bar < grid.half_bar_count()
  claim every sound in result { backs_in_loop(sound, chord, grid, half_bar) }

  var sounds = List<Sound>()
  for sound in accompany(chord, grid, half_bar, pattern, is_change) {
    invariant every it in sounds { backs_in_loop(it, chord, grid, half_bar) }

    parts = grid.wrap(Span { start: sound.start, end: sound.start + sound.length })
    prove every part in parts { grid.is_inside(part.start, part.end, half_bar) }
    sounds += parts.map(part => Sound { ..sound, start: part.start, length: part.length() })
  }

  sounds
}

fn lead(note: Note) -> Sound {
  Sound { voice: :lead, pitch: note.pitch, start: note.start, length: note.length }
}

pub fn arrange(melody: Melody, chords: [Chord], grid: Grid, pattern: Pattern) -> List<Sound> {
  require chords.size == grid.half_bar_count()

  // First comes the melody, exactly as it was entered.
  claim result.size >= melody.notes.size
  claim every i, note in melody.notes {
    result[i] == Sound { voice: :lead, pitch: note.pitch, start: note.start, length: note.length }
  }

  // All the rest belongs to the chord of its half bar, at whichever end of the loop that is.
  claim every i in melody.notes.size..result.size {
    any half_bar, chord in chords { backs_in_loop(result[i], chord, grid, half_bar) }
  }

  var sounds = melody.notes.map(lead)
  for half_bar, chord in chords {
    is_change = chord != chords[half_bar - half_bar % 2]
    sounds.append(accompany_in_loop(chord, grid, half_bar, pattern, is_change))
  }

  sounds
}

// One half bar's melody over a held chord, from step 0, and with no break at the loop's end.
pub fn audition(melody: Melody, chord: Chord, grid: Grid, half_bar: Size) -> List<Sound> {
  start = grid.unwrapped(half_bar).start
  sounds = grid.notes_in(melody, half_bar).map(lead) + accompany(chord, grid, half_bar, :held)
  sounds.map(sound => Sound { ..sound, start: (sound.start - start).floor_mod(grid.steps()) })
}
