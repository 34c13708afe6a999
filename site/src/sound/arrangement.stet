// Turns a melody and its chords into the notes that are played.
import ../music/chord { Chord, pitch_class }
import ../music/melody { Melody, steps_per_half_bar }

pub type Voice = lead | keys | bass

// `start` and `length` are in steps.
pub data Sound { voice: Voice, pitch: Int, start: Int, length: Int }

// The accompanist has a finger for the bass, and three for the chord.
type Finger = bass | low | middle | high

// One note of a pattern, which fills a half bar.
data Stroke { finger: Finger, start: Size, length: Size }
  where length > 0 and start + length <= steps_per_half_bar

pub table Pattern | title: Str {
  flowing         | "Flowing"
  held            | "Held chords"
  bouncing        | "Bouncing"
  silent          | "Melody alone"
}

fn strike(fingers: [Finger], start: Size, length: Size) -> List<Stroke> {
  fingers.map(finger => Stroke { finger, start, length })
}

fn Pattern.strokes(self) -> List<Stroke> {
  match self {
    :flowing => strike([:bass], 0, 4)
      + strike([:middle, :high], 0, 2)
      + strike([:low], 1, 3)
      + strike([:middle], 2, 2)
      + strike([:high], 3, 1)
    :held => strike(Finger.all, 0, 4)
    :bouncing => strike([:bass], 0, 2) + strike([:low, :middle, :high], 2, 1)
    :silent => []
  }
}

// Every chord is folded into the octave above one note, so the fingers move little between chords.
const lowest_chord_pitch = 53
const lowest_bass_pitch = 40

fn fold_above(lowest: u8, pitch: Int) -> Int {
  claim pitch_class(result) == pitch_class(pitch)

  lowest + pitch_class(pitch_class(pitch) - lowest)
}

fn pitch_under(finger: Finger, chord: Chord) -> Int {
  claim chord.holds(result)

  if finger is :bass { return fold_above(lowest_bass_pitch, chord.root) }

  // A chord of four notes leaves its root to the bass.
  tones = chord.tones()
  pitches = tones[tones.size - 3..].map(tone => fold_above(lowest_chord_pitch, tone))
  pitches.sorted()[Int(finger) - 1]
}

// The sound is one of the chord's notes, and ends before the next chord begins.
spec fn backs(sound: Sound, chord: Chord, half_bar: Int) -> Bool {
  sound.voice != :lead
    and chord.holds(sound.pitch)
    and half_bar * steps_per_half_bar
      <= sound.start
      < sound.start + sound.length
      <= (half_bar + 1) * steps_per_half_bar
}

pub fn accompany(chord: Chord, half_bar: Size, pattern: Pattern) -> List<Sound> {
  claim every sound in result { backs(sound, chord, half_bar) }

  pattern.strokes().map(stroke => Sound {
    voice: if stroke.finger is :bass { :bass } else { :keys },
    pitch: pitch_under(stroke.finger, chord),
    start: half_bar * steps_per_half_bar + stroke.start,
    length: stroke.length,
  })
}

pub fn arrange(melody: Melody, chords: [Chord], pattern: Pattern) -> List<Sound> {
  // First comes the melody, exactly as it was entered.
  claim result.size >= melody.notes.size
  claim every i, note in melody.notes {
    result[i] == Sound { voice: :lead, pitch: note.pitch, start: note.start, length: note.length }
  }

  // All the rest belongs to the chord of its half bar.
  claim every i in melody.notes.size..result.size {
    any half_bar, chord in chords { backs(result[i], chord, half_bar) }
  }

  var sounds = melody.notes.map(note => Sound {
    voice: :lead,
    pitch: note.pitch,
    start: note.start,
    length: note.length,
  })

  for half_bar, chord in chords { sounds.append(accompany(chord, half_bar, pattern)) }
  sounds
}
