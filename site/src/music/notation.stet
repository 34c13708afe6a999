// Melodies as short text, for the sample tunes and for links.
//
// "E4-2_r-1_Fs4-3" is an E for two eighths, a rest for one, and an F sharp for three. It uses only
// characters that an address can hold as they are.
import ./chord { pitch_class }
import ./melody { Length, Melody, Note, Pitch, max_steps }

const letters: List<Text> = ["C", "Cs", "D", "Ds", "E", "F", "Fs", "G", "Gs", "A", "As", "B"]

pub fn write(tune: Melody) -> Text {
  var words = List<Text>(), step = 0
  for note in tune.notes {
    if note.start > step { words.push("r-{note.start - step}") }
    words.push("{letters[pitch_class(note.pitch)]}{note.pitch / 12 - 1}-{note.length}")
    step = note.end()
  }

  words.join("_")
}

// Spaces may stand for underscores. Returns none if the text isn't a tune that fits the piano roll.
pub fn parse(text: Str) -> Melody? {
  var tune = Melody(), step = 0
  for word in text.replace("_", " ").words() {
    (name, some(digits)) = word.cut('-') else return none
    length = try Length.of(try digits.to_int())
    if step + length > max_steps { return none }
    if name != "r" {
      tune.add(Note { start: step, length, pitch: try parse_pitch(name) })
    }

    step += length
  }

  tune
}

fn parse_pitch(name: Str) -> Pitch? {
  for octave in 3..=5 {
    letter = name.strip_suffix("{octave}") else continue
    return Pitch.of(12 * (octave + 1) + (try letters.find(letter)))
  }

  none
}
