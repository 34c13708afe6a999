// What the help's words mean, for the claims to hold the code to.
//
// This is written from the help, and it mustn't call the code that it checks, or one slip would
// change both. If a word of the help changes, so does this.
import ../music/key { Key }
import ../music/melody { Melody }

// How many semitones it is from `low` up to `high`, leaving out octaves.
spec fn up(low: Int, high: Int) -> Int { (high - low).floor_mod(12) }

// "The first in a half bar counts four times, and the third counts twice."
pub spec fn times_counted(eighth: Int) -> Int {
  match eighth % 4 {
    0 => 4
    2 => 2
    else => 1
  }
}

// Home is "expected in the first half bar, and in the one where the tune's last note starts, if
// that's the tonic."
pub spec fn expects_home(key: Key, melody: Melody, half_bar: Int) -> Bool {
  half_bar == 0 or any note in melody.notes {
    4 * half_bar <= note.start < 4 * half_bar + 4
      and up(key.tonic, note.pitch) == 0
      and every other in melody.notes { other.start <= note.start }
  }
}
