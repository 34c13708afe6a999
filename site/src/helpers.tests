import ./music/chord { Chord, all_chords }
import ./music/key { Key }
import ./music/melody { Melody }
import ./music/notation
import ./music/spelling { chord_name }

pub const c_major = Key { tonic: 0, mode: :major }
pub const a_minor = Key { tonic: 9, mode: :minor }

pub const happy_birthday = "G4-1_G4-1_A4-2_G4-2_C5-2_B4-4_G4-1_G4-1_A4-2_G4-2_D5-2_C5-4_"
  + "G4-1_G4-1_G5-2_E5-2_C5-2_B4-2_A4-2_F5-1_F5-1_E5-2_C5-2_D5-2_C5-4"

pub fn tune(text: Str) -> Melody { notation.parse(text) else panic("not a tune: {text}") }

// The chord that has this name in C major.
pub fn chord_named(name: Str) -> Chord {
  all_chords.first_where(chord => chord_name(c_major, chord) == name) else panic("no chord {name}")
}
