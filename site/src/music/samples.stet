// Tunes to start from. All are in the public domain.
import ./melody { Melody }
import ./meter { Meter }
import ./notation

const auld_lang_syne = """
  C4-2  F4-3 E4-1 F4-2 A4-2  G4-3 F4-1 G4-2 A4-2  F4-3 F4-1 A4-2 C5-2  D5-6 D5-2
  C5-3 A4-1 A4-2 F4-2  G4-3 F4-1 G4-2 A4-1 G4-1  F4-3 D4-1 D4-2 C4-2  F4-6
  """

// Before meters it had no pickup, and people's saved tunes and links may still have it that way.
const former_auld_lang_syne = """
  F4-3 E4-1 F4-2 A4-2  G4-3 F4-1 G4-2 A4-2  F4-3 F4-1 A4-2 C5-2  D5-6 D5-2
  C5-3 A4-1 A4-2 F4-2  G4-3 F4-1 G4-2 A4-1 G4-1  F4-3 D4-1 D4-2 C4-2  F4-8
  """

const ode_to_joy = """
  B4-2 B4-2 C5-2 D5-2  D5-2 C5-2 B4-2 A4-2  G4-2 G4-2 A4-2 B4-2  B4-3 A4-1 A4-4
  B4-2 B4-2 C5-2 D5-2  D5-2 C5-2 B4-2 A4-2  G4-2 G4-2 A4-2 B4-2  A4-3 G4-1 G4-4
  """

const twinkle = "F4-2 F4-2 C5-2 C5-2  D5-2 D5-2 C5-4  As4-2 As4-2 A4-2 A4-2  G4-2 G4-2 F4-4"

const korobeiniki = """
  E5-2 B4-1 C5-1 D5-2 C5-1 B4-1  A4-2 A4-1 C5-1 E5-2 D5-1 C5-1  B4-3 C5-1 D5-2 E5-2  C5-2 A4-2 A4-4
  D5-3 F5-1 A5-2 G5-1 F5-1  E5-3 C5-1 E5-2 D5-1 C5-1  B4-2 B4-1 C5-1 D5-2 E5-2  C5-2 A4-2 A4-4
  """

const largo = "G4-3 As4-1 As4-4  G4-3 F4-1 Ds4-4  F4-3 G4-1 As4-3 G4-1  F4-8"

const amazing_grace = """
  D4-2  G4-4 B4-1 G4-1  B4-4 A4-2  G4-4 E4-2  D4-4 D4-2  G4-4 B4-1 G4-1  B4-4 A4-2  D5-10 B4-2
  D5-3 B4-1 D5-1 B4-1  G4-4 D4-2  E4-3 G4-1 G4-1 E4-1  D4-4 D4-2  G4-4 B4-1 G4-1  B4-4 A4-2  G4-10
  """

const row_your_boat = """
  C4-3 C4-3  C4-2 D4-1 E4-3  E4-2 D4-1 E4-2 F4-1  G4-6
  C5-1 C5-1 C5-1 G4-1 G4-1 G4-1  E4-1 E4-1 E4-1 C4-1 C4-1 C4-1  G4-2 F4-1 E4-2 D4-1  C4-6
  """

pub table Sample | title: Str         | tempo: Int | meter: Meter | pickup: Size | text: Str {
  auld_lang_syne | "Auld Lang Syne"   | 96         | :four_four   | 2            | auld_lang_syne
  ode_to_joy     | "Ode to Joy"       | 112        | :four_four   | 0            | ode_to_joy
  twinkle        | "Twinkle, Twinkle" | 96         | :four_four   | 0            | twinkle
  korobeiniki    | "Korobeiniki"      | 128        | :four_four   | 0            | korobeiniki
  largo          | "Dvořák's Largo"   | 76         | :four_four   | 0            | largo
  amazing_grace  | "Amazing Grace"    | 90         | :three_four  | 2            | amazing_grace
  row_your_boat  | "Row Your Boat"    | 132        | :six_eight   | 0            | row_your_boat
}

pub fn Sample.melody(self) -> Melody { notation.parse(@text) else panic("a sample is miswritten") }

// The sample that has this melody in some key, if there is one.
pub fn sample_with(melody: Melody) -> Sample? {
  if notation.parse(former_auld_lang_syne) is some(former) and melody.is_same_tune(former) {
    return :auld_lang_syne
  }

  Sample.all.first_where(sample => melody.is_same_tune(sample.melody()))
}
