// Tunes to start from. All are in the public domain.
import ./melody { Melody }
import ./notation

const auld_lang_syne = """
  F4-3 E4-1 F4-2 A4-2  G4-3 F4-1 G4-2 A4-2  F4-3 F4-1 A4-2 C5-2  D5-6 D5-2
  C5-3 A4-1 A4-2 F4-2  G4-3 F4-1 G4-2 A4-1 G4-1  F4-3 D4-1 D4-2 C4-2  F4-8
  """

const ode_to_joy = """
  B4-2 B4-2 C5-2 D5-2  D5-2 C5-2 B4-2 A4-2  G4-2 G4-2 A4-2 B4-2  B4-3 A4-1 A4-4
  B4-2 B4-2 C5-2 D5-2  D5-2 C5-2 B4-2 A4-2  G4-2 G4-2 A4-2 B4-2  A4-3 G4-1 G4-4
  """

const twinkle = "F4-2 F4-2 C5-2 C5-2  D5-2 D5-2 C5-4  As4-2 As4-2 A4-2 A4-2  G4-2 G4-2 F4-4"

const korobeiniki = """
  E5-2 B4-1 C5-1 D5-2 C5-1 B4-1  A4-2 A4-1 C5-1 E5-2 D5-1 C5-1  B4-3 C5-1 D5-2 E5-2  C5-2 A4-2 A4-4
  D5-3 F5-1 A5-2 G5-1 F5-1  E5-3 C5-1 E5-2 D5-1 C5-1  B4-2 B4-1 C5-1 D5-2 E5-2  C5-2 A4-2 A4-4
  """

const largo = "G4-3 As4-1 As4-4  G4-3 F4-1 Ds4-4  F4-3 G4-1 As4-3 G4-1  F4-8"

pub table Sample | title: Str         | tempo: Int | text: Str {
  auld_lang_syne | "Auld Lang Syne"   | 96         | auld_lang_syne
  ode_to_joy     | "Ode to Joy"       | 112        | ode_to_joy
  twinkle        | "Twinkle, Twinkle" | 96         | twinkle
  korobeiniki    | "Korobeiniki"      | 128        | korobeiniki
  largo          | "Dvořák's Largo"   | 76         | largo
}

pub fn Sample.melody(self) -> Melody { notation.parse(@text) else panic("a sample is miswritten") }
