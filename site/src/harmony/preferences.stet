// What each version likes and dislikes. The page shows this table as it is.

pub table Style | title: Str    | summary: Str {
  plain         | "Plain"       | "a few sturdy triads, close to home"
  wistful       | "Wistful"     | "minor shades, soft sevenths and borrowed chords"
  adventurous   | "Adventurous" | "never still, and often outside the key"
}

pub table Topic | title: Str {
  melody        | "Holding the melody"
  chord         | "The chord itself"
  motion        | "Following the last chord"
}

// Everything that can cost points, with its price in each version.
pub table Charge | topic: Topic | plain: u8 | wistful: u8 | adventurous: u8 | label: Str {
  root_note      | :melody      | 0         | 0           | 1               | "Melody only doubles the root"
  outside_note   | :melody      | 4         | 3           | 3               | "Melody is outside the chord"
  rubbing_note   | :melody      | 5         | 5           | 5               | "Melody rubs by a semitone"
  clashing_note  | :melody      | 10        | 10          | 10              | "Melody clashes outside the key"

  primary        | :chord       | 0         | 1           | 5               | "I, IV or V"
  secondary      | :chord       | 6         | 0           | 4               | "In the key, but not I, IV or V"
  borrowed       | :chord       | 24        | 2           | 2               | "Borrowed from the parallel key"
  applied        | :chord       | 14        | 7           | 0               | "Dominant of another chord"
  remote         | :chord       | 40        | 24          | 12              | "Far from the key"
  bright         | :chord       | 0         | 4           | 3               | "Major triad"
  dark           | :chord       | 0         | 1           | 4               | "Minor triad"
  dominant       | :chord       | 6         | 7           | 0               | "Dominant seventh"
  soft           | :chord       | 16        | 3           | 2               | "Major or minor seventh"
  aching         | :chord       | 18        | 5           | 9               | "Minor sixth or suspension"
  tense          | :chord       | 18        | 5           | 3               | "Diminished fifth"
  away           | :chord       | 40        | 30          | 30              | "Tune opens or closes away from home"

  held           | :motion      | 0         | 5           | 14              | "Same chord, within the bar"
  held_over      | :motion      | 3         | 10          | 18              | "Same chord, over the bar line"
  recolored      | :motion      | 5         | 6           | 10              | "Same root, new color"
  fifth_down     | :motion      | 2         | 1           | 0               | "Root falls a fifth"
  fifth_up       | :motion      | 4         | 2           | 6               | "Root rises a fifth"
  third_down     | :motion      | 4         | 1           | 3               | "Root falls a third"
  third_up       | :motion      | 8         | 5           | 5               | "Root rises a third"
  step_down      | :motion      | 8         | 4           | 3               | "Root steps down"
  step_up        | :motion      | 4         | 4           | 5               | "Root steps up"
  tritone        | :motion      | 14        | 12          | 7               | "Root leaps a tritone"
  unresolved     | :motion      | 12        | 12          | 14              | "Tension is left unresolved"
  adrift         | :motion      | 10        | 6           | 2               | "Second chord in a row outside the key"
}

pub fn Charge.price(self, style: Style) -> u8 {
  match style {
    :plain => @plain
    :wistful => @wistful
    :adventurous => @adventurous
  }
}
