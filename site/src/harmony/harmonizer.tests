import ../helpers { c_major, chord_named, tune }
import ../music/chord { all_chords }
import ../music/meter { Grid }
import ../music/spelling { chord_name }
import ./cost { half_bars, points }
import ./preferences { Style }

const twinkle = "C4-2 C4-2 G4-2 G4-2 A4-2 A4-2 G4-4 F4-2 F4-2 E4-2 E4-2 D4-2 D4-2 C4-4"

fn chart(melody: Str, style: Style, pins: [Chord?]) -> Text {
  harmonizer = Harmonizer(Taste { key: c_major, meter: :four_four, style })
  version =
    harmonizer.harmonize(half_bars(tune(melody), c_major, Grid { bars: pins.size / 2 }), pins)
  version.chords.map(chord => chord_name(c_major, chord)).join(" ")
}

test "the plain version of Twinkle, Twinkle is the one in the songbooks" {
  expect chart(twinkle, :plain, [none; 8]) == "C C F C F C G C"
}

test "a pin stays, however badly it fits" {
  pins: List<Chord?> = [none, none, chord_named("F♯dim"), none, none, none, none, none]
  expect chart(twinkle, Style.all[each(0..3)], pins).words().list()[2] == "F♯dim"
}

// G7 follows Dm7 more cheaply than A7 does, but only A7 resolves when the loop comes round.
test "the last chord leads back to a pin on the first" {
  expect chart("r-4", :adventurous, [chord_named("Dm7"), none]) == "Dm7 A7"
  expect chart("r-4", :adventurous, [chord_named("Em7"), none, none, none]).ends_with(" B7")
  expect chart("r-4", :adventurous, [chord_named("Am7"), none, none, none]).ends_with(" E7")
}

// Adds up the bills, with no tables and no search.
fn slow_cost(taste: Taste, halves: [HalfBar], chords: [Chord]) -> Int {
  var total = 0
  for i, chord in chords {
    previous = chords[(i + chords.size - 1) % chords.size]
    total += points(taste.placing(halves[i], chord))
      + points(taste.moving(previous, chord, i % 2 == 0))
  }

  total
}

test "between two pins, no first and last chord do better" {
  taste = Taste { key: c_major, meter: :four_four, style: Style.all[each(0..3)] }
  halves = half_bars(tune(twinkle), c_major, Grid { bars: 2 })
  (second, third) = (chord_named("E7"), chord_named("Fm"))
  version = Harmonizer(taste).harmonize(halves, [none, second, third, none])
  costs = all_chords.flat_map(first => all_chords.map(last => slow_cost(taste, halves, [
    first,
    second,
    third,
    last,
  ])))
  expect version.cost == costs.min()
  expect version.cost == slow_cost(taste, halves, version.chords)
}
