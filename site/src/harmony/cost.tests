import ../helpers { a_minor, c_major, chord_named, tune }

const plain = Taste { key: c_major, meter: :four_four, style: :plain }

fn lines(items: [Item]) -> Text {
  items.map(item => "{item.charge.name} {item.points}").join(", ")
}

fn placed(melody: Str, chord: Str) -> Text {
  lines(plain.placing(half_bars(tune(melody), c_major, Grid { bars: 1 })[0], chord_named(chord)))
}

fn moved(from: Str, to: Str, crosses_bar: Bool = true) -> Text {
  lines(plain.moving(chord_named(from), chord_named(to), crosses_bar))
}

test "a note outside the chord costs more when it's long or on the beat" {
  expect placed("E4-3 D4-1", "C") == "outside_note 4, primary 0, bright 0"
  expect placed("E4-2 D4-2", "C") == "outside_note 12, primary 0, bright 0"
  expect placed("D4-2 E4-2", "C") == "outside_note 20, primary 0, bright 0"
}

// How many times each eighth of a bar counts, going by the price of a D there under C major.
fn counts(meter: Meter, pickup: Size) -> List<Int> {
  (taste, grid) = (Taste { ..plain, meter }, Grid { bars: 1, meter, pickup })
  List.filled_by(meter.steps, step => {
    var melody = Melody()
    melody.add(Note { start: step, length: 1, pitch: 62 })
    half_bars(melody, c_major, grid).sum(half => points(taste.placing(half, chord_named("C")))) / 4
  })
}

test "an eighth counts by its place in the bar, even in a pickup" {
  expect counts(:four_four, 0) == [4, 1, 2, 1, 4, 1, 2, 1]
  expect counts(:three_four, 0) == [4, 1, 2, 1, 2, 1]
  expect counts(:six_eight, 0) == [4, 1, 2, 4, 1, 2]
  expect counts(:four_four, 1) == [1, 4, 1, 2, 1, 4, 1, 2]
  expect counts(:three_four, 2) == [2, 1, 4, 1, 2, 1]
  expect counts(:six_eight, 5) == [1, 2, 4, 1, 2, 4]
}

test "a semitone rubs inside the key, and clashes outside it" {
  expect placed("F4-1", "C") == "rubbing_note 20, primary 0, bright 0"
  expect placed("E4-1", "Cm") == "clashing_note 40, borrowed 24, dark 0, away 40"
}

test "each chord has its role in the key" {
  roles = ["G7", "Dm7", "E", "C7", "Fm6", "A♭", "F♯m"].map(
    name => role_charge(c_major, chord_named(name))
  )
  expect roles == [:primary, :secondary, :applied, :applied, :borrowed, :borrowed, :remote]
  expect role_charge(a_minor, chord_named("E7")) == :primary
  expect role_charge(a_minor, chord_named("Bm")) == :borrowed
  expect role_charge(a_minor, chord_named("F♯m")) == :remote
}

test "a move is charged by where the root goes" {
  expect moved("C", "F") == "fifth_down 2"
  expect moved("C", "G") == "fifth_up 4"
  expect moved("C", "Am") == "third_down 4"
  expect moved("C", "C", crosses_bar: false) == "held 0"
  expect moved("C", "C") == "held_over 3"
  expect moved("A♭", "B♭") == "step_up 4, adrift 10"
}

test "tension has to resolve" {
  expect moved("G7", "C") == "fifth_down 2"
  expect moved("G7", "Am") == "step_up 4"
  expect moved("G7", "F") == "step_down 8, unresolved 12"
  expect moved("Gsus4", "G") == "recolored 5"
  expect moved("Bdim", "Am") == "step_down 8, unresolved 12"
}

test "♭VII7 resolves by stepping up to I, and not to vii°" {
  expect moved("B♭7", "C") == "step_up 4"
  expect moved("B♭7", "Bdim") == "step_up 4, unresolved 12"
  expect moved("B♭7", "Bm7♭5") == "step_up 4, unresolved 12"
}

test "home is expected at the start, and under a last note that's the tonic" {
  expect half_bars(tune("E4-8 C4-8"), c_major, Grid { bars: 2 }).map(half => half.is_anchor)
    == [true, false, true, false]
  expect half_bars(tune("E4-8 D4-8"), c_major, Grid { bars: 2 }).map(half => half.is_anchor)
    == [true, false, false, false]
}

// The half bars where home is expected, counted from 0.
fn anchors(melody: Str, grid: Grid) -> List<Int> {
  halves = half_bars(tune(melody), c_major, grid)
  List.filled_by(halves.size, i => Int(i)).filter(i => halves[i].is_anchor)
}

test "a last tonic also expects home at each bar that it's held into" {
  expect anchors("E4-5 C4-19", Grid { bars: 4 }) == [0, 1, 2, 4]
  expect anchors("E4-5 C4-20", Grid { bars: 4 }) == [0, 1, 2, 4, 6]
  expect anchors("E4-5 D4-20", Grid { bars: 4 }) == [0]
  expect anchors("C4-20 E4-5", Grid { bars: 4 }) == [0]
  expect anchors("E4-6 C4-8", Grid { bars: 3, meter: :three_four, pickup: 2 }) == [0, 1, 2]
  expect anchors("E4-6 C4-9", Grid { bars: 3, meter: :three_four, pickup: 2 }) == [0, 1, 2, 4]
}

test "a last tonic that starts in the pickup expects home in the last bar" {
  expect anchors("C4-1", Grid { bars: 2, pickup: 2 }) == [0, 3]
  expect anchors("C4-9", Grid { bars: 3, meter: :six_eight, pickup: 4 }) == [0, 4]
}
