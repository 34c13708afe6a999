import ./helpers { tune }
import ./music/notation

// The melody of a one-bar song, after a press at the first spot and a drag through the others.
fn after(melody: Str, spots: [Spot]) -> Text {
  var song = Song { melody: tune(melody), bars: 1 }
  var gesture = Gesture.begin(song, spots[0], 2)
  for spot in spots[1..] { gesture.drag_to(spot) }
  gesture.apply(edit song)
  notation.write(song.melody)
}

fn c(step: Step) -> Spot { Spot { step, pitch: 60 } }
fn d(step: Step) -> Spot { Spot { step, pitch: 62 } }

test "a click adds a note, which stops at the next note or the end of the loop" {
  expect after("", [c(1)]) == "r-1_C4-2"
  expect after("r-2 D4-2", [c(1)]) == "r-1_C4-1_D4-2"
  expect after("", [c(7)]) == "r-7_C4-1"
}

test "a click removes a note, and a click above one replaces it" {
  expect after("C4-2 D4-2", [c(1)]) == "r-2_D4-2"
  expect after("r-6 C4-6", [c(7)]) == ""
  expect after("C4-2 C4-2", [d(0)]) == "D4-2_C4-2"
}

test "a drag draws a note in either direction, at the pitch where it began" {
  expect after("", [c(1), d(5)]) == "r-1_C4-5"
  expect after("", [c(5), c(3)]) == "r-3_C4-3"
  expect after("", [c(1), d(1)]) == "r-1_C4-2"
  expect after("", [c(1), c(2), c(1)]) == "r-1_C4-1"
}

test "a dragged note keeps its length, and stays in the loop" {
  expect after("C4-3", [c(1), d(3)]) == "r-2_D4-3"
  expect after("C4-3", [c(0), c(7)]) == "r-5_C4-3"
  expect after("C4-3 D4-1", [c(1), d(4), c(1)]) == "C4-3_D4-1"
}

test "a note's tail stretches it, or shrinks it down to one step" {
  tail = Spot { ..c(3), is_near_end: true }
  expect after("r-2 C4-2", [tail, d(6)]) == "r-2_C4-5"
  expect after("r-2 C4-2", [tail, c(0)]) == "r-2_C4-1"
}

test "a note that's held into a removed bar keeps that part when it's moved or pulled" {
  expect after("r-6 C4-6", [c(6), d(6)]) == "r-6_D4-6"
  expect after("r-6 C4-6", [c(6), c(3)]) == "r-3_C4-6"
  expect after("r-6 C4-6", [c(6), c(7)]) == "r-6_C4-6"
  tail = Spot { ..c(7), is_near_end: true }
  expect after("r-6 C4-6", [tail, c(7)]) == "r-6_C4-6"
  expect after("r-6 C4-6", [tail, c(6)]) == "r-6_C4-1"
}

test "no press or drag reaches a note in a bar that has been removed" {
  melody = each("r-8 E4-4", "C4-8 E4-4", "C4-3 D4-2 r-1 C4-2 E4-4", "r-5 C4-5 E4-4")
  hidden = tune(melody).notes.last()
  for from in 0..8 {
    for press in [c(from), d(from), Spot { ..c(from), is_near_end: true }] {
      expect tune(after(melody, [press])).notes.last() == hidden
      for to in 0..8 {
        expect tune(after(melody, [press, d(to)])).notes.last() == hidden
      }
    }
  }
}

expect Spot.at(-0.5, 7.0, 8) == Spot { step: 0, pitch: lowest_pitch }
expect Spot.at(1.5, -1.0, 8) == Spot { step: 7, pitch: highest_pitch, is_near_end: true }
