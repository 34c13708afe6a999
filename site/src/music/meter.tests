import ../helpers { tune }

// The half bar that each of the loop's steps is in.
fn layout(grid: Grid) -> Text {
  List.filled_by(grid.steps(), step => "{grid.half_bar_at(step)}").join("")
}

test "each meter divides its bar between two chords" {
  expect layout(Grid { bars: 2 }) == "0000111122223333"
  expect layout(Grid { bars: 2, meter: :three_four }) == "000011222233"
  expect layout(Grid { bars: 2, meter: :six_eight }) == "000111222333"
}

test "a pickup moves the bars to the right, and completes the last one" {
  expect layout(Grid { bars: 2, pickup: 2 }) == "3300001111222233"
  expect layout(Grid { bars: 2, meter: :three_four, pickup: 2 }) == "330000112222"
  expect layout(Grid { bars: 2, meter: :six_eight, pickup: 5 }) == "223330001112"
  expect layout(Grid { bars: 1, pickup: 7 }) == "00011110"
}

test "each step is in one span, which is its half bar's" (grid: Grid) {
  var owners = List.filled(grid.steps(), List<Int>())
  for half_bar in 0..grid.half_bar_count() {
    for span in grid.spans(half_bar) {
      expect span.length() > 0
      for step in span.start..span.end { owners[step].push(half_bar) }
    }
  }

  for step, found in owners { expect found == [grid.half_bar_at(step)] }
}

test "a half bar that spans the loop's end has the closing notes, and then the opening ones" {
  expect Grid { bars: 1, pickup: 7 }.notes_in(tune("G4-2 A4-2 B4-2 D5-1 C5-4"), 0) == [
    Note { start: 7, length: 1, pitch: 72 },
    Note { start: 0, length: 2, pitch: 67 },
    Note { start: 2, length: 1, pitch: 69 },
  ]
}
