// Where the bar lines and the chords fall among a loop's steps.
//
// The part of a bar that one chord covers is called a half bar, though in 3/4 the two are unequal.
import ./melody { Length, Melody, Note, max_bars }

// `steps` is a bar's length, and `first_half` is how many of those are under its first chord. The
// roll has a line at each `pulse`.
pub table Meter | label: Str | steps: Length | first_half: Length | pulse: Length {
  four_four     | "4/4"      | 8             | 4                  | 4
  three_four    | "3/4"      | 6             | 4                  | 2
  six_eight     | "6/8"      | 6             | 3                  | 3
}

pub type Bars = Int where 1 <= it <= max_bars

// Bar 1 begins after `pickup` steps, which complete the last bar.
pub data Grid { bars: Bars, meter: Meter = :four_four, pickup: Size = 0 } where pickup < meter.steps

pub fn Grid.steps(self) -> Length { @bars * @meter.steps }

pub fn Grid.half_bar_count(self) -> Size { 2 * @bars }

// How many steps it is since the last bar line.
pub fn Grid.place_in_bar(self, step: Int) -> Size { (step - @pickup).floor_mod(@meter.steps) }

// Such as "Bar 2, first half".
pub fn Grid.half_bar_name(self, half_bar: Size) -> Text {
  parts = if @meter is :three_four {
    ["beats 1 and 2", "beat 3"]
  } else {
    ["first half", "second half"]
  }

  "Bar {half_bar / 2 + 1}, {parts[half_bar % 2]}"
}

// Such as "bar 2, eighth 3".
pub fn Grid.step_name(self, step: Int) -> Text {
  bar: Text = if step < @pickup { "pickup" } else { "bar {@half_bar_at(step) / 2 + 1}" }
  "{bar}, eighth {@place_in_bar(step) + 1}"
}

// The half bar that a step of the loop is in.
pub fn Grid.half_bar_at(self, step: Int) -> Int {
  bar = if step < @pickup { @bars - 1 } else { (step - @pickup) / @meter.steps }
  2 * bar + if @place_in_bar(step) < @meter.first_half { 0 } else { 1 }
}

// Some steps in a row.
pub data Span { start: Int, end: Int }

pub fn Span.length(self) -> Int { @end - @start }

pub fn Span.covers(self, step: Int) -> Bool { @start <= step < @end }

// Where a half bar would lie if the last bar ran on past the loop's end.
pub fn Grid.unwrapped(self, half_bar: Size) -> Span {
  bar_line = @pickup + half_bar / 2 * @meter.steps
  middle = bar_line + @meter.first_half
  if half_bar % 2 == 0 {
    Span { start: bar_line, end: middle }
  } else {
    Span { start: middle, end: bar_line + @meter.steps }
  }
}

// There are some steps from `from` up to `to`, and all are in the loop, and in this half bar.
pub spec fn Grid.is_inside(self, from: Int, to: Int, half_bar: Int) -> Bool {
  0 <= from < to <= @steps() and every step in from..to { @half_bar_at(step) == half_bar }
}

// The part of a span that's before the loop's end, and then the rest, which comes round to its
// start. A part with no steps is left out.
pub fn Grid.wrap(self, span: Span) -> List<Span> {
  var parts = List<Span>()
  if span.start < @steps() {
    parts.push(Span { start: span.start, end: min(span.end, @steps()) })
  }

  if span.end > @steps() {
    parts.push(Span { start: max(span.start - @steps(), 0), end: span.end - @steps() })
  }

  parts
}

// Where a half bar lies in the loop. That's two places if it spans the loop's end.
pub fn Grid.spans(self, half_bar: Size) -> List<Span> {
  require half_bar < @half_bar_count()
  claim every span in result { @is_inside(span.start, span.end, half_bar) }
  claim every step in 0..@steps() {
    if @half_bar_at(step) == half_bar {
      any span in result { span.covers(step) }
    }
  }

  @wrap(@unwrapped(half_bar))
}

// As much of a half bar as lies in one place. Its first two fields tell it from the others.
pub data Column { half_bar: Size, is_in_pickup: Bool, span: Span }

// The loop as the page shows it, from left to right.
pub fn Grid.columns(self) -> List<Column> {
  // Each step of the loop is shown under its own chord, and under no other.
  claim every step in 0..@steps() {
    any column in result { column.span.covers(step) }
  }

  claim every column in result {
    @is_inside(column.span.start, column.span.end, column.half_bar)
  }

  var columns = List<Column>()
  for half_bar in 0..@half_bar_count() {
    invariant every step in 0..@steps() {
      if @half_bar_at(step) < half_bar {
        any column in columns { column.span.covers(step) }
      }
    }

    columns += @spans(half_bar)
      .map(span => Column { half_bar, is_in_pickup: span.start < @pickup, span })
  }

  columns.sort_by(column => column.span.start)
  columns
}

// The notes that sound in a half bar, cut to fit it, in the order that they're heard under its
// chord.
pub fn Grid.notes_in(self, melody: Melody, half_bar: Size) -> List<Note> {
  (span, steps) = (@unwrapped(half_bar), @steps())
  melody.within(min(span.start, steps), min(span.end, steps)).notes
    + melody.within(max(span.start - steps, 0), max(span.end - steps, 0)).notes
}
