// The search is given a melody that's cut into half bars, and prices it a note at a time. The help
// prices the uncut melody, an eighth at a time. These lemmas show that the totals are the same.
import ../music/chord { Chord }
import ../music/melody { Melody, Note }
import ../music/meter { Grid }
import ./cost { HalfBar, Taste }
import ./harmonizer { loop_cost }
import ./stated

pub proof fn totals_agree(
  taste: Taste,
  melody: Melody,
  grid: Grid,
  tune: [HalfBar],
  chords: [Chord],
  from: Size,
) {
  require taste.meter == grid.meter
  require chords.size == tune.size and from <= tune.size and tune.size == 2 * grid.bars
  require every i, half_bar in tune {
    grid.notes_in(melody, i) returns _
      and half_bar.notes == grid.notes_in(melody, i)
      and half_bar.pickup == grid.pickup
      and half_bar.is_anchor == stated.expects_home(taste.key, melody, grid, i)
  }

  claim loop_cost(taste, tune, chords, from) == range_list(from, chords.size)
    .sum(i => stated.share(taste.key, taste.style, melody, grid, chords, i))
  decreases chords.size - from

  if from < chords.size {
    half_bar_agrees(taste, melody, grid, chords[from], from, tune[from].notes)
    totals_agree(taste, melody, grid, tune, chords, from + 1)
  }
}

// A half bar has one run of eighths before the loop's end, and another after its start. Either may
// be empty.
proof fn half_bar_agrees(
  taste: Taste,
  melody: Melody,
  grid: Grid,
  chord: Chord,
  half_bar: Size,
  notes: [Note],
) {
  require taste.meter == grid.meter and half_bar < 2 * grid.bars
  require grid.notes_in(melody, half_bar) returns _ and notes == grid.notes_in(melody, half_bar)
  claim taste.stated_holding(notes, grid.pickup, chord)
    == stated.holding_cost(taste.key, taste.style, melody, grid, chord, half_bar)

  (span, steps) = (grid.unwrapped(half_bar), grid.steps())
  (from, to) = (min(span.start, steps), min(span.end, steps))
  (again, last) = (max(span.start - steps, 0), max(span.end - steps, 0))
  run_agrees(taste, melody, grid, chord, from, to)
  run_agrees(taste, melody, grid, chord, again, last)
  prove notes == melody.within(from, to).notes + melody.within(again, last).notes
  prove taste.stated_holding(notes, grid.pickup, chord)
    == eighths_cost(taste, melody, grid, chord, from, to)
      + eighths_cost(taste, melody, grid, chord, again, last)

  // Those two runs are just the eighths that the help puts under this chord.
  prove every eighth in 0..steps {
    (stated.chord_over(grid, eighth) == half_bar) == (again <= eighth < last or from <= eighth < to)
  }

  sum_of_two_runs(
    again,
    last,
    from,
    to,
    steps,
    eighth => stated.eighth_cost(taste.key, taste.style, melody, grid, chord, eighth),
    eighth => if stated.chord_over(grid, eighth) == half_bar {
      stated.eighth_cost(taste.key, taste.style, melody, grid, chord, eighth)
    } else {
      0
    },
  )
}

// `kept` is `cost` from `a` up to `b` and from `c` up to `d`, and elsewhere it's nothing.
proof fn sum_of_two_runs(
  a: Int,
  b: Int,
  c: Int,
  d: Int,
  end: Int,
  cost: fn(Int) -> Int,
  kept: fn(Int) -> Int,
) {
  require 0 <= a <= b <= c <= d <= end
  require every i in 0..end {
    kept(i) == if a <= i < b or c <= i < d { cost(i) } else { 0 }
  }

  claim range_list(0, end).sum(kept) == range_list(a, b).sum(cost) + range_list(c, d).sum(cost)

  prove range_list(0, a).sum(kept) == 0
  prove range_list(a, b).sum(kept) == range_list(a, b).sum(cost)
  prove range_list(b, c).sum(kept) == 0
  prove range_list(c, d).sum(kept) == range_list(c, d).sum(cost)
  prove range_list(d, end).sum(kept) == 0
}

proof fn run_agrees(taste: Taste, melody: Melody, grid: Grid, chord: Chord, from: Size, to: Size) {
  require taste.meter == grid.meter and from <= to
  claim taste.stated_holding(melody.within(from, to).notes, grid.pickup, chord)
    == eighths_cost(taste, melody, grid, chord, from, to)

  part = melody.within(from, to)
  holdings_agree(taste, part, grid, chord, part.notes.size, from, to)
}

spec fn eighths_cost(
  taste: Taste,
  melody: Melody,
  grid: Grid,
  chord: Chord,
  from: Int,
  to: Int,
) -> Int {
  range_list(from, to)
    .sum(eighth => stated.eighth_cost(taste.key, taste.style, melody, grid, chord, eighth))
}

// The first `count` notes are all that sounds from step `from` up to step `to`.
proof fn holdings_agree(
  taste: Taste,
  melody: Melody,
  grid: Grid,
  chord: Chord,
  count: Size,
  from: Int,
  to: Int,
) {
  require taste.meter == grid.meter and count <= melody.notes.size and from <= to
  require every i, note in melody.notes {
    if i < count { from <= note.start and note.end() <= to } else { to <= note.start }
  }

  claim taste.stated_holding(melody.notes[..count], grid.pickup, chord)
    == eighths_cost(taste, melody, grid, chord, from, to)
  decreases count

  if count > 0 {
    last = melody.notes[count - 1]
    holdings_agree(taste, melody, grid, chord, count - 1, from, last.start)
    note_agrees(taste, melody, grid, chord, last)
    rest_is_free(taste, melody, grid, chord, last.end(), to)
  }
}

proof fn note_agrees(taste: Taste, melody: Melody, grid: Grid, chord: Chord, note: Note) {
  require taste.meter == grid.meter and melody.notes.has(note)
  claim eighths_cost(taste, melody, grid, chord, note.start, note.end())
    == taste.stated_holding([note], grid.pickup, chord)

  sum_scaled(
    range_list(note.start, note.end()),
    stated.note_price(taste.key, taste.style, chord, note.pitch),
    eighth => stated.times_counted(grid.meter, grid.pickup, eighth),
    eighth => stated.eighth_cost(taste.key, taste.style, melody, grid, chord, eighth),
  )
}

proof fn rest_is_free(taste: Taste, melody: Melody, grid: Grid, chord: Chord, from: Int, to: Int) {
  require every note in melody.notes { note.end() <= from or to <= note.start }
  claim eighths_cost(taste, melody, grid, chord, from, to) == 0
}
