// The search is given a melody that's cut into half bars, and prices it a note at a time. The help
// prices the uncut melody, an eighth at a time. These lemmas show that the totals are the same.
import ../music/chord { Chord }
import ../music/melody { Melody, Note, max_bars }
import ./cost { HalfBar, Taste }
import ./harmonizer { loop_cost }
import ./stated

pub proof fn totals_agree(
  taste: Taste,
  melody: Melody,
  tune: [HalfBar],
  chords: [Chord],
  from: Size,
) {
  require chords.size == tune.size and from <= tune.size <= 2 * max_bars
  require every i, half_bar in tune {
    half_bar.notes == melody.half_bar(i)
      and half_bar.is_anchor == stated.expects_home(taste.key, melody, i)
  }

  claim loop_cost(taste, tune, chords, from) == range_list(from, chords.size)
    .sum(i => stated.share(taste.key, taste.style, melody, chords, i))
  decreases chords.size - from

  if from < chords.size {
    part = melody.within(4 * from, 4 * from + 4)
    holdings_agree(taste, part, chords[from], part.notes.size, 4 * from, 4 * from + 4)
    prove taste.stated_holding(tune[from].notes, chords[from])
      == eighths_cost(taste, melody, chords[from], 4 * from, 4 * from + 4)
    totals_agree(taste, melody, tune, chords, from + 1)
  }
}

spec fn eighths_cost(taste: Taste, melody: Melody, chord: Chord, from: Int, to: Int) -> Int {
  range_list(from, to)
    .sum(eighth => stated.eighth_cost(taste.key, taste.style, melody, chord, eighth))
}

// The first `count` notes are all that sounds from step `from` up to step `to`.
proof fn holdings_agree(
  taste: Taste,
  melody: Melody,
  chord: Chord,
  count: Size,
  from: Int,
  to: Int,
) {
  require count <= melody.notes.size and from <= to
  require every i, note in melody.notes {
    if i < count { from <= note.start and note.end() <= to } else { to <= note.start }
  }

  claim taste.stated_holding(melody.notes[..count], chord)
    == eighths_cost(taste, melody, chord, from, to)
  decreases count

  if count > 0 {
    last = melody.notes[count - 1]
    holdings_agree(taste, melody, chord, count - 1, from, last.start)
    note_agrees(taste, melody, chord, last)
    rest_is_free(taste, melody, chord, last.end(), to)
  }
}

proof fn note_agrees(taste: Taste, melody: Melody, chord: Chord, note: Note) {
  require melody.notes.has(note)
  claim eighths_cost(taste, melody, chord, note.start, note.end())
    == taste.stated_holding([note], chord)

  sum_scaled(
    range_list(note.start, note.end()),
    stated.note_price(taste.key, taste.style, chord, note.pitch),
    stated.times_counted,
    eighth => stated.eighth_cost(taste.key, taste.style, melody, chord, eighth),
  )
}

proof fn rest_is_free(taste: Taste, melody: Melody, chord: Chord, from: Int, to: Int) {
  require every note in melody.notes { note.end() <= from or to <= note.start }
  claim eighths_cost(taste, melody, chord, from, to) == 0
}
