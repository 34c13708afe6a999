import test_tabs { BrowserTab, css, open_tab }
import ../harmony/preferences { Charge }
import ../page_helpers { read_all, select_chord }

with test_tabs

// Each row of the help, beside the charge that the claims read its words as.
const stated: List<(Charge, Text)> = [
  (:root_note, "Melody only doubles the root 0 0 1"),
  (:outside_note, "Melody is outside the chord 4 3 3"),
  (:rubbing_note, "Melody rubs by a semitone 5 5 5"),
  (:clashing_note, "Melody clashes outside the key 10 10 10"),
  (:primary, "I, IV or V 0 1 5"),
  (:secondary, "In the key, but not I, IV or V 6 0 4"),
  (:borrowed, "Borrowed from the parallel key 24 2 2"),
  (:applied, "Dominant of another chord 14 7 0"),
  (:remote, "Far from the key 40 24 12"),
  (:bright, "Major triad 0 4 3"),
  (:dark, "Minor triad 0 1 4"),
  (:dominant, "Dominant seventh 6 7 0"),
  (:soft, "Major or minor seventh 16 3 2"),
  (:aching, "Minor sixth or suspension 18 5 9"),
  (:tense, "Diminished fifth 18 5 3"),
  (:away, "Tune opens or closes away from home 40 30 30"),
  (:held, "Same chord, within the bar 0 5 14"),
  (:held_over, "Same chord, over the bar line 3 10 18"),
  (:recolored, "Same root, new color 5 6 10"),
  (:fifth_down, "Root falls a fifth 2 1 0"),
  (:fifth_up, "Root rises a fifth 4 2 6"),
  (:third_down, "Root falls a third 4 1 3"),
  (:third_up, "Root rises a third 8 5 5"),
  (:step_down, "Root steps down 8 4 3"),
  (:step_up, "Root steps up 4 4 5"),
  (:tritone, "Root leaps a tritone 14 12 7"),
  (:unresolved, "Tension is left unresolved 12 12 14"),
  (:adrift, "Second chord in a row outside the key 10 6 2"),
]

fn open_help() -> BrowserTab {
  tab = open_tab("/")
  tab.click("How the chords are chosen")
  tab
}

test "the help states every price that's charged, under the version that charges it" {
  tab = open_help()
  expect tab.texts(css(".prices thead tr")) == [
    "Holding the melody Plain Wistful Adventurous",
    "The chord itself Plain Wistful Adventurous",
    "Following the last chord Plain Wistful Adventurous",
  ]
  expect tab.texts(css(".prices tbody tr")) == stated.map(row => row.1)
  expect tab.texts(css(".prices tbody tr:first-child")) == [0, 4, 16].map(i => stated[i].1)
  expect stated.map(row => row.0) == Charge.all
  for (charge, row) in stated {
    prices = "{charge.price(:plain)} {charge.price(:wistful)} {charge.price(:adventurous)}"
    expect row == "{charge.label} {prices}"
  }
}

const small_print = """
  Those are for each eighth note that sounds. In 4/4, each chord's eighths count 4, 1, 2 and 1
  times. In 3/4, the first chord's count 4, 1, 2 and 1, and the second's 2 and 1. In 6/8, each
  chord's count 4, 1 and 2.

  A pickup completes the last bar, so it sounds under that bar's chords, and counts by its place
  there. A chord that spans the loop's end shows at both ends, and pays once.

  A note outside the chord pays just one of the last three. It rubs if it's a semitone from a note
  of the chord, and clashes instead if either of the two is outside the key. A minor key's notes are
  those of the natural minor.

  A chord pays for one place in the key, the first that fits: in the key, the dominant of another
  chord, borrowed, or far. A minor key counts a major V as its own, and borrows only on its own
  roots.

  I, IV and V are any chords in the key on those roots, and a major V may be V7. The dominant of
  another chord is a major triad or a dominant seventh on one of the key's notes, a fifth above
  another.

  Home is the key's own triad on the tonic, alone or with a seventh from the key. It's expected at
  bar 1's first chord. If the tune's last note is the tonic, it's also expected where that note
  starts, and at the first chord of each bar that it's held into.

  Of those, a held chord pays only for being held. In 3/4, the same chord within the bar is free in
  every version.

  A dominant seventh, or the dominant of another chord, resolves by falling a fifth, or by stepping
  up into the key from its major third to its fourth, its fifth to its sixth, or its minor seventh
  to its tonic. A dominant seventh may also fall a semitone. A suspension resolves on its own root.
  A diminished fifth rises a semitone, and m7♭5 may also fall a fifth.
  """

test "the help's small print is the words that harmony/stated.stet was written from" {
  paragraphs = small_print.split_text("\n\n").list().map(lines => lines.replace("\n", " "))
  expect open_help().texts(css(".help p.muted")) == paragraphs
}

// F and A are in these keys. D7 has an F♯ and E has a G♯, which aren't.
test "a note of the key is billed as a clash where the small print says" {
  tab = open_tab(each("/?tune=1.96.held.0.0-26.r-1_F4-1", "/?tune=1.96.held.21.0-4.r-1_A4-1"))
  expect tab.texts(css(".bill > div"))[0].ends_with(" Melody clashes outside the key 10")
  tab.click("How the chords are chosen")
  expect tab.has_text(css(".help"), "clashes instead if either of the two is outside the key")
}

// The numbers at the end of a line that the page shows.
fn figures(line: Str, count: Size) -> List<Int> {
  words = line.words().list()
  words[words.size - count..].map(word => word.to_int() else panic("not a figure: {line}"))
}

// What the help's rows ask for the reasons that a line of a bill gives.
fn look_up(line: Str, rows: [Text], column: Size) -> Int {
  rows.sum(row => {
    words = row.words().list()
    label = words[..words.size - 3].join(" ")

    // "I, IV or V" is also the end of "In the key, but not I, IV or V".
    is_given = line.contains(label) and not line.contains("not {label}")
    if is_given { figures(row, 3)[column] } else { 0 }
  })
}

// The pins are A♭, D7, Bdim and Am, and each has one note that's off the beat, and so counts once.
test "a reader of the help can work out each bill, and each version's cost" {
  (column, style) = each((0, "plain"), (1, "wistful"), (2, "adventurous"))
  tab = open_tab("/?tune=2.96.held.0.0-8_1-26_2-95_3-21.r-1_A4-1_r-3_D4-1_r-3_E4-1_r-3_G4-1")
  tab.click("How the chords are chosen")
  rows = tab.texts(css(".prices tbody tr"))
  tab.click("Close")
  expect read_all(tab, ".chosen .symbol") == "A♭ D7 Bdim Am"
  var total = 0
  for number in 1..=4 {
    select_chord(tab, style, number)
    lines = tab.texts(css(".bill > div"))
    due = lines[..4].map(line => look_up(line, rows, column))
    expect lines.map(line => figures(line, 1)[0]) == due + [due.sum()]

    // The move onward is on the next chord's bill too.
    total += due[..3].sum()
  }

  expect read_all(tab, ".chosen .cost") == "cost {total}"
}

test "the help states each version's prices" {
  tab = open_tab("/")
  tab.click("How the chords are chosen")
  rows = tab.texts(css(".prices tbody tr"))
  expect rows.size == 28 and rows.has("Dominant of another chord 14 7 0")
  tab.click("Close")
  expect tab.count(css(".prices")) == 0
}
