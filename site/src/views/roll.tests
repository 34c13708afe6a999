// The roll and the lanes under it, in each meter and with a pickup.
import test_tabs { BrowserTab, css, open_tab }
import ../page_helpers { chart, costs, measure, read_all, select_chord }

with test_tabs

// The step at which each match starts, and its length.
fn spans(tab: BrowserTab, selector: Str, steps: Int) -> List<(Int, Int)> {
  measure(tab, selector, steps: steps).map(box => (box.0, box.1))
}

fn starts(tab: BrowserTab, selector: Str, steps: Int) -> List<Int> {
  spans(tab, selector, steps).map(span => span.0)
}

test "the bar lines, beats, numbers and chords follow the meter and the pickup" {
  (ending, steps, bar_lines, pulses, chords) = each(
    ("4-4.0", 16, "0 8", "4 12", "0+4 4+4 8+4 12+4"),
    ("4-4.3", 16, "3 11", "7 15", "0+3 3+4 7+4 11+4 15+1"),
    ("3-4.0", 12, "0 6", "2 4 8 10", "0+4 4+2 6+4 10+2"),
    ("3-4.2", 12, "2 8", "0 4 6 10", "0+2 2+4 6+2 8+4"),
    ("6-8.4", 12, "4 10", "1 7", "0+1 1+3 4+3 7+3 10+2"),
  )
  tab = open_tab("/?tune=2.100.flowing...C4-16.{ending}")
  for (selector, expected) in [
    (".bar-line", bar_lines),
    (".ruler span", bar_lines),
    (".pulse:not(.bar-line)", pulses),
  ] {
    expect starts(tab, selector, steps).map(step => "{step}").join(" ") == expected
  }

  expect read_all(tab, ".ruler span") == "1 2"
  for selector in [".chosen .chord", ".note"] {
    expect spans(tab, selector, steps).map(span => "{span.0}+{span.1}").join(" ") == chords
  }

  expect Set.of(spans(tab, ".band", steps)) == Set.of(spans(tab, ".note", steps))
}

// The bar begins on the closing C.
const short_loop = "/?tune=1.100.flowing.0..G4-2_A4-2_B4-2_D5-1_C5-1.4-4.7"

test "a chord that spans the loop's end shows at both ends, and marks the notes at both" {
  tab = open_tab(short_loop)
  expect chart(tab, "plain") == "C G C" and costs(tab) == "26 20 32"
  expect spans(tab, ".chosen .chord", 8) == [(0, 3), (3, 4), (7, 1)]
  expect spans(tab, ".note.belongs", 8) == [(0, 2), (4, 2), (6, 1), (7, 1)]
  expect spans(tab, ".note:not(.belongs)", 8) == [(2, 1), (3, 1)]
}

test "a chord that spans the loop's end is one chord, whichever end is chosen" {
  tab = open_tab(short_loop)
  select_chord(tab, "plain", 2)
  tab.click(each("Next chord", "Previous chord"))
  expect spans(tab, ".selection", 8).sorted() == [(0, 3), (7, 1)]
  expect tab.is_visible("Bar 1, first half")

  // The A is on the bar's fourth eighth, which counts once.
  expect tab.texts(css(".bill > div")) == [
    "Holding the melody C G A Melody is outside the chord 4",
    "The chord itself I, IV or V · Major triad 0",
    "From G Root falls a fifth 2",
    "On to G, back at the start Root rises a fifth 4",
    "Cost to the plain version 10",
  ]
  select_chord(tab, "wistful", 1)
  tab.click("Pin")
  expect tab.count(css(".pinned")) == 6
  select_chord(tab, "wistful", 3)
  tab.click("Unpin")
  expect tab.count(css(".pinned")) == 0
}

test "a waltz's third beat is named, and keeping its chord is billed as free" {
  tab = open_tab("/?tune=1.100.flowing.0.0-0_1-0.E4-6.3-4.0")
  select_chord(tab, "adventurous", 2)
  expect tab.name_of(css(".chord[aria-current=true]")) == "Bar 1, beat 3: C, pinned"
  expect tab.texts(css(".bill > div"))[2..4] == [
    "From C Same chord, within the bar 0",
    "On to C, back at the start Same chord, over the bar line 18",
  ]
}

test "the cursor says where it is in the bar" {
  tab = open_tab("/?tune=2.100.flowing....3-4.2")
  tab.focus(css(".roll"))
  for (presses, place) in [
    (1, "pickup, eighth 6"), (1, "bar 1, eighth 1"), (6, "bar 2, eighth 1"),
  ] {
    for _ in 0..presses { tab.press("right") }
    expect read_all(tab, "#cursor") == "C, {place}"
  }
}

test "the longest names fit the narrowest chords" {
  tab = open_tab("/?tune=8.100.flowing.0.14-44_15-102..{each("4-4.1", "4-4.2", "3-4.0")}")
  expect tab.count(css(".pinned .symbol", showing: "F♯m7♭5")) >= 3
  expect not tab.overflows_horizontally(css(".chord, .score"))
}

// These are over A♯maj7 in G♯ minor, and over C♭dim in E♭ minor.
test "a double sharp or flat fits the shortest note, and the inspector" {
  set_time_limit(120s)
  (tune, names) = each(
    ("20.0-46_1-46.D4-1_A4-1_D4-1_A4-1_A4-2", "C♯♯ G♯♯ C♯♯ G♯♯ G♯♯"),
    ("15.0-95_1-95.D4-1_F4-1_D4-1_F4-1_F4-2", "E♭♭ G♭♭ E♭♭ G♭♭ G♭♭"),
  )
  tab = open_tab("/?tune=16.100.held.{tune}")
  expect read_all(tab, ".note.belongs") == names
  notes = tab.bounding_boxes(css(".note"))
  for i, name in tab.bounding_boxes(css(".note span")) {
    expect notes[i].x <= name.x and name.x + name.width <= notes[i].x + notes[i].width
  }

  tab.type("Find a chord", tab.texts(css(".name .symbol"))[0].replace(" ", ""))
  expect tab.count(css(".alternatives .tone.belongs")) == 4
  expect not tab.overflows_horizontally(css(".tone, .chips, .alternatives td"))
}
