import test_tabs { BrowserTab, open_tab }
import ../helpers { happy_birthday }
import ../page_helpers { chart, open_twinkle, select_chord }
import ../sound/midi_helpers { MidiFile, read_midi }

with test_tabs

table intervals_of(suffix: Str) -> List<Int> {
  ""     => [0, 4, 7]
  "m"    => [0, 3, 7]
  "7"    => [0, 4, 7, 10]
  "maj7" => [0, 4, 7, 11]
  "m7"   => [0, 3, 7, 10]
  "m6"   => [0, 3, 7, 9]
  "sus4" => [0, 5, 7]
  "dim"  => [0, 3, 6]
  "m7♭5" => [0, 3, 6, 10]
  else   => []
}

// The notes that a musician reads in a symbol such as "B♭m7", from its root up, with C as 0.
fn notes_of(symbol: Str) -> List<Int> {
  letter = "C D EF G A B".find(symbol[0]) else panic("not a chord: {symbol}")
  rest = symbol[1..]
  (root, suffix) = match (rest.strip_prefix("♯"), rest.strip_prefix("♭")) {
    (some(after), _) => (letter + 1, after)
    (_, some(after)) => (letter + 11, after)
    else => (letter, rest)
  }

  intervals_of(suffix).map(interval => (root + interval) % 12)
}

// Downloads a version, and expects the file to have the chords that the page shows for it.
fn download(tab: BrowserTab, title: Str) -> MidiFile {
  tab.click(title)
  tab.click("Download as MIDI")
  style = title.lower_ascii()
  saved = tab.downloads().last() else panic("nothing was downloaded")
  expect saved.name == "melody-{style}.mid"
  file = read_midi(saved.body)
  chords = chart(tab, style).words().list().map(notes_of)
  for i, notes in chords { expect file.harmony(i) == Set.of(notes) }
  expect file.part("bass").map(note => note.2 % 12) == chords.map(notes => notes[0])
  expect file.notes.all(note => note.start + note.length <= 4 * chords.size)
  expect file.track_ends == List.filled(4, 4 * chords.size)
  file
}

// It has rests, a repeated note, the roll's lowest and highest, and notes that cross a bar line.
const awkward_tune = "/?tune=3.150.flowing...r-1_G3-1_G3-1_A5-3_r-1_Cs4-3_E4-2_r-2_D5-6_B4-4"

test "each version's file has the whole melody, unaltered, over that version's chords" {
  tab = open_tab(awkward_tune)
  tab.type("Accompaniment", each("Flowing", "Held chords", "Bouncing"))
  select_chord(tab, "plain", 4)
  tab.type("Find a chord", "Fm6")
  tab.click("Pin Fm6")
  expect Set.of(["plain", "wistful", "adventurous"].map(style => chart(tab, style))).size == 3
  for title in ["Plain", "Wistful", "Adventurous"] {
    file = download(tab, title)
    expect file.part("lead")
      == [(1, 1, 55), (2, 1, 55), (3, 3, 81), (7, 3, 61), (10, 2, 64), (14, 6, 74), (20, 4, 71)]
    expect file.harmony(3) == Set.of([5, 8, 0, 2])
    expect file.microseconds_a_beat == 400_000
  }
}

test "the file ends where the loop does, and has the tempo that's set" {
  tab = open_tab(awkward_tune)
  tab.click("Remove a bar")
  tab.type("Tempo", "60")
  file = download(tab, "Plain")
  expect file.part("lead")[4..] == [(10, 2, 64), (14, 2, 74)]
  expect file.microseconds_a_beat == 1_000_000
}

test "the longest tune is downloaded whole" {
  tab = open_tab("/?tune=32.96.flowing...{"G3-1_A5-1_".repeat(128)}")
  expect download(tab, "Adventurous").part("lead")
    == List.filled_by(256, step => (Int(step), 1, if step % 2 == 0 { 55 } else { 81 }))
}

test "a file has its loop's closing rests, with any accompaniment" {
  tab = open_tab("/?tune=2.100.silent...C4-2_E4-2")
  tab.type("Accompaniment", each("Flowing", "Held chords", "Bouncing", "Melody alone"))
  tab.click("Download as MIDI")
  file = read_midi(tab.downloads()[0].body)
  expect file.track_ends == [16, 16, 16, 16]
  expect file.part("lead") == [(0, 2, 60), (2, 2, 64)]
}

test "a waltz's file begins with its pickup, and has a bass on the third beat of a change" {
  tab = open_tab("/?tune=8.100.bouncing...{happy_birthday}.3-4.2")
  tab.click("Download as MIDI")
  file = read_midi(tab.downloads()[0].body)
  expect file.meters == [(0, "2/8"), (2, "3/4")] and file.track_ends == [48, 48, 48, 48]
  expect file.part("lead")[0] == (0, 1, 67) and file.part("lead").size == 25

  // Bar 1 is C C, from the third eighth, and bar 2 is G C.
  expect file.part("bass").filter(note => note.0 < 14) == [(2, 2, 48), (8, 2, 43), (12, 2, 48)]
  expect file.part("keys").filter(note => 2 <= note.0 < 8)
    == [(4, 1, 55), (4, 1, 60), (4, 1, 64), (6, 1, 55), (6, 1, 60), (6, 1, 64)]
}

test "the download is the chosen version" {
  tab = open_twinkle()
  tab.click("Wistful")
  tab.click("Download as MIDI")
  file = tab.downloads()[0]
  expect file.name == "melody-wistful.mid" and file.body.starts_with("MThd")

  // The bass strikes a D, which it never does in the plain version.
  expect file.body.contains([0x92, 50])
}
