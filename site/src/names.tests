// What the page calls notes and chords in each key.
import test_tabs { css, open_tab }
import ./page_helpers { chart, choose, costs, my_lines, read_all, select_chord, shown_key }

with test_tabs

test "in G♯ minor, chords and notes are named for the key's own rows" {
  set_time_limit(120s)
  tab = open_tab("/")
  choose(tab, "Korobeiniki")
  tab.click("Transpose down")
  expect shown_key(tab) == "G♯ minor (estimated)" and costs(tab) == "105 119 203"
  expect chart(tab, "plain").starts_with("G♯m C♯m G♯m G♯m D♯ D♯7 ")
  expect tab.texts(css(".note"))[12..16] == ["A♯", "B", "C♯", "D♯"]
  select_chord(tab, "plain", 6)
  expect tab.is_visible("D♯ dominant seventh: D♯ F♯♯ A♯ C♯")
  select_chord(tab, "adventurous", 3)
  expect tab.is_visible("A♯ dominant seventh: A♯ C♯♯ E♯ G♯")
}

test "in D♭ major, iv is G♭m" {
  set_time_limit(120s)
  tab = open_tab("/")
  choose(tab, "Row Your Boat")
  tab.click("Transpose up")
  expect shown_key(tab) == "D♭ major (estimated)" and costs(tab) == "67 67 141"
  select_chord(tab, "wistful", 16)
  expect read_all(tab, ".name .symbol, .name small") == "G♭m iv"
  expect tab.is_visible("G♭ minor: G♭ B♭♭ D♭") and read_all(tab, ".bill .belongs") == "D♭"
  expect read_all(tab, ".note").ends_with(" D♭")
}

test "a numeral gives the distance from the tonic, however the root is spelled" {
  tab = open_tab("/?tune=1.100.held.16.0-46_1-16.F4-4_E4-4")
  expect shown_key(tab) == "E minor"
  expect read_all(tab, ".name .symbol, .name small") == "B♭maj7 ♯IVmaj7"
}

test "in a minor key, the note above the tonic is a lowered second, unless its chord has it" {
  tab = open_tab("/?tune=1.100.held.16.0-16_1-25.F4-4_F4-4")
  expect read_all(tab, ".note:not(.belongs)") == "F" and read_all(tab, ".note.belongs") == "E♯"
  expect read_all(tab, ".note") == "F E♯"
  tab.visit("/?tune=1.100.held.21.0-21_1-21.As4-4_A4-4")
  expect read_all(tab, ".note") == "B♭ A"
}

test "in E♭ minor, the note above the tonic is F♭, in the roll and in the menu" {
  set_time_limit(120s)
  tab = open_tab("/?tune=1.100.held.15.0-15_1-15.E4-4_Ds4-4")
  expect shown_key(tab) == "E♭ minor" and read_all(tab, ".note") == "F♭ E♭"
  expect read_all(tab, ".note:not(.belongs)") == "F♭"
  tab.click("Write your own")
  expect my_lines(tab) == ["F♭ E♭ · 1 bar, 2 pins"]
}

test "a chord is found only by the name that it has in the key" {
  tab = open_tab("/?tune=1.100.held.11..B4-8")
  expect shown_key(tab) == "B major"
  for (typed, found) in [("F#", 9), ("Gb", 0)] {
    tab.type("Find a chord", typed)
    expect tab.count(css(".alternatives .symbol")) == found
  }
}
