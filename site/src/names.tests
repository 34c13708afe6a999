// What the page calls notes and chords in each key.
import test_tabs { css, open_tab }
import ./page_helpers { my_lines, read_all }

with test_tabs

test "a numeral gives the distance from the tonic, however the root is spelled" {
  tab = open_tab("/?tune=1.100.held.16.0-46_1-16.F4-4_E4-4")
  expect tab.value("Key") == "E minor"
  expect read_all(tab, ".name .symbol, .name small") == "B♭maj7 ♯IVmaj7"
}

test "in E♭ minor, the note above the tonic is F♭, in the roll and in the menu" {
  set_time_limit(120s)
  tab = open_tab("/?tune=1.100.held.15.0-15_1-15.E4-4_Ds4-4")
  expect tab.value("Key") == "E♭ minor" and read_all(tab, ".note") == "F♭ E♭"
  expect read_all(tab, ".note:not(.belongs)") == "F♭"
  tab.click("Write your own")
  expect my_lines(tab) == ["F♭ E♭ · 1 bar, 2 pins"]
}

test "a chord is found only by the name that it has in the key" {
  tab = open_tab("/?tune=1.100.held.11..B4-8")
  expect tab.value("Key") == "B major"
  for (typed, found) in [("F#", 9), ("Gb", 0)] {
    tab.type("Find a chord", typed)
    expect tab.count(css(".alternatives .symbol")) == found
  }
}
