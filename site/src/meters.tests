// Choosing a meter and a pickup.
import test_tabs { BrowserTab, css, open_blank_tab, open_tab }
import ./helpers { happy_birthday }
import ./page_helpers { chart, choose, costs, link_of, measure, read_all, select_chord }
import ./sound/midi_helpers { read_midi }

with test_tabs

// The meter, the pickup in eighths and the number of bars, as the controls show them.
fn settings(tab: BrowserTab) -> Text {
  "{tab.value("Meter")}, {tab.value("Pickup")}, {read_all(tab, ".stepper output")}"
}

test "Happy Birthday becomes a waltz with a pickup, a step at a time, and stays one" {
  set_time_limit(240s)
  opened = "/?tune=6.100.flowing...{happy_birthday}"
  tab = open_tab(opened)
  expect settings(tab) == "four_four, 0, 6 bars" and costs(tab) == "94 70 140"
  tab.type("Meter", "3/4")
  expect settings(tab) == "three_four, 0, 8 bars" and costs(tab) == "133 88 159"
  tab.type("Pickup", "2 eighths")
  expect costs(tab) == "86 74 131"

  // The last chord comes first, under the pickup, and bar 1 begins at the first A.
  expect chart(tab, "plain") == "C C C G C F G C C C C G F C G C"
  expect measure(tab, ".bar-line", steps: 48)[0].0 == 2
  expect measure(tab, ".note", steps: 48)[2] == (2, 2, 69)
  link = link_of(tab)
  expect link == "/?tune=8.100.flowing...{happy_birthday}.3-4.2"

  for _ in 0..2 { tab.click("Undo") }
  expect link_of(tab) == opened and settings(tab) == "four_four, 0, 6 bars"
  for _ in 0..2 { tab.click("Redo") }
  tab.reload()
  for it in [tab, open_tab(link, browser: "fresh")] {
    expect settings(it) == "three_four, 2, 8 bars" and costs(it) == "86 74 131"
  }

  tab.click("Write your own")
  expect settings(tab) == "four_four, 0, 4 bars"
}

test "a pickup that's too long for a new meter becomes none, and one Undo brings it back" {
  set_time_limit(120s)
  tab = open_tab("/?tune=1.100.flowing.0..G4-2_A4-2_B4-2_D5-1_C5-1")
  expect costs(tab) == "46 36 51"
  tab.type("Pickup", "7 eighths")
  expect costs(tab) == "26 20 32"
  tab.type("Meter", "6/8")
  expect settings(tab) == "six_eight, 0, 2 bars"
  expect read_all(tab, "option").contains("None 1 eighth 2 eighths 3 eighths 4 eighths 5 eighths")
  expect not read_all(tab, "option").contains("6 eighths")
  tab.click("Undo")
  expect settings(tab) == "four_four, 7, 1 bar" and costs(tab) == "26 20 32"
}

test "a pin under Auld Lang Syne's pickup is bar 8's, and goes and comes with that bar" {
  set_time_limit(240s)
  tab = open_tab("/")
  expect settings(tab) == "four_four, 2, 8 bars"
  select_chord(tab, "plain", 1)
  expect tab.is_visible("Bar 8, second half")
  tab.click("Pin C")
  expect link_of(tab).starts_with("/?tune=8.96.flowing..15-0.C4-2_") and costs(tab) == "106 97 178"
  expect measure(tab, ".pinned", steps: 64).map(box => box.0) == [0, 62, 0, 62, 0, 62]
  expect measure(tab, ".note.belongs", steps: 64)[0] == (0, 2, 60)
  expect measure(tab, ".note:not(.belongs)", steps: 64).last() == (62, 2, 65)

  tab.type("Accompaniment", "Held chords")
  tab.click("Download as MIDI")
  file = read_midi(tab.downloads()[0].body)
  for start in [0, 62] {
    expect (file.part("bass") + file.part("keys")).filter(note => note.0 == start)
      == [48, 55, 60, 64].map(pitch => (start, 2, pitch))
  }

  tab.click("Remove a bar")
  expect tab.name_of(css(".chosen .chord:first-child"))
    .starts_with("Bar 7, second half, in the pickup")
  expect tab.count(css(".pinned")) == 0 and costs(tab) == "75 60 121"
  tab.click("Add a bar")
  expect tab.count(css(".pinned")) == 6 and costs(tab) == "106 97 178"
}

test "a pin keeps its bar and its place in a new meter" {
  set_time_limit(240s)
  tab = open_tab("/")
  choose(tab, "Row Your Boat")
  expect settings(tab) == "six_eight, 0, 8 bars"
  tab.type("Meter", "3/4")
  expect costs(tab) == "59 71 140"
  select_chord(tab, "plain", 13)
  tab.click("Pin G7")
  tab.type("Meter", "4/4")
  expect settings(tab) == "four_four, 0, 8 bars"
  expect measure(tab, ".note", steps: 64).last() == (44, 4, 60)
  expect tab.name_of(css(".chosen .pinned")) == "Bar 7, first half: G7, pinned"
}

const refusal = "This tune wouldn't fit in 32 bars of 3/4, so it stays in 4/4."

test "a meter that would take more than 32 bars is refused, and changes nothing" {
  set_time_limit(240s)
  tab = open_tab("/?tune=32.100.flowing...C4-192")
  expect tab.is_disabled("Add a bar")
  tab.type("Meter", "3/4")
  expect settings(tab) == "three_four, 0, 32 bars" and not tab.is_visible(refusal)
  expect measure(tab, ".note", steps: 192).last() == (190, 2, 60)
  tab.click("Undo")
  tab.press_in(css(".roll"), "shift+right")
  tab.type("Meter", "3/4")
  expect tab.is_visible(refusal) and settings(tab) == "four_four, 0, 32 bars"
  expect link_of(tab) == "/?tune=32.100.flowing...C4-193"
  tab.click("Undo")
  expect link_of(tab) == "/?tune=32.100.flowing...C4-192"
}

test "both settings are chosen by arrows or by typing, which switches no version" {
  set_time_limit(120s)
  tab = open_tab("/?tune=2.100.flowing...C4-8")
  (to_waltz, to_two) = each((["down"], ["down", "down"]), (["3"], ["2"]))
  for key in to_waltz { tab.press_in("Meter", key) }
  tab.press("tab")
  for key in to_two { tab.press(key) }
  expect settings(tab) == "three_four, 2, 2 bars" and tab.is_focused("Pickup")
  expect read_all(tab, ".chosen .title") == "Plain"
  tab.press("ctrl+z")
  expect settings(tab) == "three_four, {to_two.size - 1}, 2 bars"
}

test "both settings are in reach on a phone" {
  set_time_limit(120s)
  tab = open_blank_tab()
  tab.add_touch_screen()
  tab.resize(360, 740)
  tab.visit("/?tune=2.100.flowing...C4-8")
  for (field, option) in [("Meter", "6/8"), ("Pickup", "5 eighths")] {
    box = tab.bounding_box(field)
    expect 0.0 <= box.x and box.x + box.width <= 360.0 and box.height >= 36.0
    tab.type(field, option)
  }

  expect settings(tab) == "six_eight, 5, 2 bars" and not tab.overflows_horizontally(css("html"))
}
