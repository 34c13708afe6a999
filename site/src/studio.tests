import test_tabs { css, open_blank_tab, open_tab }
import ./page_helpers { choose, costs, link_of, my_lines, read_all, select_chord }

with test_tabs

const own_tune = "/?tune=1.96.held..1-28.A4-4_B4-4"

test "a linked song opens, and later changes outlast a reload" {
  tab = open_tab(own_tune)
  expect read_all(tab, ".note") == "A B" and read_all(tab, ".pinned .symbol") == "E7 E7 E7"
  tab.click("Add a bar")
  tab.type("Tempo", "70")
  tab.reload()
  expect tab.is_visible("2 bars") and tab.is_visible("70 bpm") and read_all(tab, ".note") == "A B"
}

test "the copied link has the song" {
  tab = open_tab(own_tune)
  expect link_of(tab) == own_tune
}

test "the other controls change neither the melody nor a pin, even in a bar that's removed" {
  set_time_limit(120s)

  // The A is held past the end of the loop, and the last two notes and the last pin are beyond it.
  entered = ".1-28_5-65.r-1_G3-1_Cs4-3_E4-9_A5-4_D5-2_B4-4"
  tab = open_tab("/?tune=2.96.held.{entered}")
  for (field, value) in [("Key", "E♭ minor"), ("Tempo", "70"), ("Accompaniment", "Bouncing")] {
    tab.type(field, value)
  }

  select_chord(tab, "wistful", 3)
  for button in [
    "Pin", "Unpin", "Next chord", "Adventurous", "Half notes", "Remove a bar", "Play", "Stop",
    "Download as MIDI", "Add a bar", "Undo", "Redo",
  ] {
    tab.click(button)
  }

  tab.reload()
  tab.click("Write your own")
  choose(tab, "G D♭ F♭ A D C♭ · 2 bars, 1 pin")
  expect link_of(tab) == "/?tune=2.70.bouncing.15{entered}"
}

test "a damaged link leaves the saved song alone" {
  tab = open_tab(own_tune)
  tab.visit("/?tune=1.96")
  expect tab.is_visible("That link is damaged, so its tune couldn't be opened.")
  expect read_all(tab, ".note") == "A B"
}

test "opening another tune keeps the person's own in the menu" {
  set_time_limit(120s)
  tab = open_tab(own_tune)
  tab.click("Write your own")
  tab.click("Write your own")
  tab.reload()
  expect my_lines(tab) == ["A B · 1 bar, 1 pin"]
  choose(tab, "A B · 1 bar, 1 pin")
  expect read_all(tab, ".note") == "A B"
}

test "a song that has pins but no notes yet is kept in the menu too" {
  set_time_limit(120s)
  tab = open_tab("/?tune=1.96.held..0-21_1-28.")
  tab.click("Write your own")
  tab.reload()
  expect my_lines(tab) == ["Am E7 · 1 bar, 2 pins"]
  choose(tab, "Am E7 · 1 bar, 2 pins")
  expect read_all(tab, ".chosen .pinned .symbol") == "Am E7"
}

test "the oldest of many tunes can be reached in the menu" {
  set_time_limit(120s)
  codes = List.filled_by(60, i => `"1.` + "{60 + i}" + `.held...C4-2"`) + [`"1.96.held...G3-8"`]
  tab = open_blank_tab()
  tab.store(:local, "songs", `{"current":"1.96.held...A4-8","earlier":[` + codes.join(",") + "]}")
  tab.visit("/")
  tab.click("Write your own")
  choose(tab, "G · 1 bar")
  expect read_all(tab, ".note") == "G G"
}

test "a slide of the tempo is one step to undo" {
  tab = open_tab("/")
  tab.type("Tempo", "100")
  tab.type("Tempo", "110")
  tab.click("Undo")
  expect tab.is_visible("96 bpm") and tab.is_disabled("Undo")
}

test "changes of tempo in a row are one step to undo, until something else changes" {
  set_time_limit(120s)
  tab = open_tab("/?tune=1.100.held...C4-2")
  tab.type("Tempo", "120")
  for button in ["Play", "Stop"] { tab.click(button) }
  tab.type("Tempo", "140")
  tab.click("Pin")
  tab.type("Tempo", "60")
  for (tempo, pinned) in [("140 bpm", 3), ("140 bpm", 0), ("100 bpm", 0)] {
    tab.click("Undo")
    expect tab.is_visible(tempo) and tab.count(css(".pinned")) == pinned
  }
}

test "opening a tune keeps the chosen version, and selects the first chord" {
  set_time_limit(120s)
  tab = open_tab("/")
  choose(tab, "Ode to Joy")
  select_chord(tab, "wistful", 6)
  expect read_all(tab, ".position h2") == "Bar 3, second half"
  choose(tab, "Dvořák's Largo")
  expect read_all(tab, ".chosen .title") == "Wistful"
  expect read_all(tab, ".position h2") == "Bar 1, first half"
  expect tab.value("Key") == "estimate" and costs(tab) == "23 31 52"
  expect read_all(tab, "option[value=estimate]") == "E♭ major (estimated)"
}
