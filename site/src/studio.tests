// The open song, the selection and Undo.
import test_tabs { css, open_tab }
import ./page_helpers {
  add_note, choose, costs, delete_tune, label_a, label_b, link_of, my_lines, note_count,
  open_a_then_b, read_all, select_chord, shown_key, tune_a, tune_b,
}

with test_tabs

test "the other controls change neither the melody nor a pin, even in a bar that's removed" {
  set_time_limit(120s)

  // The A is held past the end of the loop, and the last two notes and the last pin are beyond it.
  entered = ".1-28_5-65.r-1_G3-1_Cs4-3_E4-9_A5-4_D5-2_B4-4"
  tab = open_tab("/?tune=2.96.held.{entered}")
  for (field, value) in [("Key", "E♭ minor"), ("Tempo", "70"), ("Accompaniment", "Bouncing")] {
    tab.type(field, value)
  }

  select_chord(tab, "wistful", 3)
  for button in [
    "Pin", "Unpin", "Next chord", "Adventurous", "Half notes", "Remove a bar", "Play", "Stop",
    "Download as MIDI", "Add a bar", "Undo", "Redo",
  ] {
    tab.click(button)
  }

  tab.reload()
  tab.click("Write your own")
  choose(tab, "G D♭ F♭ A D C♭ · 2 bars, 1 pin")
  expect link_of(tab) == "/?tune=2.70.bouncing.15{entered}"
}

test "a slide of the tempo is one step to undo" {
  tab = open_tab("/")
  tab.type("Tempo", "100")
  tab.type("Tempo", "110")
  tab.click("Undo")
  expect tab.is_visible("96 bpm") and tab.is_disabled("Undo")
}

test "changes of tempo in a row are one step to undo, until something else changes" {
  set_time_limit(120s)
  tab = open_tab("/?tune=1.100.held...C4-2")
  tab.type("Tempo", "120")
  for button in ["Play", "Stop"] { tab.click(button) }
  tab.type("Tempo", "140")
  tab.click("Pin")
  tab.type("Tempo", "60")
  for (tempo, pinned) in [("140 bpm", 3), ("140 bpm", 0), ("100 bpm", 0)] {
    tab.click("Undo")
    expect tab.is_visible(tempo) and tab.count(css(".pinned")) == pinned
  }
}

test "opening a tune keeps the chosen version, and selects the first chord" {
  set_time_limit(120s)
  tab = open_tab("/")
  choose(tab, "Ode to Joy")
  select_chord(tab, "wistful", 6)
  expect read_all(tab, ".position h2") == "Bar 3, second half"
  choose(tab, "Dvořák's Largo")
  expect read_all(tab, ".chosen .title") == "Wistful"
  expect read_all(tab, ".position h2") == "Bar 1, first half"
  expect shown_key(tab) == "E♭ major (estimated)" and costs(tab) == "23 31 52"
}

test "opening an unchanged sample over itself leaves nothing to undo" {
  tab = open_tab("/")
  choose(tab, "Auld Lang Syne")
  expect tab.is_disabled("Undo") and my_lines(tab).is_empty()
}

test "undoing an opening brings back the tune before, and later changes belong to it" {
  set_time_limit(120s)
  tab = open_a_then_b()
  choose(tab, label_a)
  tab.click("Undo")
  expect link_of(tab) == tune_b
  add_note(tab)
  choose(tab, "Ode to Joy")
  expect my_lines(tab) == [label_b, label_a]
  choose(tab, label_b)
  expect note_count(tab) == 8
  choose(tab, label_a)
  expect link_of(tab) == tune_a
}

test "a new tune that's left by Undo stays in the menu, and Redo goes back to its line" {
  set_time_limit(120s)
  tab = open_a_then_b()
  tab.click("Undo")
  expect link_of(tab) == tune_a and my_lines(tab) == [label_a, label_b]
  tab.click("Redo")
  add_note(tab)
  expect note_count(tab) == 8 and my_lines(tab) == [label_b, label_a]
}

test "Undo passes over a deleted tune, and still has the steps of the others" {
  set_time_limit(120s)
  tab = open_a_then_b()
  add_note(tab)
  choose(tab, label_a)
  add_note(tab)
  choose(tab, "Ode to Joy")
  delete_tune(tab, label_a)
  tab.click("Undo")
  expect note_count(tab) == 8
  tab.click("Undo")
  expect link_of(tab) == tune_b and tab.is_disabled("Undo") and my_lines(tab) == [label_b]
}
