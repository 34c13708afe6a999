import test_tabs { open_blank_tab, open_tab, role }
import ../helpers { chord_named, tune }
import ../page_helpers {
  add_note, choose, click_roll, delete_tune, heading, label_a, label_b, link_of, my_lines,
  note_count, open_a_then_b, read_all, tune_a, tune_b,
}

with test_tabs

test "a song is known by its first six notes, or by its pins if it has none" {
  var song = Song { bars: 1 }
  expect describe(song) == "No notes · 1 bar"
  song.toggle_pin(7, chord_named("Fm6"))
  expect describe(song) == "Fm6 · 1 bar"
  song.toggle_pin(0, chord_named("Am"))
  expect describe(song) == "Am Fm6 · 1 bar, 1 pin"
  song.melody = tune("C4-1 D4-1 E4-1 F4-1 G4-1 A4-1 B4-1 C5-1")
  expect describe(song) == "C D E F G A · 1 bar, 1 pin"
}

test "opening another tune keeps the person's own in the menu" {
  set_time_limit(120s)
  tab = open_tab("/?tune=1.96.held..1-28.A4-4_B4-4")
  tab.click("Write your own")
  tab.click("Write your own")
  tab.reload()
  expect my_lines(tab) == ["A B · 1 bar, 1 pin"]
  choose(tab, "A B · 1 bar, 1 pin")
  expect read_all(tab, ".note") == "A B"
}

test "a song that has pins but no notes yet is kept in the menu too" {
  set_time_limit(120s)
  tab = open_tab("/?tune=1.96.held..0-21_1-28.")
  tab.click("Write your own")
  tab.reload()
  expect my_lines(tab) == ["Am E7 · 1 bar, 2 pins"]
  choose(tab, "Am E7 · 1 bar, 2 pins")
  expect read_all(tab, ".chosen .pinned .symbol") == "Am E7"
}

test "the oldest of many tunes can be reached in the menu" {
  set_time_limit(120s)
  codes = List.filled_by(60, i => `"1.` + "{60 + i}" + `.held...C4-2"`) + [`"1.96.held...G3-8"`]
  tab = open_blank_tab()
  tab.store(:local, "songs", `{"current":"1.96.held...A4-8","earlier":[` + codes.join(",") + "]}")
  tab.visit("/")
  tab.click("Write your own")
  choose(tab, "G · 1 bar")
  expect read_all(tab, ".note") == "G G"
}

test "going back and forth between two tunes leaves two lines, each with its latest state" {
  set_time_limit(240s)
  tab = open_a_then_b()
  for _ in 0..5 {
    for label in [label_a, label_b] {
      choose(tab, label)
      add_note(tab)
    }
  }

  choose(tab, "Ode to Joy")
  expect my_lines(tab) == [label_b, label_a]
  for _ in 0..2 {
    for label in [label_a, label_b] {
      choose(tab, label)
      expect note_count(tab) == 12
    }

    tab.reload()
  }
}

test "however a tune is changed, it keeps its one line, and the other tune is left alone" {
  set_time_limit(240s)
  tab = open_a_then_b()
  choose(tab, label_a)
  for change in ["note", "Pin", "Add a bar", "Tempo", "Key", "Accompaniment", "Undo", "reload"] {
    match change {
      "note" => add_note(tab)
      "Tempo" => tab.type(change, "70")
      "Key" => tab.type(change, "F major")
      "Accompaniment" => tab.type(change, "Bouncing")
      "Undo" => for _ in 0..3 { tab.press("ctrl+z") }
      "reload" => tab.reload()
      else => tab.click(change)
    }

    latest = link_of(tab)
    choose(tab, label_b)
    expect link_of(tab) == tune_b
    lines = my_lines(tab)
    expect lines.size == 2 and lines[0] == label_b
    choose(tab, lines[1])
    expect link_of(tab) == latest
  }
}

test "a link begins another tune, even if one of mine came from it" {
  set_time_limit(120s)
  tab = open_tab(tune_a)
  add_note(tab)
  tab.visit(tune_a)
  for _ in 0..2 { add_note(tab) }
  choose(tab, "Ode to Joy")
  expect my_lines(tab) == [label_a, label_a]

  // Each in turn is the last line, which ends with its Delete.
  for notes in [8, 9] {
    tab.click("Tunes")
    for key in ["end", "up", "enter"] { tab.press(key) }
    expect note_count(tab) == notes
  }
}

test "a tune keeps its line when it's emptied, and isn't taken over by a new one" {
  set_time_limit(120s)
  tab = open_tab("/?tune=4.100.flowing...C4-2")
  tab.click("Write your own")
  choose(tab, "C · 4 bars")
  click_roll(tab, 0.5, 60)
  tab.click("Write your own")
  click_roll(tab, 0.5, 67)
  choose(tab, "Ode to Joy")
  expect my_lines(tab) == ["G · 4 bars", "No notes · 4 bars"]
}

test "deleting a tune asks first, and leaves the others" {
  set_time_limit(120s)
  tab = open_a_then_b()
  choose(tab, "Ode to Joy")
  choose(tab, "Delete {label_a}")
  expect tab.is_visible("Delete “{label_a}”?")
  tab.click("Cancel")
  expect my_lines(tab) == [label_b, label_a]
  delete_tune(tab, label_a)
  tab.reload()
  expect heading(tab) == "Ode to Joy" and my_lines(tab) == [label_b]
  keys = tab.stored_keys(:local)
  expect keys.filter(key => not key.starts_with("tune/")) == ["songs"]
  expect not keys.any(key => (tab.stored(:local, key) else "").contains("C4-2_D4-2_E4-2"))
  choose(tab, label_b)
  expect link_of(tab) == tune_b
}

test "of two tunes with one name, the keys delete just the one that's chosen" {
  set_time_limit(120s)
  tab = open_blank_tab()
  for link in [tune_a, tune_b] {
    tab.visit(link)
    tab.press_in("Name this tune", "enter")
    for key in ["x", "enter"] { tab.press(key) }
  }

  tab.press_in("Write your own", "enter")
  tab.press_in("Tunes", "enter")
  for key in ["end", "space"] { tab.press(key) }
  tab.press_in("Delete", "space")
  expect tab.is_visible("Play") and tab.is_focused("Tunes") and my_lines(tab) == ["x"]
  choose(tab, "x")
  expect link_of(tab) == tune_b
}

test "a tune with the widest name can be named, found and deleted on a phone" {
  set_time_limit(120s)
  name = "W".repeat(40)
  tab = open_blank_tab()
  tab.add_touch_screen()
  tab.resize(360, 740)
  tab.visit(tune_a)
  tab.tap("Name this tune")
  tab.type("Name", name)
  for button in ["Save", "Write your own", "Tunes"] { tab.tap(button) }
  menu = tab.bounding_box(role(:menu))
  expect 0.0 <= menu.x and menu.x + menu.width <= 360.0
  expect not tab.overflows_horizontally(role(:menu))
  tab.tap("Delete {name}")
  expect not tab.overflows_horizontally(role(:dialog))
  tab.tap("Delete")
  expect my_lines(tab).is_empty()
}
