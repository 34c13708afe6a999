// The person's own tunes, as the page shows them.
import test_tabs { BrowserTab, css, open_blank_tab, open_tab, role }
import ./page_helpers { choose, click_roll, heading, label_a, label_b, link_of, my_lines, open_a_then_b, read_all, rename, tune_a, tune_b }

with test_tabs

fn note_count(tab: BrowserTab) -> Int { tab.count(css(".note")) }

// Adds a quarter note after the last one in tune A or B.
fn add_note(tab: BrowserTab) { click_roll(tab, F64(2 * note_count(tab)) + 2.5, 60) }

fn delete(tab: BrowserTab, label: Str) {
  choose(tab, "Delete {label}")
  tab.click("Delete")
}

test "going back and forth between two tunes leaves two lines, each with its latest state" {
  set_time_limit(240s)
  tab = open_a_then_b()
  for _ in 0..5 {
    for label in [label_a, label_b] {
      choose(tab, label)
      add_note(tab)
    }
  }

  choose(tab, "Ode to Joy")
  expect my_lines(tab) == [label_b, label_a]
  for _ in 0..2 {
    for label in [label_a, label_b] {
      choose(tab, label)
      expect note_count(tab) == 12
    }

    tab.reload()
  }
}

test "however a tune is changed, it keeps its one line, and the other tune is left alone" {
  set_time_limit(240s)
  tab = open_a_then_b()
  choose(tab, label_a)
  for change in ["note", "Pin", "Add a bar", "Tempo", "Key", "Accompaniment", "Undo", "reload"] {
    match change {
      "note" => add_note(tab)
      "Tempo" => tab.type(change, "70")
      "Key" => tab.type(change, "F major")
      "Accompaniment" => tab.type(change, "Bouncing")
      "Undo" => for _ in 0..3 { tab.press("ctrl+z") }
      "reload" => tab.reload()
      else => tab.click(change)
    }

    latest = link_of(tab)
    choose(tab, label_b)
    expect link_of(tab) == tune_b
    lines = my_lines(tab)
    expect lines.size == 2 and lines[0] == label_b
    choose(tab, lines[1])
    expect link_of(tab) == latest
  }
}

test "undoing an opening brings back the tune before, and later changes belong to it" {
  set_time_limit(120s)
  tab = open_a_then_b()
  choose(tab, label_a)
  tab.click("Undo")
  expect link_of(tab) == tune_b
  add_note(tab)
  choose(tab, "Ode to Joy")
  expect my_lines(tab) == [label_b, label_a]
  choose(tab, label_b)
  expect note_count(tab) == 8
  choose(tab, label_a)
  expect link_of(tab) == tune_a
}

test "a new tune that's left by Undo stays in the menu, and Redo goes back to its line" {
  set_time_limit(120s)
  tab = open_a_then_b()
  tab.click("Undo")
  expect link_of(tab) == tune_a and my_lines(tab) == [label_a, label_b]
  tab.click("Redo")
  add_note(tab)
  expect note_count(tab) == 8 and my_lines(tab) == [label_b, label_a]
}

test "a link begins another tune, even if one of mine came from it" {
  set_time_limit(120s)
  tab = open_tab(tune_a)
  add_note(tab)
  tab.visit(tune_a)
  for _ in 0..2 { add_note(tab) }
  choose(tab, "Ode to Joy")
  expect my_lines(tab) == [label_a, label_a]

  // Each in turn is the last line, which ends with its Delete.
  for notes in [8, 9] {
    tab.click("Tunes")
    for key in ["end", "up", "enter"] { tab.press(key) }
    expect note_count(tab) == notes
  }
}

test "a tune keeps its line when it's emptied, and isn't taken over by a new one" {
  set_time_limit(120s)
  tab = open_tab("/?tune=4.100.flowing...C4-2")
  tab.click("Write your own")
  choose(tab, "C · 4 bars")
  click_roll(tab, 0.5, 60)
  tab.click("Write your own")
  click_roll(tab, 0.5, 67)
  choose(tab, "Ode to Joy")
  expect my_lines(tab) == ["G · 4 bars", "No notes · 4 bars"]
}

test "opening an unchanged sample over itself leaves nothing to undo" {
  tab = open_tab("/")
  choose(tab, "Auld Lang Syne")
  expect tab.is_disabled("Undo") and my_lines(tab).is_empty()
}

test "a name shows above the roll and in the menu, isn't in the link, and can be cleared" {
  set_time_limit(120s)
  name = "Top 3, no. 1 <é>"
  tab = open_tab(tune_a)
  rename(tab, "  {name}  ")
  expect heading(tab) == name and my_lines(tab) == [name]
  tab.visit(tune_b)
  tab.reload()
  expect heading(tab) == "Your tune"
  choose(tab, name)
  expect heading(tab) == name and link_of(tab) == tune_a
  tab.click("Name this tune")
  expect tab.value("Name") == name
  tab.click("Cancel")
  rename(tab, " ")
  choose(tab, "Ode to Joy")
  expect my_lines(tab) == [label_a, label_b]
}

test "no shortcut fires while a name is typed, and Escape leaves the name as it was" {
  set_time_limit(120s)
  tab = open_tab(tune_a)
  before = read_all(tab, ".transport, .workspace")
  tab.click("Name this tune")
  for key in ["space", "p", "3", "2", ".", ".", ","] { tab.press(key) }
  expect tab.value("Name") == " p32..,"
  for key in ["ctrl+z", "escape"] { tab.press(key) }
  expect read_all(tab, ".transport, .workspace") == before and tab.is_focused("Name this tune")
}

test "a name has up to 40 characters of any kind, and a longer one is refused" {
  set_time_limit(120s)
  tab = open_tab(tune_a)
  tab.resize(390, 800)
  for character in ["W", "🇨🇿", "e\u{301}", `"`] {
    longest = character.repeat(40)
    rename(tab, " {longest}\u{3000}")
    rename(tab, "{longest}x")
    expect tab.is_visible("That's too long. A name has up to 40 characters.")
    tab.click("Cancel")
    expect heading(tab) == longest and tab.is_visible(longest)
    expect not tab.overflows_horizontally(css("html"))
  }
}

test "a name earns a sample or an empty song a line, which two may share, and Undo leaves it" {
  set_time_limit(120s)
  tab = open_tab("/")
  rename(tab, "Same")
  choose(tab, "Auld Lang Syne")
  expect heading(tab) == "Auld Lang Syne"
  tab.click("Write your own")
  tab.click("Add a bar")
  rename(tab, "Same")
  tab.click("Undo")
  expect my_lines(tab) == ["Same", "Same"]
  rename(tab, "")
  for _ in 0..2 { tab.click("Undo") }
  expect heading(tab) == "Same" and my_lines(tab) == ["Same", "No notes · 4 bars"]
}

test "deleting a tune asks first, and leaves the others" {
  set_time_limit(120s)
  tab = open_a_then_b()
  choose(tab, "Ode to Joy")
  choose(tab, "Delete {label_a}")
  expect tab.is_visible("Delete “{label_a}”?")
  tab.click("Cancel")
  expect my_lines(tab) == [label_b, label_a]
  delete(tab, label_a)
  tab.reload()
  expect heading(tab) == "Ode to Joy" and my_lines(tab) == [label_b]
  keys = tab.stored_keys(:local)
  expect keys.filter(key => not key.starts_with("tune/")) == ["songs"]
  expect not keys.any(key => (tab.stored(:local, key) else "").contains("C4-2_D4-2_E4-2"))
  choose(tab, label_b)
  expect link_of(tab) == tune_b
}

test "Undo passes over a deleted tune, and still has the steps of the others" {
  set_time_limit(120s)
  tab = open_a_then_b()
  add_note(tab)
  choose(tab, label_a)
  add_note(tab)
  choose(tab, "Ode to Joy")
  delete(tab, label_a)
  tab.click("Undo")
  expect note_count(tab) == 8
  tab.click("Undo")
  expect link_of(tab) == tune_b and tab.is_disabled("Undo") and my_lines(tab) == [label_b]
}

test "of two tunes with one name, the keys delete just the one that's chosen" {
  set_time_limit(120s)
  tab = open_blank_tab()
  for link in [tune_a, tune_b] {
    tab.visit(link)
    tab.press_in("Name this tune", "enter")
    for key in ["x", "enter"] { tab.press(key) }
  }

  tab.press_in("Write your own", "enter")
  tab.press_in("Tunes", "enter")
  for key in ["end", "space"] { tab.press(key) }
  tab.press_in("Delete", "space")
  expect tab.is_visible("Play") and tab.is_focused("Tunes") and my_lines(tab) == ["x"]
  choose(tab, "x")
  expect link_of(tab) == tune_b
}

test "a tune with the widest name can be named, found and deleted on a phone" {
  set_time_limit(120s)
  name = "W".repeat(40)
  tab = open_blank_tab()
  tab.add_touch_screen()
  tab.resize(360, 740)
  tab.visit(tune_a)
  tab.tap("Name this tune")
  tab.type("Name", name)
  for button in ["Save", "Write your own", "Tunes"] { tab.tap(button) }
  menu = tab.bounding_box(role(:menu))
  expect 0.0 <= menu.x and menu.x + menu.width <= 360.0
  expect not tab.overflows_horizontally(role(:menu))
  tab.tap("Delete {name}")
  expect not tab.overflows_horizontally(role(:dialog))
  tab.tap("Delete")
  expect my_lines(tab).is_empty()
}
