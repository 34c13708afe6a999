import test_tabs { css, open_tab }
import ./page_helpers { chart, click_roll, measure, open_empty, place, point, read_all }

with test_tabs

test "a tune that's clicked in gets a key and chords" {
  tab = open_empty()
  expect tab.is_visible(css(".invitation"))
  click_roll(tab, 0.5, 69)
  click_roll(tab, 2.5, 65)
  tab.click("Half notes")
  click_roll(tab, 4.5, 62)
  expect not tab.is_visible(css(".invitation"))
  expect measure(tab, ".note") == [(0, 2, 69), (2, 2, 65), (4, 4, 62)]
  expect read_all(tab, ".keyboard .tonic") == "D D"
  expect chart(tab, "plain").starts_with("Dm Dm ")
  bands = measure(tab, ".band").filter(band => band.0 == 4)
  expect bands.map(band => band.2) == [57, 62, 65, 69, 74, 77, 81]
}

test "a note is moved, stretched and removed, and each is one step to undo" {
  set_time_limit(120s)
  tab = open_empty()
  click_roll(tab, 0.5, 60)
  tab.pointer_down()
  point(tab, 4.5, 62)
  point(tab, 8.5, 64)
  tab.pointer_up()
  point(tab, 9.9, 64)
  tab.pointer_down()
  point(tab, 11.5, 64)
  tab.pointer_up()
  click_roll(tab, 9.5, 64)
  expect tab.count(css(".note")) == 0
  for expected in [(8, 4, 64), (8, 2, 64), (0, 2, 60)] {
    tab.click("Undo")
    expect measure(tab, ".note") == [expected]
  }

  tab.click("Redo")
  expect measure(tab, ".note") == [(8, 2, 64)]
}

test "an interrupted touch leaves the note where it was" {
  tab = open_empty()
  click_roll(tab, 0.5, 60)
  (from, to) = (place(tab, 0.5, 60), place(tab, 4.5, 67))
  tab.finger_down(css(".roll"), from.0, from.1)
  tab.finger_move(css(".roll"), to.0, to.1)
  expect measure(tab, ".note") == [(4, 2, 67)]
  tab.cancel_touch()
  expect measure(tab, ".note") == [(0, 2, 60)]
}

test "a second finger doesn't disturb the first" {
  tab = open_empty()
  click_roll(tab, 0.5, 60)
  click_roll(tab, 16.5, 72)
  (first, second, to) = (place(tab, 0.5, 60), place(tab, 16.5, 72), place(tab, 4.5, 67))
  tab.finger_down(css(".roll"), first.0, first.1)
  tab.finger_down(css(".roll"), second.0, second.1, finger: 2)
  tab.finger_up(finger: 2)
  tab.finger_move(css(".roll"), to.0, to.1)
  tab.finger_up()
  expect measure(tab, ".note") == [(4, 2, 67), (16, 2, 72)]
}

test "a tune can be entered and changed without a pointer" {
  tab = open_empty()
  tab.focus(css(".roll"))
  for key in ["up", "enter", "up", "enter", "left", "shift+up", "shift+left"] { tab.press(key) }
  expect measure(tab, ".note") == [(0, 2, 61), (2, 1, 63)]
  expect tab.has_text(css("#cursor"), "bar 1, eighth 3, on a note")
}

test "Escape or Undo in the middle of a drag ends it" {
  tab = open_empty()
  click_roll(tab, 0.5, 60)
  tab.click("Pin")
  point(tab, 0.5, 60)
  tab.pointer_down()
  point(tab, 8.5, 64)
  tab.press(each("escape", "ctrl+z"))
  tab.pointer_up()
  expect measure(tab, ".note") == [(0, 2, 60)]
}

test "the cursor stays on a note as it shrinks" {
  tab = open_empty()
  tab.click("Half notes")
  tab.focus(css(".roll"))
  for key in ["right", "enter", "left", "left", "left", "shift+left", "shift+left", "shift+left"] {
    tab.press(key)
  }

  expect measure(tab, ".note.aimed") == [(1, 1, 60)]
}

test "a note that's stretched and raised at the loop's end comes back whole with its bar" {
  tab = open_tab("/?tune=1.96.held...C4-12")
  tab.focus(css(".roll"))
  for key in ["shift+right", "shift+up"] { tab.press(key) }
  expect tab.count(css(".note.aimed")) == 2
  for _ in 0..3 { tab.click("Add a bar") }
  expect measure(tab, ".note") == [(0, 4, 61), (4, 4, 61), (8, 4, 61)]
}
