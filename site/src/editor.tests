import test_tabs { css, open_tab }
import ./page_helpers {
  chart, click_roll, measure, open_empty, open_twinkle, place, point, read_all,
}

with test_tabs

test "a tune that's clicked in gets a key and chords" {
  tab = open_empty()
  expect tab.is_visible(css(".invitation"))
  click_roll(tab, 0.5, 69)
  click_roll(tab, 2.5, 65)
  tab.click("Half notes")
  click_roll(tab, 4.5, 62)
  expect not tab.is_visible(css(".invitation"))
  expect measure(tab, ".note") == [(0, 2, 69), (2, 2, 65), (4, 4, 62)]
  expect read_all(tab, ".keyboard .tonic") == "D D"
  expect chart(tab, "plain").starts_with("Dm Dm ")
  bands = measure(tab, ".band").filter(band => band.0 == 4)
  expect bands.map(band => band.2) == [57, 62, 65, 69, 74, 77, 81]
}

test "a note is moved, stretched and removed, and each is one step to undo" {
  set_time_limit(120s)
  tab = open_empty()
  click_roll(tab, 0.5, 60)
  tab.pointer_down()
  point(tab, 4.5, 62)
  point(tab, 8.5, 64)
  tab.pointer_up()
  point(tab, 9.9, 64)
  tab.pointer_down()
  point(tab, 11.5, 64)
  tab.pointer_up()
  click_roll(tab, 9.5, 64)
  expect tab.count(css(".note")) == 0
  for expected in [(8, 4, 64), (8, 2, 64), (0, 2, 60)] {
    tab.click("Undo")
    expect measure(tab, ".note") == [expected]
  }

  tab.click("Redo")
  expect measure(tab, ".note") == [(8, 2, 64)]
}

test "an interrupted touch leaves the note where it was" {
  tab = open_empty()
  click_roll(tab, 0.5, 60)
  (from, to) = (place(tab, 0.5, 60), place(tab, 4.5, 67))
  tab.finger_down(css(".roll"), from.0, from.1)
  tab.finger_move(css(".roll"), to.0, to.1)
  expect measure(tab, ".note") == [(4, 2, 67)]
  tab.cancel_touch()
  expect measure(tab, ".note") == [(0, 2, 60)]
}

test "a bar that's removed comes back with its notes" {
  tab = open_twinkle()
  for _ in 0..3 { tab.click("Remove a bar") }
  expect tab.is_disabled("Remove a bar") and tab.is_visible("1 bar")
  expect read_all(tab, ".note") == "F F C C" and chart(tab, "plain") == "F F"
  tab.click("Add a bar")
  expect read_all(tab, ".note") == "F F C C D D C"
}

test "a tune has up to 32 bars" {
  tab = open_tab("/?tune=31.100.flowing..63-21.r-255_C4-1")
  tab.click("Add a bar")
  expect tab.is_visible("32 bars") and tab.is_disabled("Add a bar")
  expect read_all(tab, ".note") == "C" and read_all(tab, ".pinned .symbol") == "Am Am Am"
}

test "choosing a key changes the chords and not the melody" {
  tab = open_twinkle()
  tab.type("Key", "D minor")
  expect chart(tab, "plain").starts_with("Dm ")
  expect read_all(tab, ".note") == "F F C C D D C B♭ B♭ A A G G F"
  tab.type("Key", "F major (estimated)")
  expect chart(tab, "plain").starts_with("F ")
}

test "a second finger doesn't disturb the first" {
  tab = open_empty()
  click_roll(tab, 0.5, 60)
  click_roll(tab, 16.5, 72)
  (first, second, to) = (place(tab, 0.5, 60), place(tab, 16.5, 72), place(tab, 4.5, 67))
  tab.finger_down(css(".roll"), first.0, first.1)
  tab.finger_down(css(".roll"), second.0, second.1, finger: 2)
  tab.finger_up(finger: 2)
  tab.finger_move(css(".roll"), to.0, to.1)
  tab.finger_up()
  expect measure(tab, ".note") == [(4, 2, 67), (16, 2, 72)]
}
