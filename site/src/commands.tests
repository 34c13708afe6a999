import test_tabs { css, open_tab, role }
import ./page_helpers { heading, open_twinkle, read_all, tune_a }

with test_tabs

test "keys choose a version, step to a chord and pin it" {
  tab = open_twinkle()
  for key in ["3", ".", ".", ",", "p"] { tab.press(key) }
  expect read_all(tab, ".pinned .symbol") == "D7 D7 D7"
  tab.press("ctrl+z")
  expect tab.count(css(".pinned")) == 0
}

test "space plays, and doesn't press the last button again" {
  tab = open_twinkle()
  tab.click("Add a bar")
  tab.press("space")
  expect tab.is_visible("Stop") and tab.is_visible("5 bars")
  tab.press_in("All three in turn", "space")
  expect tab.is_checked("All three in turn") and tab.is_visible("Stop")
}

test "space chooses an item in the Tunes menu, and plays again once that has closed" {
  tab = open_tab(tune_a)
  tab.click("Tunes")
  tab.focus("Ode to Joy")
  tab.press("space")
  expect tab.count(role(:menu)) == 0 and heading(tab) == "Ode to Joy"
  expect tab.is_visible("Play") and tab.is_focused("Tunes")
  tab.press("space")
  expect tab.count(role(:menu)) == 0 and tab.is_visible("Stop")
}

test "no shortcut of one key fires in an open menu, whether or not an item has the focus" {
  set_time_limit(120s)
  tab = open_tab("/")
  tab.click("Adventurous")
  tab.click("Tunes")
  for _ in 0..each(0, 1) { tab.press("down") }

  // The first item is the tune that's open, so choosing it changes nothing either.
  before = read_all(tab, ".transport, .workspace")
  for command in commands.filter(it => not it.keys.has('+')) {
    tab.press(command.keys)
    expect read_all(tab, ".transport, .workspace") == before
    if tab.count(role(:menu)) == 0 { tab.click("Tunes") }
  }
}

test "a held key pins once" {
  tab = open_twinkle()
  tab.key_down("p")
  tab.key_repeat("p")
  expect tab.count(css(".pinned")) == 3
}
