import test_tabs { css, open_tab }
import ./page_helpers { chart, costs, link_of, old_auld_lang_syne, read_all }

with test_tabs

const own_tune = "/?tune=1.96.held..1-28.A4-4_B4-4"

test "a linked song opens, and later changes outlast a reload" {
  tab = open_tab(own_tune)
  expect read_all(tab, ".note") == "A B" and read_all(tab, ".pinned .symbol") == "E7 E7 E7"
  tab.click("Add a bar")
  tab.type("Tempo", "70")
  tab.reload()
  expect tab.is_visible("2 bars") and tab.is_visible("70 bpm") and read_all(tab, ".note") == "A B"
}

test "the copied link has the song" {
  tab = open_tab(own_tune)
  expect link_of(tab) == own_tune
}

test "a damaged link leaves the saved song alone" {
  tab = open_tab(own_tune)
  tab.visit("/?tune=1.96")
  expect tab.is_visible("That link is damaged, so its tune couldn't be opened.")
  expect read_all(tab, ".note") == "A B"
}

test "a link with an impossible meter or pickup is damaged" {
  tab = open_tab("/?tune=1.96.held...A4-8.{each("5-4.0", "3-4.6")}")
  expect tab.is_visible("That link is damaged, so its tune couldn't be opened.")
  expect tab.is_visible("Auld Lang Syne")
}

test "a link that's cut between notes opens as a shorter tune" {
  tab = open_tab("/?tune=4.100.flowing...C4-2_D4-2_")
  expect read_all(tab, ".note") == "C D" and tab.count(css(".toast")) == 0
}

test "an old link keeps its title, its chords and its costs" {
  tab = open_tab(old_auld_lang_syne)
  expect tab.is_visible("Auld Lang Syne") and costs(tab) == "78 70 146"
  expect chart(tab, "plain") == "F F C C F F B♭ B♭ F F C C F B♭ F F"
  expect chart(tab, "wistful").starts_with("Fmaj7 Dm Gm7 Am7")
  expect chart(tab, "adventurous").starts_with("Fmaj7 B♭maj7 E♭ A7")
}
