import test_tabs { css, open_blank_tab, open_tab, role }
import ./page_helpers { open_twinkle, read_all }

with test_tabs

const own_tune = "/?tune=1.96.held..1-28.A4-4_B4-4"

test "a linked song opens, and later changes outlast a reload" {
  tab = open_tab(own_tune)
  expect read_all(tab, ".note") == "A B" and read_all(tab, ".pinned .symbol") == "E7 E7 E7"
  tab.click("Add a bar")
  tab.type("Tempo", "70")
  tab.reload()
  expect tab.is_visible("2 bars") and tab.is_visible("70 bpm") and read_all(tab, ".note") == "A B"
}

test "the copied link has the song" {
  tab = open_tab(own_tune)
  tab.click("Copy a link")
  expect tab.copied() is some(link) and link.ends_with(own_tune)
}

test "a damaged link leaves the saved song alone" {
  tab = open_tab(own_tune)
  tab.visit("/?tune=1.96")
  expect tab.is_visible("That link is damaged, so its tune couldn't be opened.")
  expect read_all(tab, ".note") == "A B"
}

test "opening another tune keeps the person's own in the menu" {
  tab = open_tab(own_tune)
  tab.click("Write your own")
  tab.click("Write your own")
  tab.reload()
  tab.click("Tunes")
  expect tab.texts(role(:menuitem))[5..] == ["A B · 1 bar, 1 pin"]
  tab.click("A B · 1 bar, 1 pin")
  expect read_all(tab, ".note") == "A B"
}

test "two tabs build on each other's changes" {
  first = open_twinkle()
  second = open_tab("/")
  first.click("Pin")
  second.click("Add a bar")
  expect first.is_visible("5 bars") and first.count(css(".pinned")) == 3
  expect first.is_disabled("Undo")
}

test "a slide of the tempo is one step to undo" {
  tab = open_tab("/")
  tab.type("Tempo", "100")
  tab.type("Tempo", "110")
  tab.click("Undo")
  expect tab.is_visible("96 bpm") and tab.is_disabled("Undo")
}

test "unreadable storage gives the first sample" {
  tab = open_blank_tab()
  tab.store(:local, "songs", `{"current":"nonsense"}`)
  tab.visit("/")
  expect read_all(tab, ".note").starts_with("F E F A")
}
