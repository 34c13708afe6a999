// Tabs that follow each other's changes, and tabs that save at the same moment.
import json
import test_tabs { BrowserTab, css, open_blank_tab, open_tab, role }
import ./page_helpers {
  choose, delete_tune, label_a, label_b, my_lines, open_a_then_b, open_twinkle, rename,
}
import ./saved_shelf { SavedShelf }

with test_tabs

test "two tabs build on each other's changes" {
  set_time_limit(120s)
  first = open_twinkle()
  second = open_tab("/")
  first.click("Pin")
  second.click("Add a bar")
  expect first.is_visible("5 bars") and first.count(css(".pinned")) == 3
  expect first.is_disabled("Undo")
}

test "a tab follows another to a tune, and its changes go to that tune" {
  set_time_limit(120s)
  first = open_a_then_b()
  second = open_tab("/")
  choose(second, label_a)
  first.click("Add a bar")
  expect my_lines(second) == ["C D E F G A · 5 bars", label_b]
}

test "a name that's being typed doesn't go to the tune that another tab opens" {
  set_time_limit(120s)
  first = open_a_then_b()
  second = open_tab("/")
  first.click("Name this tune")
  first.type("Name", "For B")
  choose(second, label_a)
  expect first.count(role(:dialog)) == 0 and my_lines(first) == [label_a, label_b]
}

test "the open tune can't be deleted, even if another tab opens it while the page asks" {
  set_time_limit(120s)
  first = open_a_then_b()
  second = open_tab("/")
  choose(first, "Delete {label_a}")
  choose(second, label_a)
  first.click("Delete")
  expect my_lines(first) == [label_a, label_b]
  first.click("Tunes")
  expect first.is_visible("Delete {label_b}") and not first.is_visible("Delete {label_a}")
}

fn link(letter: Str) -> Text { "/?tune=1.100.held...{letter}4-2" }

fn everything_stored(tab: BrowserTab) -> Map<Text, Text?> {
  Map.of(tab.stored_keys(:local), key => (key, tab.stored(:local, key)))
}

// To save at the same moment, each tab is given a browser of its own, so that it can't see what the
// other writes, and then the writes are put together. A and B have lines, and C is open.
fn open_twins() -> (BrowserTab, BrowserTab) {
  (first, second) = (open_blank_tab(browser: "first"), open_blank_tab(browser: "second"))
  for letter in ["A", "B", "C"] { first.visit(link(letter)) }
  for key, text in everything_stored(first) { second.store(:local, key, text) }
  second.visit("/")
  (first, second)
}

type Deed = open_link | edit_open_tune | name_open_tune | delete_line

// The first tab has D's link and deletes A, and the second has E's and deletes B.
fn perform(tab: BrowserTab, deed: Deed, linked: Str, deleted: Str, edit lines: List<Text>) {
  match deed {
    :open_link => {
      tab.visit(link(linked))
      lines.push("{linked} · 1 bar")
    }
    :edit_open_tune => {
      tab.click("Add a bar")
      lines[0] = "C · 2 bars"
    }
    :name_open_tune => {
      rename(tab, "Named")
      lines[0] = "Named"
    }
    :delete_line => {
      delete_tune(tab, "{deleted} · 1 bar")
      lines.retain(line => not line.starts_with(deleted))
    }
  }
}

test "when two tabs save at once, what each of them did is kept, even if the first then closes" {
  set_time_limit(240s)
  overwritten = each(Deed.all)
  (last, is_heard) = each((Deed.open_link, true), (Deed.delete_line, false))
  (first, second) = open_twins()
  before = everything_stored(second)
  var lines: List<Text> = ["C · 1 bar", "B · 1 bar", "A · 1 bar"]
  perform(first, overwritten, "D", "A", edit lines)
  perform(second, last, "E", "B", edit lines)

  // The second tab's writes arrive last.
  for key in Set.of(before.keys() + second.stored_keys(:local)) {
    text = second.stored(:local, key)
    if text != (before.get(key) else none) { first.store(:local, key, text, is_heard: is_heard) }
  }

  if not is_heard { first.reload() }
  choose(first, "Ode to Joy")
  expect my_lines(first).sorted() == lines.sorted()
}

test "a tab that overwrote another's link takes it in when its backup arrives" {
  set_time_limit(120s)
  (first, second) = open_twins()
  first.visit(link("D"))
  second.visit(link("E"))
  for key, text in everything_stored(first) {
    if second.stored(:local, key) is none { second.store(:local, key, text) }
  }

  expect my_lines(second).map(line => line.first_bytes(1)).join("") == "DCBA"
}

test "no backup undoes what a tab from before backups has changed or deleted" {
  set_time_limit(120s)
  tab = open_blank_tab()
  for letter in ["A", "B", "C"] { tab.visit(link(letter)) }

  // It has deleted A, and added a bar to B.
  var saved = json.decode<SavedShelf>(tab.stored(:local, "songs") else "")
  saved.earlier = ["2.100.held...B4-2"]
  saved.tags.truncate(2)
  saved.revisions = none
  tab.store(:local, "songs", json.encode(saved), is_heard: each(true, false))
  choose(tab, "Ode to Joy")
  tab.reload()
  expect my_lines(tab) == ["C · 1 bar", "B · 2 bars"]
  expect not everything_stored(tab).any((_, text) => (text else "").contains("held...A4-2"))
}
