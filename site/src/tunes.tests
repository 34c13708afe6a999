// The person's own tunes, as the page shows them.
import test_tabs { BrowserTab, css, open_tab, role }
import ./page_helpers { click_roll, tune_a, tune_b }

with test_tabs

const label_a = "C D E F G A · 4 bars"
const label_b = "A B C B A E · 4 bars"

fn choose(tab: BrowserTab, label: Str) {
  tab.click("Tunes")
  tab.click(role(:menuitem, label))
}

// The menu's lines, after those of the samples.
fn my_lines(tab: BrowserTab) -> List<Text> {
  tab.click("Tunes")
  lines = tab.texts(role(:menuitem))
  tab.press("escape")
  lines[5..]
}

fn note_count(tab: BrowserTab) -> Int { tab.count(css(".note")) }

// Adds a quarter note after the last one in tune A or B.
fn add_note(tab: BrowserTab) { click_roll(tab, F64(2 * note_count(tab)) + 2.5, 60) }

// The open tune's link, without its site.
fn link_of(tab: BrowserTab) -> Text {
  tab.click("Copy a link")
  link = tab.copied() else panic("nothing was copied")
  link[link.find_last('/') else panic("not a link: {link}")..]
}

fn open_a_then_b() -> BrowserTab {
  tab = open_tab(tune_a)
  tab.visit(tune_b)
  tab
}

test "going back and forth between two tunes leaves two lines, each with its latest state" {
  set_time_limit(240s)
  tab = open_a_then_b()
  for _ in 0..5 {
    for label in [label_a, label_b] {
      choose(tab, label)
      add_note(tab)
    }
  }

  choose(tab, "Ode to Joy")
  expect my_lines(tab) == [label_b, label_a]
  for _ in 0..2 {
    for label in [label_a, label_b] {
      choose(tab, label)
      expect note_count(tab) == 12
    }

    tab.reload()
  }
}

test "however a tune is changed, it keeps its one line, and the other tune is left alone" {
  set_time_limit(240s)
  tab = open_a_then_b()
  choose(tab, label_a)
  for change in ["note", "Pin", "Add a bar", "Tempo", "Key", "Accompaniment", "Undo", "reload"] {
    match change {
      "note" => add_note(tab)
      "Tempo" => tab.type(change, "70")
      "Key" => tab.type(change, "F major")
      "Accompaniment" => tab.type(change, "Bouncing")
      "Undo" => for _ in 0..3 { tab.press("ctrl+z") }
      "reload" => tab.reload()
      else => tab.click(change)
    }

    latest = link_of(tab)
    choose(tab, label_b)
    expect link_of(tab) == tune_b
    lines = my_lines(tab)
    expect lines.size == 2 and lines[0] == label_b
    choose(tab, lines[1])
    expect link_of(tab) == latest
  }
}
