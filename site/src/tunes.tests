// The person's own tunes, as the page shows them.
import test_tabs { BrowserTab, css, open_tab, role }
import ./page_helpers { click_roll, tune_a, tune_b }

with test_tabs

const label_a = "C D E F G A · 4 bars"
const label_b = "A B C B A E · 4 bars"

fn choose(tab: BrowserTab, label: Str) {
  tab.click("Tunes")
  tab.click(role(:menuitem, label))
}

// The menu's lines, after those of the samples.
fn my_lines(tab: BrowserTab) -> List<Text> {
  tab.click("Tunes")
  lines = tab.texts(role(:menuitem))
  tab.press("escape")
  lines[5..]
}

fn note_count(tab: BrowserTab) -> Int { tab.count(css(".note")) }

// Adds a quarter note after the last one in tune A or B.
fn add_note(tab: BrowserTab) { click_roll(tab, F64(2 * note_count(tab)) + 2.5, 60) }

fn open_a_then_b() -> BrowserTab {
  tab = open_tab(tune_a)
  tab.visit(tune_b)
  tab
}

test "going back and forth between two tunes leaves two lines, each with its latest state" {
  set_time_limit(240s)
  tab = open_a_then_b()
  for _ in 0..5 {
    for label in [label_a, label_b] {
      choose(tab, label)
      add_note(tab)
    }
  }

  choose(tab, "Ode to Joy")
  expect my_lines(tab) == [label_b, label_a]
  for _ in 0..2 {
    for label in [label_a, label_b] {
      choose(tab, label)
      expect note_count(tab) == 12
    }

    tab.reload()
  }
}
