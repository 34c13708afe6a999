import test_tabs { css, open_tab }
import ../page_helpers {
  choose, heading, label_a, label_b, link_of, my_lines, read_all, rename, tune_a, tune_b,
}

with test_tabs

test "a name shows above the roll and in the menu, isn't in the link, and can be cleared" {
  set_time_limit(120s)
  name = "Top 3, no. 1 <é>"
  tab = open_tab(tune_a)
  rename(tab, "  {name}  ")
  expect heading(tab) == name and my_lines(tab) == [name]
  tab.visit(tune_b)
  tab.reload()
  expect heading(tab) == "Your tune"
  choose(tab, name)
  expect heading(tab) == name and link_of(tab) == tune_a
  tab.click("Name this tune")
  expect tab.value("Name") == name
  tab.click("Cancel")
  rename(tab, " ")
  choose(tab, "Ode to Joy")
  expect my_lines(tab) == [label_a, label_b]
}

test "no shortcut fires while a name is typed, and Escape leaves the name as it was" {
  set_time_limit(120s)
  tab = open_tab(tune_a)
  before = read_all(tab, ".transport, .workspace")
  tab.click("Name this tune")
  for key in ["space", "p", "3", "2", ".", ".", ","] { tab.press(key) }
  expect tab.value("Name") == " p32..,"
  for key in ["ctrl+z", "escape"] { tab.press(key) }
  expect read_all(tab, ".transport, .workspace") == before and tab.is_focused("Name this tune")
}

test "a name has up to 40 characters of any kind, and a longer one is refused" {
  set_time_limit(120s)
  tab = open_tab(tune_a)
  tab.resize(390, 800)
  for character in ["W", "🇨🇿", "e\u{301}", `"`] {
    longest = character.repeat(40)
    rename(tab, " {longest}\u{3000}")
    rename(tab, "{longest}x")
    expect tab.is_visible("That's too long. A name has up to 40 characters.")
    tab.click("Cancel")
    expect heading(tab) == longest and tab.is_visible(longest)
    expect not tab.overflows_horizontally(css("html"))
  }
}

test "a name earns a sample or an empty song a line, which two may share, and Undo leaves it" {
  set_time_limit(120s)
  tab = open_tab("/")
  rename(tab, "Same")
  choose(tab, "Auld Lang Syne")
  expect heading(tab) == "Auld Lang Syne"
  tab.click("Write your own")
  tab.click("Add a bar")
  rename(tab, "Same")
  tab.click("Undo")
  expect my_lines(tab) == ["Same", "Same"]
  rename(tab, "")
  for _ in 0..2 { tab.click("Undo") }
  expect heading(tab) == "Same" and my_lines(tab) == ["Same", "No notes · 4 bars"]
}
