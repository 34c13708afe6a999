import test_tabs { BrowserTab, open_tab, role }
import ../page_helpers { choose, click_roll, heading, link_of }

with test_tabs

fn open_ode(width: Int) -> BrowserTab {
  tab = open_tab("/")
  tab.resize(width, 800)
  choose(tab, "Ode to Joy")
  tab
}

test "a double click in the Tunes menu opens the tune as it is, and a click then adds a note" {
  set_time_limit(120s)
  tab = open_ode(900)
  tab.click("Tunes")
  tab.double_click(role(:menuitem, "Row Your Boat"))
  expect heading(tab) == "Row Your Boat"
  expect link_of(tab).contains("...C4-3_C4-3_C4-2_D4-1_E4-3_E4-2_")

  // This is halfway along, at the start of bar 5.
  click_roll(tab, 16.2, 69)
  expect link_of(tab).contains("_G4-6_A4-1_C5-1_C5-1_")
}

test "a double click on Cancel or Save, when naming a tune, leaves its notes" {
  set_time_limit(120s)
  tab = open_ode(1366)
  sample = link_of(tab)
  tab.click("Name this tune")
  tab.double_click("Cancel")
  expect link_of(tab) == sample
  tab.click("Name this tune")
  tab.type("Name", "Joy")
  tab.double_click("Save")
  expect heading(tab) == "Joy" and link_of(tab) == sample
}
