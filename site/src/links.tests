import test_tabs { css, open_tab }
import ./page_helpers { read_all }

with test_tabs

test "a link that's cut between notes opens as a shorter tune" {
  tab = open_tab("/?tune=4.100.flowing...C4-2_D4-2_")
  expect read_all(tab, ".note") == "C D" and tab.count(css(".toast")) == 0
}
