// What the page finds in the browser's storage, and what it does if it can't save there.
import test_tabs { css, open_blank_tab, open_tab }
import ./page_helpers { choose, link_of, my_lines, read_all }

with test_tabs

test "if the storage is full, the page says so, and a reload has what was saved before" {
  set_time_limit(120s)
  tab = open_tab("/?tune=1.100.held...A4-2")
  tab.visit("/?tune=1.100.held...B4-2")
  tab.set_storage_full(true)
  tab.visit("/?tune=1.100.held...C4-2_D4-2_E4-2_F4-2")
  expect read_all(tab, ".note") == "C D E F"
  expect tab.is_visible("Your changes couldn't be saved on this device.")
  tab.reload()
  expect link_of(tab) == "/?tune=1.100.held...B4-2" and my_lines(tab) == ["A · 1 bar"]
}

test "backups that the shelf lacks are taken in at the start, and a damaged one is passed over" {
  set_time_limit(120s)
  tab = open_blank_tab()
  shelf = `{"current":"1.100.held...B4-2","earlier":["1.100.held...A4-2"],`
    + `"tags":[{"id":"b"},{"id":"a","name":"Air"}],"has_line":false,"revisions":{"a":1,"b":1}}`
  tab.store(:local, "songs", shelf)
  tab.store(:local, "tune/a", `{"id":"a","revision":2,"code":"2.100.held...A4-2","name":"Air"}`)
  tab.store(:local, "tune/c", `{"id":"c","revision":1,"code":"1.100.held...C4-2","name":""}`)
  tab.store(:local, "tune/x", "nonsense")
  tab.visit("/")
  expect tab.count(css(".toast, [role=alert]:not(:empty)")) == 0
  expect link_of(tab) == "/?tune=1.100.held...B4-2"
  expect my_lines(tab).sorted() == ["Air", "C · 1 bar"]
  choose(tab, "Air")
  expect link_of(tab) == "/?tune=2.100.held...A4-2"
}
