// What the page finds in the browser's storage, and what it does if it can't save there.
import test_tabs { BrowserTab, css, open_blank_tab, open_tab }
import ./page_helpers {
  choose, heading, label_b, link_of, my_lines, read_all, rename, tune_a, tune_b,
}

with test_tabs

test "if the storage is full, the page says so, and a reload has what was saved before" {
  set_time_limit(120s)
  tab = open_tab("/?tune=1.100.held...A4-2")
  tab.visit("/?tune=1.100.held...B4-2")
  tab.set_storage_full(true)
  tab.visit("/?tune=1.100.held...C4-2_D4-2_E4-2_F4-2")
  expect read_all(tab, ".note") == "C D E F"
  expect tab.is_visible("Your changes couldn't be saved on this device.")
  tab.reload()
  expect link_of(tab) == "/?tune=1.100.held...B4-2" and my_lines(tab) == ["A · 1 bar"]
}

test "backups that the shelf lacks are taken in at the start, and a damaged one is passed over" {
  set_time_limit(120s)
  tab = open_blank_tab()
  shelf = `{"current":"1.100.held...B4-2","earlier":["1.100.held...A4-2"],`
    + `"tags":[{"id":"b"},{"id":"a","name":"Air"}],"has_line":false,"revisions":{"a":1,"b":1}}`
  tab.store(:local, "songs", shelf)
  tab.store(:local, "tune/a", `{"id":"a","revision":2,"code":"2.100.held...A4-2","name":"Air"}`)
  tab.store(:local, "tune/c", `{"id":"c","revision":1,"code":"1.100.held...C4-2","name":""}`)
  tab.store(:local, "tune/x", "nonsense")
  tab.visit("/")
  expect tab.count(css(".toast, [role=alert]:not(:empty)")) == 0
  expect link_of(tab) == "/?tune=1.100.held...B4-2"
  expect my_lines(tab).sorted() == ["Air", "C · 1 bar"]
  choose(tab, "Air")
  expect link_of(tab) == "/?tune=2.100.held...A4-2"
}

fn saved_text(tab: BrowserTab) -> Text { tab.stored(:local, "songs") else "" }

test "each tune that was saved before ids opens as it was, and changes by itself" {
  set_time_limit(120s)
  (open, newer, older) = ("4.100.flowing...G4-2", "4.96.held.21.1-28.A4-4", "2.70.bouncing...B4-4")
  tab = open_blank_tab()
  tab.store(
    :local,
    "songs",
    `{"current":"` + open + `","earlier":["` + newer + `","` + older + `"]}`,
  )
  tab.visit("/")
  expect link_of(tab) == "/?tune={open}"
  choose(tab, "A · 4 bars, 1 pin")
  expect link_of(tab) == "/?tune={newer}"
  tab.click("Add a bar")
  tab.reload()
  expect my_lines(tab) == ["A · 5 bars, 1 pin", "G · 4 bars", "B · 2 bars"]
  choose(tab, "B · 2 bars")
  expect link_of(tab) == "/?tune={older}"
}

test "unreadable storage gives the first sample" {
  tab = open_blank_tab()
  tab.store(:local, "songs", `{"current":"nonsense"}`)
  tab.visit("/")
  expect read_all(tab, ".note").starts_with("C F E F A")
}

const unreadable_notice = "A saved tune couldn't be read. Its text is still kept in this browser."
const too_long_a = "33.100.flowing...C4-2_D4-2_E4-2_F4-2_G4-2_A4-2_G4-4"

test "a saved song that can't be read is reported once, and its text outlasts later work" {
  set_time_limit(120s)
  tab = open_tab(tune_a)
  tab.store(:local, "songs", saved_text(tab).replace("4.100.", "33.100."))
  tab.reload()
  expect tab.is_visible(unreadable_notice) and heading(tab) == "Auld Lang Syne"
  tab.click("Pin")
  tab.visit(tune_b)
  tab.reload()
  expect saved_text(tab).contains(too_long_a) and not tab.is_visible(unreadable_notice)
}

type Damage = open_tune | closed_tune | whole_shelf
type Discovery = on_reload | by_link | from_other_tab | unheard

test "whatever can't be read, and however it's found, it's reported once and never overwritten" {
  set_time_limit(240s)
  (damage, discovery) = (each(Damage.all), each(Discovery.all))
  tab = open_tab(tune_a)
  rename(tab, "Mine")
  if damage == :closed_tune { tab.click("Write your own") }
  damaged = if damage == :whole_shelf {
    "[{too_long_a}"
  } else {
    saved_text(tab).replace("4.100.flowing...C", "33.100.flowing...C")
  }

  tab.store(:local, "songs", damaged, is_heard: discovery != :unheard)
  match discovery {
    :on_reload => tab.reload()
    :by_link => tab.visit(tune_b)

    // Undo aims at the damaged tune, if it's closed and the page hasn't heard.
    else => for key in ["p", "ctrl+z", "ctrl+z"] { tab.press(key) }
  }

  if discovery is :on_reload | :by_link { expect heading(tab) != "Mine" }
  var notices = tab.count(css(".toast", showing: unreadable_notice))
  for _ in 0..2 {
    tab.visit(tune_b)
    tab.press("p")
    notices += tab.count(css(".toast", showing: unreadable_notice))
  }

  expect saved_text(tab).contains(too_long_a)
  expect notices == 1
}

test "the tune that's showing isn't lost when another tab saves one that can't be read" {
  set_time_limit(120s)
  tab = open_tab(tune_b)
  tab.store(:local, "songs", `{"current":"` + too_long_a + `"}`)
  choose(tab, "Ode to Joy")
  expect tab.is_visible(unreadable_notice) and saved_text(tab).contains(too_long_a)
  expect my_lines(tab) == [label_b]
}

test "a waltz that was set aside before meters comes back, apart from the tune that took its id" {
  set_time_limit(120s)
  waltz = "2.100.flowing...G4-2.3-4.2"
  tab = open_blank_tab()
  tab.store(
    :local,
    "songs",
    `{"current":"2.100.flowing...A4-2","earlier":["`
      + too_long_a
      + `","`
      + waltz
      + `"],"tags":[`
      + `{"id":"x"},{"id":"y","is_set_aside":true},{"id":"x","name":"Waltz","is_set_aside":true}]}`,
  )
  tab.visit("/")
  expect heading(tab) == "Your tune" and not tab.is_visible(unreadable_notice)
  tab.reload()
  choose(tab, "Waltz")
  expect link_of(tab) == "/?tune={waltz}" and my_lines(tab) == ["Waltz", "A · 2 bars"]
  expect saved_text(tab).contains(too_long_a)
}
