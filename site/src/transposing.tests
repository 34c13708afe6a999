// The two buttons that transpose the open tune.
import test_tabs { BrowserTab, css, open_blank_tab, open_tab }
import ./page_helpers {
  chart, choose, costs, heading, link_of, measure, my_lines, old_auld_lang_syne, open_twinkle,
  read_all, select_chord, shown_key,
}

with test_tabs

const twinkle_in_g =
  "/?tune=4.96.flowing..." + "G4-2_G4-2_D5-2_D5-2_E5-2_E5-2_D5-4_C5-2_C5-2_B4-2_B4-2_A4-2_A4-2_G4-4"

test "Twinkle goes up to G a step at a time, keeps its title, and earns one line" {
  set_time_limit(240s)
  tab = open_twinkle()
  opened = link_of(tab)
  for _ in 0..2 { tab.click("Transpose up") }
  expect link_of(tab) == twinkle_in_g and shown_key(tab) == "G major (estimated)"
  expect heading(tab) == "Twinkle, Twinkle"
  expect chart(tab, "plain") == "G G C G C G D G" and costs(tab) == "21 37 80"

  tab.click("Undo")
  expect shown_key(tab) == "F♯ major (estimated)"
  tab.click("Undo")
  expect link_of(tab) == opened

  for _ in 0..2 { tab.click("Redo") }
  choose(tab, "Ode to Joy")
  expect my_lines(tab) == ["G G D D E E · 4 bars"]
  choose(tab, "Twinkle, Twinkle")
  expect link_of(tab) == opened and shown_key(tab) == "F major (estimated)"
  choose(tab, "G G D D E E · 4 bars")
  expect link_of(tab) == twinkle_in_g and heading(tab) == "Twinkle, Twinkle"
}

test "a pin at both ends of Auld Lang Syne goes down with it, and stays selected" {
  set_time_limit(240s)
  tab = open_tab("/")
  select_chord(tab, "plain", 1)
  tab.click("Pin C")
  tab.click("Wistful")
  for _ in 0..2 { tab.click("Transpose down") }
  expect shown_key(tab) == "E♭ major (estimated)" and costs(tab) == "106 97 178"
  expect tab.is_visible("8 bars") and tab.value("Pickup") == "2"
  expect read_all(tab, ".note").starts_with("B♭ E♭ D E♭ ")
  expect link_of(tab).starts_with("/?tune=8.96.flowing..15-10.As3-2_")
  expect read_all(tab, ".pinned .symbol") == "B♭ B♭ B♭ B♭ B♭ B♭"
  expect measure(tab, ".pinned", steps: 64).map(box => box.0) == [0, 62, 0, 62, 0, 62]
  expect tab.is_visible("Bar 8, second half") and read_all(tab, ".chosen .title") == "Wistful"
  expect tab.count(css(".chosen .pinned[aria-current=true]")) == 2
}

test "a chosen key moves and keeps its mode, after a reload and by a link too" {
  set_time_limit(240s)
  tab = open_tab("/?tune=3.100.flowing.21..C5-2_B4-2_A4-2_Gs4-2_A4-16")
  for _ in 0..3 { tab.click("Transpose up") }
  link = link_of(tab)
  expect link == "/?tune=3.100.flowing.12..Ds5-2_D5-2_C5-2_B4-2_C5-16"
  expect_c_minor(tab)
  tab.reload()
  expect_c_minor(tab)
  expect_c_minor(open_tab(link, browser: "fresh"))
}

// The last note is shown under each of its four chords.
fn expect_c_minor(tab: BrowserTab) {
  expect shown_key(tab) == "C minor" and read_all(tab, ".note") == "E♭ D C B C C C C"
  expect chart(tab, "plain") == "Cm Cm Cm Cm Cm Cm" and costs(tab) == "54 48 101"
}

test "a key and a pin go from B up to C, and choosing a key then moves nothing" {
  set_time_limit(120s)
  tab = open_tab("/?tune=2.100.flowing.11.1-35.B4-4_A4-4_Gs4-2_r-2_Fs4-4")
  expect chart(tab, "plain") == "B B7 E F♯" and costs(tab) == "33 35 39"
  tab.click("Transpose up")
  expect link_of(tab) == "/?tune=2.100.flowing.0.1-24.C5-4_As4-4_A4-2_r-2_G4-4"
  expect shown_key(tab) == "C major"
  expect chart(tab, "plain") == "C C7 F G" and costs(tab) == "33 35 39"
  tab.type("Key", "F major")
  expect link_of(tab) == "/?tune=2.100.flowing.5.1-24.C5-4_As4-4_A4-2_r-2_G4-4"
  expect read_all(tab, ".pinned .symbol") == "C7 C7 C7"
}

test "Auld Lang Syne without its pickup keeps its title too" {
  tab = open_tab(old_auld_lang_syne)
  tab.click("Transpose up")
  expect heading(tab) == "Auld Lang Syne" and shown_key(tab) == "F♯ major (estimated)"
}

test "pins with no notes move, and with nothing to move there's nothing to undo" {
  set_time_limit(120s)
  tab = open_tab("/?tune=1.100.flowing..0-31.")
  tab.click("Transpose up")
  expect read_all(tab, ".chosen .pinned .symbol") == "A♭7"
  expect shown_key(tab) == "C major (estimated)"
  tab.click("Clear the pins")
  tab.reload()
  tab.click("Transpose up")
  expect tab.is_disabled("Undo")
}

test "a tune at the roll's edge stays as it is, and the page says what's in the way" {
  set_time_limit(120s)
  (notes, button, reason) = each(
    ("C4-4_A5-4", "Transpose up", "higher, since a note is at the top"),
    ("C4-8_A5-4", "Transpose up", "higher, since a note in a removed bar is at the top"),
    ("C4-4_G3-9", "Transpose down", "lower, since a note is at the bottom"),
    ("C4-8_G3-4", "Transpose down", "lower, since a note in a removed bar is at the bottom"),
  )
  link = "/?tune=1.100.flowing.0.1-31.{notes}"
  tab = open_tab(link)
  tab.reload()
  tab.press_in(button, "enter")
  expect tab.is_visible("This tune can't go {reason} of the piano roll.") and tab.is_focused(button)
  expect link_of(tab) == link and tab.is_disabled("Undo")
}

test "both buttons follow Key for the keyboard, and keep the focus" {
  set_time_limit(120s)
  tab = open_tab("/?tune=1.100.flowing...C4-8")
  tab.focus("Key")
  for key in ["tab", "enter", "enter", "enter", "tab", "enter"] { tab.press(key) }
  expect tab.is_focused("Transpose up") and link_of(tab) == "/?tune=1.100.flowing...As3-8"
}

test "both buttons are beside Key on a phone, and work by a tap" {
  set_time_limit(120s)
  tab = open_blank_tab()
  tab.add_touch_screen()
  tab.resize(320, 640)
  tab.visit("/?tune=1.100.flowing...C4-8")
  for (button, note) in [("Transpose down", "B3-8"), ("Transpose up", "C4-8")] {
    box = tab.bounding_box(button)
    expect box.y == tab.bounding_box("Key").y and box.x + box.width <= 320.0
    expect box.width >= 36.0 and box.height >= 36.0
    tab.tap(button)
    expect link_of(tab).ends_with(note)
  }

  expect not tab.overflows_horizontally(css("html"))
}
