// The bars and the key, and the toolbar's layout. See also meters.tests and transposing.tests.
import test_tabs { css, open_tab }
import ../page_helpers { chart, open_twinkle, read_all }

with test_tabs

test "a bar that's removed comes back with its notes" {
  tab = open_twinkle()
  for _ in 0..3 { tab.click("Remove a bar") }
  expect tab.is_disabled("Remove a bar") and tab.is_visible("1 bar")
  expect read_all(tab, ".note") == "F F C C" and chart(tab, "plain") == "F F"
  tab.click("Add a bar")
  expect read_all(tab, ".note") == "F F C C D D C"
}

test "a tune has up to 32 bars" {
  tab = open_tab("/?tune=31.100.flowing..63-21.r-255_C4-1")
  tab.click("Add a bar")
  expect tab.is_visible("32 bars") and tab.is_disabled("Add a bar")
  expect read_all(tab, ".note") == "C" and read_all(tab, ".pinned .symbol") == "Am Am Am"
}

test "choosing a key changes the chords and not the melody" {
  tab = open_twinkle()
  tab.type("Key", "D minor")
  expect chart(tab, "plain").starts_with("Dm ")
  expect read_all(tab, ".note") == "F F C C D D C B♭ B♭ A A G G F"
  tab.type("Key", "F major (estimated)")
  expect chart(tab, "plain").starts_with("F ")
}

test "the tools fit in two rows on a laptop and one on a wider screen, and a button stays put" {
  set_time_limit(240s)
  tab = open_tab("/?tune=32.100.flowing...F4-8")
  for (width, rows) in [(1024, 2), (1280, 2), (1366, 2), (1440, 2), (1512, 1), (1920, 1)] {
    tab.resize(width, 800)
    before = tab.bounding_box("Transpose up")
    tab.click("Transpose up")
    expect tab.bounding_box("Transpose up") == before

    // A row is 40 pixels high with its gap.
    expect tab.bounding_box(css(".panel > .toolbar")).height < 40.0 * F64(rows) + 20.0
  }
}
