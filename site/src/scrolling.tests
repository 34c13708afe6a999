import test_tabs { BrowserTab, css, open_tab, wait }
import ./page_helpers { FakeSpeaker }
import ./sound/speaker { Speaker }

with test_tabs, Speaker = FakeSpeaker {}

fn is_on_screen(tab: BrowserTab, selector: Str) -> Bool {
  0.0 < tab.bounding_box(css(selector)).x < 390.0
}

test "on a phone, the score follows the selected chord and the playhead" {
  tab = open_tab("/?tune=5.180.silent...C4-8")
  tab.resize(390, 800)
  tab.press(",")
  expect is_on_screen(tab, ".selection")
  tab.click("Play")
  wait(500ms)
  expect is_on_screen(tab, ".playhead") and not is_on_screen(tab, ".selection")
  wait(5s)
  expect is_on_screen(tab, ".playhead") and is_on_screen(tab, ".selection")
}

test "the score stays put for a chord that's in view under the pickup" {
  tab = open_tab("/?tune=5.180.silent...C4-8.4-4.2")
  tab.resize(390, 800)
  tab.press(",")
  expect is_on_screen(tab, ".chosen .chord:first-child[aria-current=true]")
  tab.press(",")
  expect is_on_screen(tab, ".selection") and not is_on_screen(tab, ".chosen .chord:first-child")
}
