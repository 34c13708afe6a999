import test_tabs { BrowserTab, css, open_tab }

// Its four bars are F F C C | D D C | B♭ B♭ A A | G G F.
pub fn open_twinkle() -> BrowserTab {
  tab = open_tab("/")
  tab.click("Tunes")
  tab.click("Twinkle, Twinkle")
  tab
}

// The text of everything that matches, in one line.
pub fn read_all(tab: BrowserTab, selector: Str) -> Text { tab.texts(css(selector)).join(" ") }

pub fn chart(tab: BrowserTab, style: Str) -> Text { read_all(tab, ".lane.tint-{style} .symbol") }
