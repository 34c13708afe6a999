import test_tabs { BrowserTab, css, open_tab, role }
import ./sound/speaker { Speaker, Tone }

// Each has seven notes, in the first two of its four bars.
pub const tune_a = "/?tune=4.100.flowing...C4-2_D4-2_E4-2_F4-2_G4-2_A4-2_G4-4"
pub const tune_b = "/?tune=4.100.flowing...A4-2_B4-2_C5-2_B4-2_A4-2_E4-2_A4-4"

// Their lines in the menu.
pub const label_a = "C D E F G A · 4 bars"
pub const label_b = "A B C B A E · 4 bars"

// This is the first sample as it was before meters, with no pickup.
pub const old_auld_lang_syne = "/?tune=8.96.flowing..."
  + "F4-3_E4-1_F4-2_A4-2_G4-3_F4-1_G4-2_A4-2_F4-3_F4-1_A4-2_C5-2_D5-6_D5-2_"
  + "C5-3_A4-1_A4-2_F4-2_G4-3_F4-1_G4-2_A4-1_G4-1_F4-3_D4-1_D4-2_C4-2_F4-8"

// Its four bars are F F C C | D D C | B♭ B♭ A A | G G F.
pub fn open_twinkle() -> BrowserTab {
  tab = open_tab("/")
  choose(tab, "Twinkle, Twinkle")
  tab
}

pub fn open_a_then_b() -> BrowserTab {
  tab = open_tab(tune_a)
  tab.visit(tune_b)
  tab
}

// The text of everything that matches, in one line.
pub fn read_all(tab: BrowserTab, selector: Str) -> Text { tab.texts(css(selector)).join(" ") }

pub fn chart(tab: BrowserTab, style: Str) -> Text { read_all(tab, ".lane.tint-{style} .symbol") }

// What the plain, wistful and adventurous versions are shown to cost.
pub fn costs(tab: BrowserTab) -> Text { read_all(tab, ".lane .cost").replace("cost ", "") }

// The open tune's link, without its site.
pub fn link_of(tab: BrowserTab) -> Text {
  tab.click("Copy a link")
  link = tab.copied() else panic("nothing was copied")
  link[link.find_last('/') else panic("not a link: {link}")..]
}

pub fn choose(tab: BrowserTab, label: Str) {
  tab.click("Tunes")
  tab.click(role(:menuitem, label))
}

pub fn my_lines(tab: BrowserTab) -> List<Text> {
  tab.click("Tunes")
  lines = tab.texts(css(".tune"))
  tab.press("escape")
  lines
}

pub fn rename(tab: BrowserTab, name: Str) {
  tab.click("Name this tune")
  tab.type("Name", name)
  tab.press("enter")
}

pub fn delete_tune(tab: BrowserTab, label: Str) {
  choose(tab, "Delete {label}")
  tab.click("Delete")
}

pub fn heading(tab: BrowserTab) -> Text { read_all(tab, ".toolbar h2") }

pub fn shown_key(tab: BrowserTab) -> Text {
  chosen = tab.value("Key")
  if chosen == "estimate" { read_all(tab, "option[value=estimate]") } else { chosen }
}

pub fn open_empty() -> BrowserTab {
  tab = open_tab("/")
  tab.click("Write your own")
  tab
}

// Where a pitch is in a roll of four bars. A step of 2.5 is the middle of the third one.
pub fn place(tab: BrowserTab, step: F64, pitch: Int) -> (F64, F64) {
  box = tab.bounding_box(css(".roll"))
  (box.width * step / 32.0, box.height * (F64(81 - pitch) + 0.5) / 27.0)
}

pub fn point(tab: BrowserTab, step: F64, pitch: Int) {
  (x, y) = place(tab, step, pitch)
  tab.point_at(css(".roll"), x, y)
}

pub fn click_roll(tab: BrowserTab, step: F64, pitch: Int) {
  point(tab, step, pitch)
  tab.pointer_down()
  tab.pointer_up()
}

pub fn note_count(tab: BrowserTab) -> Int { tab.count(css(".note")) }

// Adds a quarter note after the last one in tune A or B.
pub fn add_note(tab: BrowserTab) { click_roll(tab, F64(2 * note_count(tab)) + 2.5, 60) }

// Measures what's drawn in a roll of this many steps, as the start, length and pitch of each match.
pub fn measure(tab: BrowserTab, selector: Str, steps: Int = 32) -> List<(Int, Int, Int)> {
  roll = tab.bounding_box(css(".roll"))
  tab.bounding_boxes(css(selector)).map(
    box => (
      nearest((box.x - roll.x) / roll.width * F64(steps)),
      nearest(box.width / roll.width * F64(steps)),
      81 - nearest((box.y - roll.y) / roll.height * 27.0),
    )
  )
}

fn nearest(number: F64) -> Int { number.round().to_int() else panic("not a number") }

// Chords are counted from 1, at the left, so any under a pickup come first.
pub fn select_chord(tab: BrowserTab, style: Str, number: Int) {
  tab.click(css(".lane.tint-{style} .chord:nth-child({number})"))
}

// The real speaker's clock ignores a test's waits. This one moves on by one of the player's naps
// each time that it's read. `tones` are those that it was given and hasn't silenced.
pub shared type FakeSpeaker { pub time: F64 = 0.0, pub tones: List<Tone> = [] }

pub FakeSpeaker is Speaker {
  fn wake(self) -> Bool { true }

  fn now(edit self) -> F64 {
    @time += 0.025
    @time
  }

  fn play(edit self, tone: Tone) { @tones.push(tone) }

  fn end_lead(edit self, time: F64) {
    latest = @tones.find_last_where(tone => tone.voice == :lead) else return
    edit tone = @tones[latest]
    tone.seconds = min(tone.seconds, time - tone.start)
  }

  fn end_all(edit self, time: F64) {
    for edit tone in @tones { tone.seconds = min(tone.seconds, time - tone.start) }
  }

  fn hush(edit self) { @tones.clear() }
}
