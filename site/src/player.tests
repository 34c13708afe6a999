import test_tabs { BrowserTab, css, open_tab, wait }
import ./page_helpers {
  FakeSpeaker, choose, click_roll, heading, measure, my_lines, open_empty, open_twinkle, read_all,
  rename, select_chord,
}
import ./sound/arrangement { Voice }
import ./sound/midi_helpers { read_midi }

with test_tabs, Speaker = FakeSpeaker {}

fn heard(voice: Voice) -> List<Tone> {
  Speaker.play.calls.map(call => call.args.tone).filter(tone => tone.voice == voice)
}

fn pitches(voice: Voice) -> List<Int> { heard(voice).map(tone => tone.pitch) }

const twinkle = [65, 65, 72, 72, 74, 74, 72, 70, 70, 69, 69, 67, 67, 65]

test "the loop plays the melody and the chords in time, and comes round without a gap" {
  set_time_limit(120s)
  tab = open_twinkle()
  tab.type("Tempo", "120")
  tab.click("Play")
  wait(8s)
  expect pitches(:lead) == twinkle[..] + [65]
  expect pitches(:bass) == [41, 41, 46, 41, 46, 41, 48, 41, 41]
  lead = heard(:lead)
  expect lead[12..].map(tone => (tone.start - lead[0].start).to_fixed(3))
    == ["6.500", "7.000", "8.000"]
  expect lead[12..].map(tone => tone.seconds) == [0.5, 1.0, 0.5]
}

test "the loop plays every note that the MIDI file has, at its time and for its length" {
  set_time_limit(120s)
  tab = open_tab("/?tune=2.150.flowing...r-1_G3-1_G3-1_A5-3_r-1_Cs4-3_r-4_D5-6")
  tab.click("Wistful")
  tab.click("Download as MIDI")
  file = read_midi(tab.downloads()[0].body)
  expect file.part("lead") == [(1, 1, 55), (2, 1, 55), (3, 3, 81), (7, 3, 61), (14, 2, 74)]
  tab.click("Play")
  wait(2900ms)

  // An eighth note lasts 200 ms.
  began = heard(:bass)[0].start
  for voice in Voice.all {
    played = heard(voice).map(tone => (ms(tone.start - began), ms(tone.seconds), tone.pitch))
    expect played.sorted()
      == file.part(voice.name).map(note => (200 * note.0, 200 * note.1, note.2))
  }
}

fn ms(seconds: F64) -> Int {
  (1000.0 * seconds).round().to_int() else panic("not a number")
}

test "the page lights up what's sounding, until it's stopped" {
  tab = open_twinkle()
  tab.type("Tempo", "120")
  tab.click("Play")
  wait(2200ms)
  expect read_all(tab, ".note.sounding") == "D"
  expect read_all(tab, ".chosen .sounding .symbol") == "B♭"
  tab.click("Stop")
  played = Speaker.play.calls.size
  wait(1s)
  expect Speaker.play.calls.size == played and Speaker.hush.calls.size == 2
  expect tab.count(css(".sounding")) == 0
}

test "the versions take turns, under the same melody" {
  set_time_limit(120s)
  tab = open_twinkle()
  tab.type("Tempo", "180")
  tab.click("Adventurous")
  tab.click("All three in turn")
  tab.click("Play")
  wait(10s)
  expect read_all(tab, ".chosen .title") == "Plain"
  expect pitches(:lead) == twinkle[..] + twinkle[..]
  expect pitches(:bass) == [41, 50, 43, 50, 43, 41, 40, 41, 41, 41, 46, 41, 46, 41, 48, 41]
}

test "a pin is heard without the loop starting over" {
  set_time_limit(120s)
  tab = open_twinkle()
  tab.click("Play")
  wait(1s)
  select_chord(tab, "plain", 3)
  tab.click("Pin Dm")
  wait(2s)
  expect pitches(:bass) == [41, 41, 50]
}

test "the melody can be heard alone" {
  tab = open_twinkle()
  tab.type("Accompaniment", "Melody alone")
  tab.click("Play")
  wait(900ms)
  expect pitches(:lead) == [65, 65] and Speaker.play.calls.size == 2
}

test "a chord can be heard under its melody before it's pinned" {
  tab = open_twinkle()
  select_chord(tab, "plain", 3)
  tab.click("Hear Dm")
  expect pitches(:keys) == [53, 58, 62, 53, 57, 62] and pitches(:lead) == [74, 74, 74, 74]
  expect tab.count(css(".pinned")) == 0
}

test "a note sounds as it's entered" {
  click_roll(open_empty(), 3.5, 63)
  expect pitches(:lead) == [63]
}

test "a browser with no sound says so" {
  tab = open_tab("/")
  Speaker.wake.answer_next(false)
  tab.click("Play")
  expect tab.is_visible("This browser can't make sound.") and tab.is_visible("Play")
}

test "a piano key sounds without adding a note" {
  tab = open_empty()
  tab.click(css(".keyboard div:nth-child(3)"))
  expect pitches(:lead) == [79] and tab.count(css(".note")) == 0
}

test "the loop carries on when it's shortened to end before the playhead" {
  set_time_limit(120s)
  tab = open_tab("/?tune=2.180.held...C4-8_G4-8")
  tab.click("Play")
  wait(2s)
  tab.click("Remove a bar")
  wait(500ms)
  expect pitches(:lead) == [60, 67, 60]
}

test "play starts with the pickup, under the last chord, which the loop's end has cut" {
  set_time_limit(120s)
  tab = open_tab("/?tune=1.150.held..0-0_1-7.D4-1_C4-5.3-4.1")
  tab.click("Play")
  wait(150ms)
  expect read_all(tab, ".chosen .sounding .symbol") == "G G"
  wait(950ms)

  // An eighth note lasts 200 ms.
  began = heard(:lead)[0].start
  expect pitches(:lead) == [62, 60, 62]
  expect heard(:bass)[..4].map(tone => (ms(tone.start - began), ms(tone.seconds), tone.pitch))
    == [(0, 200, 43), (200, 800, 48), (1000, 200, 43), (1200, 200, 43)]
}

test "a new meter and pickup are heard without the loop starting over" {
  set_time_limit(120s)
  tab = open_tab("/?tune=2.150.held...C4-4_E4-4_G4-4")
  tab.click("Play")
  wait(200ms)
  tab.type("Meter", "6/8")
  tab.type("Pickup", "1 eighth")
  wait(2100ms)
  began = heard(:lead)[0].start
  expect heard(:lead).map(tone => (ms(tone.start - began), tone.pitch))
    == [(0, 60), (800, 64), (1600, 67), (2400, 60)]
  expect heard(:bass).map(tone => ms(tone.start - began)) == [0, 800, 1400, 2000, 2400]
}

test "the loop carries on when a new meter ends it before the playhead" {
  set_time_limit(120s)
  tab = open_tab("/?tune=2.150.held...C4-4")
  tab.click("Play")
  wait(2700ms)
  tab.type("Meter", "3/4")
  expect tab.count(css(".sounding")) == 0
  wait(600ms)
  expect pitches(:lead) == [60, 60] and read_all(tab, ".note.sounding") == "C"
}

// The pitches that can be heard just now.
fn sounding(voice: Voice) -> List<Int> {
  now = Speaker.time
  tones = Speaker.tones.filter(tone => tone.start <= now < tone.start + tone.seconds)
  tones.filter(tone => tone.voice == voice).map(tone => tone.pitch)
}

// The pitch of the note that's lit up in the roll, if there is one.
fn lit(tab: BrowserTab) -> List<Int> {
  if tab.count(css(".note.sounding")) == 0 { return [] }
  [measure(tab, ".note.sounding")[0].2]
}

// Plays the first second of a loop of four, most of which is one long middle C.
fn start_long_note() -> BrowserTab {
  tab = open_tab("/?tune=2.120.held...r-2_C4-14")
  tab.click("Play")
  wait(1s)
  expect sounding(:lead) == [60] and lit(tab) == [60]
  tab
}

type Change = close | remove_note | raise_note | remove_bar | speed_up | undo | other_tab

test "whatever changes under a held note, the melody that's heard is the one that's shown" {
  set_time_limit(120s)
  change = each(Change.all)
  tab = start_long_note()
  tab.focus(css(".roll"))
  for _ in 0..2 { tab.press("right") }
  match change {
    :close => tab.click("Write your own")
    :remove_note => tab.press("enter")
    :raise_note => tab.press("shift+up")
    :remove_bar => tab.click("Remove a bar")
    :speed_up => tab.type("Tempo", "180")
    :undo => tab.click("Undo")
    :other_tab => tab.store(:local, "songs", `{"current":"2.120.held...r-8_G4-8"}`)
  }

  // The next step or two had already been handed to the speaker.
  wait(600ms)
  for _ in 0..10 {
    expect sounding(:lead).is_empty() or sounding(:lead) == lit(tab)
    wait(250ms)
  }
}

test "a held note carries on when its chords change" {
  set_time_limit(120s)
  tab = start_long_note()
  tab.click("Wistful")
  tab.click("Pin Fm")
  wait(2900ms)
  expect sounding(:lead) == [60] and pitches(:lead).size == 1
}

test "a round that's transposed as it plays goes on in time, and keeps its name and its line" {
  set_time_limit(240s)
  tab = open_tab("/")
  choose(tab, "Row Your Boat")
  rename(tab, "Round")
  tab.click("Play")

  // An eighth note lasts 227 ms, so this is in bar 2, and the second wait ends in bar 5.
  wait(1500ms)
  tab.focus("Transpose up")
  for _ in 0..2 { tab.press("enter") }
  wait(4100ms)
  expect tab.is_visible("Stop") and Speaker.hush.calls.size == 1
  began = heard(:lead)[0].start
  expect heard(:lead)[..11].map(tone => ((ms(tone.start - began) + 1) * 132 / 30_000, tone.pitch))
    == [
      (0, 60), (3, 60), (6, 60), (8, 64), (9, 66), (12, 66), (14, 64), (15, 66), (17, 67), (18, 69),
      (24, 74),
    ]

  tab.click("Stop")
  expect heading(tab) == "Round" and my_lines(tab) == ["Round"]
  tab.click("Download as MIDI")
  file = read_midi(tab.downloads()[0].body)
  expect file.meters == [(0, "6/8")] and file.part("lead")[0] == (0, 3, 62)
  expect file.track_ends == [48, 48, 48, 48]
}

type Transposer = button | undo | redo | other_tab

test "a held note and its chord go on in the new key, and end when they would have" {
  set_time_limit(120s)
  transposer = each(Transposer.all)
  tab = open_tab("/?tune=1.50.held.0..C4-7")
  if transposer is :undo {
    for way in ["up", "down"] { tab.click("Transpose {way}") }
  }

  if transposer is :redo {
    for button in ["Transpose up", "Undo"] { tab.click(button) }
  }

  tab.click("Play")

  // An eighth note lasts 600 ms.
  wait(700ms)
  expect sounding(:lead) == [60] and sounding(:bass) == [48]
  match transposer {
    :button => tab.click("Transpose up")
    :undo => tab.click("Undo")
    :redo => tab.click("Redo")
    :other_tab => tab.store(:local, "songs", `{"current":"1.50.held.1..Cs4-7"}`)
  }

  wait(700ms)
  expect sounding(:lead) == [61] and sounding(:bass) == [49] and sounding(:keys) == [53, 56, 61]
  began = heard(:lead)[0].start
  expect Speaker.tones
      .filter(tone => tone.voice != :keys)
      .map(tone => (ms(tone.start - began), ms(tone.seconds), tone.pitch))
    == [(0, 1200, 60), (0, 1200, 48), (1200, 3000, 61), (1200, 1200, 49)]
}

test "a lone note that's raised in the roll isn't struck again, nor by a press that's refused" {
  set_time_limit(120s)
  tab = open_tab("/?tune=1.50.held...Gs5-8")
  tab.click("Play")
  tab.focus(css(".roll"))
  for _ in 60..80 { tab.press("up") }
  tab.press("shift+up")
  tab.click("Transpose up")
  wait(1s)
  expect lit(tab) == [81] and pitches(:lead) == [80] and pitches(:bass).size == 1
}

test "a tune's chords end when it's closed" {
  tab = open_tab("/?tune=1.50.held..0-1.")
  tab.click("Play")
  wait(300ms)
  expect sounding(:bass) == [49]
  tab.click("Write your own")
  wait(300ms)
  expect sounding(:bass) == [48]
}

test "a search for a chord outlasts the next version's turn" {
  tab = open_tab("/?tune=1.180.held...C4-8")
  tab.click("All three in turn")
  tab.click("Play")
  tab.type("Find a chord", "Fm6")
  wait(1500ms)
  expect read_all(tab, ".chosen .title") == "Wistful"
  expect tab.value("Find a chord") == "Fm6" and read_all(tab, ".alternatives .symbol") == "Fm6"
}

test "playing never takes the focus from any part of the page" {
  set_time_limit(120s)
  tab = open_tab("/?tune=1.180.held...C4-8")
  tab.click("All three in turn")
  tab.click("Play")
  for target in [
    "Tunes",
    "Key",
    "Plain",
    "Bar 1, first half: C",
    "Next chord",
    "Pin",
    "Find a chord",
    "Hear Am",
    "Pin Fm",
  ] {
    before = read_all(tab, ".chosen .title")
    tab.focus(target)
    wait(1400ms)
    expect read_all(tab, ".chosen .title") != before and tab.is_focused(target)
  }
}
