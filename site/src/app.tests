import test_tabs { css, open_tab }
import ./page_helpers {
  chart, choose, costs, old_auld_lang_syne, open_twinkle, read_all, select_chord, shown_key,
}

with test_tabs

test "the page opens on a tune that's harmonized three ways" {
  tab = open_tab("/")
  expect tab.is_visible("Auld Lang Syne") and costs(tab) == "78 73 148"
  expect chart(tab, "plain") == "F F F C C F F B♭ B♭ F F C C F B♭ F F"
}

test "README.md's example gives the chords and the costs that it shows" {
  set_time_limit(120s)
  tab = open_tab("/?tune=2.100.flowing...C4-2_D4-2_E4-2_F4-2_G4-2_B4-2_C5-4")
  styles = ["plain", "wistful", "adventurous"]
  unpinned: List<Text> = ["C C G C", "Cmaj7 Fmaj7 Em C", "Cmaj7 Fmaj7 Em7 C"]
  expect shown_key(tab) == "C major (estimated)"
  expect styles.map(style => chart(tab, style)) == unpinned and costs(tab) == "36 35 69"
  select_chord(tab, "plain", 1)
  tab.type("Find a chord", "Am")
  tab.click("Pin Am")
  expect styles.map(style => chart(tab, style))
    == ["Am Fmaj7 G C", "Am Fmaj7 Em Cmaj7", "Am Fmaj7 Em7 Cmaj7"]
  expect costs(tab) == "88 56 90"
  tab.click("Unpin")
  expect styles.map(style => chart(tab, style)) == unpinned
}

test "a version shows its numerals and its cost" {
  tab = open_twinkle()
  expect chart(tab, "plain") == "F F B♭ F B♭ F C F"
  expect read_all(tab, ".lane.tint-plain .numeral") == "I I IV I IV I V I"

  // Every note is in its chord. Three fifths fall at 2 each and three rise at 4, and F is held over
  // the return to the start for 3.
  expect read_all(tab, ".lane.tint-plain .cost") == "cost 21"

  // These chords cost 4, 3, 1, 3, 1, 1, 1 and 5, and their moves 1, 1, 1, 2, 2, 1, 4 and 6.
  expect chart(tab, "wistful") == "Fmaj7 Dm7 Gm Cm Gm Dm Gm F"
  expect read_all(tab, ".lane.tint-wistful .cost") == "cost 37"
}

test "the samples cost the least that the stated prices allow" {
  set_time_limit(120s)
  tab = open_tab("/")
  for (title, lowest) in [
    ("Twinkle, Twinkle", "21 37 80"),
    ("Korobeiniki", "105 119 203"),
    ("Ode to Joy", "127 95 164"),
    ("Amazing Grace", "58 89 195"),
    ("Row Your Boat", "67 67 141"),
  ] {
    choose(tab, title)
    expect costs(tab) == lowest
  }
}

test "a tune that ends by holding its tonic ends at home" {
  tab = open_tab("/?tune=3.100.flowing.21..C5-2_B4-2_A4-2_Gs4-2_A4-16")
  expect chart(tab, "plain") == "Am Am Am Am Am Am" and costs(tab) == "54 48 101"
}

test "the roll marks the notes that are in the chosen version's chords" {
  tab = open_tab(old_auld_lang_syne)
  expect read_all(tab, ".note:not(.belongs)") == "E F A F A D C"
  tab.click("Adventurous")
  expect read_all(tab, ".note:not(.belongs)") == "F F C"
}

test "the page fits a phone, and a laptop shows eight bars at once" {
  tab = open_tab("/")
  expect not tab.overflows_horizontally(css(".score, .alternatives"))
  tab.resize(390, 800)
  expect not tab.overflows_horizontally(css("html"))
  tab.click("How the chords are chosen")
  expect not tab.overflows_horizontally(css(".prices"))
}

test "clicking and typing at random never breaks the page" {
  set_time_limit(120s)
  open_tab("/").run_random_steps(60)
}
