import test_tabs { css, open_tab }
import ../page_helpers {
  chart, costs, old_auld_lang_syne, open_empty, open_twinkle, read_all, select_chord,
}

with test_tabs

test "the inspector spells a chord and itemizes its cost" {
  tab = open_tab("/")
  select_chord(tab, "plain", 5)
  expect tab.is_visible("C major: C E G")
  expect read_all(tab, ".bill .belongs") == "G"

  // The A is on steps that weigh 2 and 1, at 4 points each.
  expect tab.texts(css(".bill > div")) == [
    "Holding the melody G A Melody is outside the chord 12",
    "The chord itself I, IV or V · Major triad 0",
    "From C Same chord, within the bar 0",
    "On to F Root falls a fifth 2",
    "Cost to the plain version 14",
  ]
}

// Each link has one bar of middle C in C major, with C pinned and then Gsus4, Fm6 or Fmaj7.
test "a suspension, a minor sixth and a seventh are each billed as what they are" {
  (id, totals, reasons, prices) = each(
    (79, "36 26 50", "I, IV or V · Minor sixth or suspension", [18, 6, 14]),
    (65, "48 15 33", "Borrowed from the parallel key · Minor sixth or suspension", [42, 7, 11]),
    (41, "22 12 29", "I, IV or V · Major or minor seventh", [16, 4, 7]),
  )
  tab = open_tab("/?tune=1.96.held.0.0-0_1-{id}.C4-8")
  expect costs(tab) == totals
  for i, style in ["plain", "wistful", "adventurous"] {
    select_chord(tab, style, 2)
    expect tab.texts(css(".bill > div"))[1] == "The chord itself {reasons} {prices[i]}"
  }
}

test "a minor sixth that costs more than another chord is only there if it's pinned" {
  tab = open_twinkle()
  select_chord(tab, "adventurous", 7)
  expect chart(tab, "adventurous").words().list()[6] != "B♭m6"
  tab.type("Find a chord", "Bbm6")
  tab.click("Pin B♭m6")
  expect chart(tab, "adventurous").words().list()[6] == "B♭m6"
  expect read_all(tab, ".lane.tint-adventurous .cost") == "cost 84"
}

test "other chords are listed at their stated prices" {
  set_time_limit(120s)
  tab = open_twinkle()
  for (number, name) in [(6, "F7"), (8, "F")] {
    select_chord(tab, "adventurous", number)
    tab.type("Find a chord", name)
    tab.click("Pin {name}")
  }

  select_chord(tab, "adventurous", 7)
  rows = tab.texts(css(".alternatives tbody tr"))
  expect rows[..2] == ["Edim G G 15", "Em7♭5 G G 15"]
  expect rows.has("B♭m6 G G 19")
}

test "the first and last chords are neighbors" {
  tab = open_tab(old_auld_lang_syne)
  tab.click("Wistful")
  expect tab.has_text(css(".bill"), "From B♭m, at the end")
  tab.click("Previous chord")
  expect tab.name_of(css(".chord[aria-current=true]")) == "Bar 8, second half: B♭m"
  expect tab.has_text(css(".bill"), "On to Fmaj7, back at the start")
}

test "other chords are listed cheapest first, and can be found as they're typed" {
  tab = open_twinkle()
  select_chord(tab, "plain", 3)

  // Between two F chords, B♭ costs 2 + 4, and Dm costs 6 for itself and 4 + 8 for its moves.
  expect tab.texts(css(".alternatives tbody tr"))[..2] == ["B♭ D D 6", "Dm D D 18"]
  tab.type("Find a chord", "Bbm6")
  expect read_all(tab, ".alternatives .symbol") == "B♭m6"

  // The melody's D is in the present chord, but not in this one.
  expect read_all(tab, ".alternatives .tone:not(.belongs)") == "D D"
}

test "a replacement is pinned in every version, and unpinning puts things back" {
  tab = open_twinkle()
  (melody, wistful) = (read_all(tab, ".note"), chart(tab, "wistful"))
  select_chord(tab, "plain", 3)
  tab.click("Pin Dm")
  expect chart(tab, "plain") == "F F Dm F B♭ F C F"
  expect read_all(tab, ".lane.tint-plain .cost") == "cost 33"
  expect read_all(tab, ".pinned .symbol") == "Dm Dm Dm"
  expect read_all(tab, ".note") == melody
  tab.click("Unpin")
  expect chart(tab, "wistful") == wistful and tab.count(css(".pinned")) == 0
}

test "a pin on the first chord rearranges the last" {
  tab = open_empty()
  tab.click("Adventurous")
  expect not chart(tab, "adventurous").ends_with(" E7")
  tab.type("Find a chord", "Am7")
  tab.click("Pin Am7")
  expect chart(tab, "adventurous").ends_with(" E7")
}

test "a pin outlasts a new key and a shorter loop, until it's cleared" {
  tab = open_twinkle()
  select_chord(tab, "adventurous", 7)
  tab.click("Pin")
  tab.type("Key", "C minor")
  tab.click("Remove a bar")
  expect tab.name_of(css(".chord[aria-current=true]")).starts_with("Bar 3, second half")
  tab.click("Add a bar")
  expect read_all(tab, ".pinned .symbol") == "Edim Edim Edim"
  tab.click("Clear the pins")
  expect tab.count(css(".pinned")) == 0
  tab.click("Undo")
  expect tab.count(css(".pinned")) == 3
}
