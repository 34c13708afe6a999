// These tests hold the bills to the words and the prices that the page states.
import ../helpers { c_major }
import ../music/chord { Chord, all_chords }
import ../music/key { Key }
import ../music/melody { Note, Pitch }
import ../music/meter { Meter }
import ./cost { HalfBar, Item, Taste }

// A chord that follows `before`, under one note that's off the beat, and so counts once.
data Scene {
  key: Key,
  meter: Meter = :four_four,
  before: Chord,
  chord: Chord,
  pitch: Pitch,
  is_anchor: Bool,
  starts_bar: Bool,
}

fn Scene.items(self, style: Style) -> List<Item> {
  taste = Taste { key: @key, meter: @meter, style }
  half_bar = HalfBar {
    notes: [Note { start: 1, length: 1, pitch: @pitch }],
    pickup: 0,
    is_anchor: @is_anchor,
  }

  taste.placing(half_bar, @chord) + taste.moving(@before, @chord, @starts_bar)
}

// How many semitones it is from `low` up to `high`, leaving out octaves.
fn up(low: Int, high: Int) -> Int { (high - low).floor_mod(12) }

// Several of these labels may be true of a chord, and it's charged for the first.
fn role(key: Key, chord: Chord) -> Charge {
  (root, tones) = (chord.root, chord.tones())
  is_dominant = chord.quality is :major | :seventh
  is_in_key = tones.all(tone => key.has_pitch(tone)) or (is_dominant and up(key.tonic, root) == 7)
  is_in_parallel = tones.all(tone => key.parallel().has_pitch(tone))
  truths = [
    (
      Charge.primary,
      is_in_key and [0, 3, 4].any(step => key.mode.scale[step] == up(key.tonic, root)),
    ),
    (Charge.secondary, is_in_key),
    (Charge.applied, is_dominant and key.has_pitch(root) and key.has_pitch(root - 7)),
    (Charge.borrowed, is_in_parallel and (key.mode is :major or key.has_pitch(root))),
  ]
  truths.first_where(truth => truth.1)?.0 else :remote
}

// Whether the charge's label is true. It's none for the kinds of chord, and for where a tense chord
// may go, which the claims on `Taste.placing` and `resolves` cover.
fn Scene.is_true(self, charge: Charge) -> Bool? {
  tones = @chord.tones()
  is_chord_tone = tones.any(tone => up(tone, @pitch) == 0)
  rubbed = tones.filter(tone => not is_chord_tone and up(tone, @pitch) is 1 | 11)
  rubs_in_key = @key.has_pitch(@pitch) and rubbed.all(tone => @key.has_pitch(tone))
  (rise, fall) = (up(@before.root, @chord.root), up(@chord.root, @before.root))
  match charge {
    :root_note => up(@chord.root, @pitch) == 0
    :outside_note => not is_chord_tone and rubbed.is_empty()
    :rubbing_note => not rubbed.is_empty() and rubs_in_key
    :clashing_note => not rubbed.is_empty() and not rubs_in_key
    :primary | :secondary | :borrowed | :applied | :remote => charge == role(@key, @chord)
    :bright | :dark | :dominant | :soft | :aching | :tense => none
    :away => @is_anchor and not (tones[..3] == @key.home().tones() and @key.has_chord(@chord))
    :held => @before == @chord and not @starts_bar
    :held_over => @before == @chord and @starts_bar
    :recolored => rise == 0 and @before.quality != @chord.quality
    :fifth_down => fall == 7
    :fifth_up => rise == 7
    :third_down => fall is 3 | 4
    :third_up => rise is 3 | 4
    :step_down => fall is 1 | 2
    :step_up => rise is 1 | 2
    :tritone => rise == 6
    :unresolved => if @before != @chord and is_tense(@key, @before) { none } else { false }
    :adrift =>
      @before != @chord and [@before, @chord].all(it => role(@key, it) is not :primary | :secondary)
  }
}

fn is_tense(key: Key, chord: Chord) -> Bool {
  chord.quality is :seventh | :suspended | :diminished | :half_diminished
    or role(key, chord) == :applied
}

test "a price is charged once where its label is true, and nowhere else" (
  drawn: Scene,
  style: Style,
) {
  for chord in all_chords {
    scene = Scene { ..drawn, chord }
    items = scene.items(style)
    for charge in Charge.all {
      is_true = scene.is_true(charge) else continue
      points = if charge == :held and scene.meter == :three_four { 0 } else { charge.price(style) }
      stated: List<Item> = if is_true { [Item { charge, points }] } else { [] }
      expect items.filter(item => item.charge == charge) == stated
    }
  }
}

test "every stated price is charged for something" {
  var charged = Set<Charge>()
  for before in all_chords.filter(it => it.root == 0) {
    for chord in all_chords {
      for starts_bar in [false, true] {
        scene = Scene { key: c_major, before, chord, pitch: 60, is_anchor: true, starts_bar }
        for item in scene.items(:plain) { _ = charged.add(item.charge) }
      }
    }
  }

  expect Charge.all.filter(charge => not charged.has(charge)) == []
}
