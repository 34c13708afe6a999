// Adds up what a progression costs. These are the figures that the page shows.
import ../music/chord { Chord }
import ../music/key { Key }
import ../music/melody { Melody, Note }
import ../music/meter { Grid, Meter }
import ./charges { color_charge, motion_charges, note_charge, role_charge }
import ./preferences { Charge, Style }
import ./stated

// All that a chord's cost needs to know of the melody. The pickup says where the notes are in their
// bar. An anchor is where the home chord is expected.
pub data HalfBar { notes: List<Note>, pickup: Size, is_anchor: Bool }

pub fn half_bars(melody: Melody, key: Key, grid: Grid) -> List<HalfBar> {
  claim result.size == 2 * grid.bars
  claim every i, half_bar in result {
    half_bar.notes == grid.notes_in(melody, i) and half_bar.pickup == grid.pickup
  }

  claim every i, half_bar in result {
    half_bar.is_anchor == stated.expects_home(key, melody, grid, i)
  }

  List.filled_by(grid.half_bar_count(), index => HalfBar {
    notes: grid.notes_in(melody, index),
    pickup: grid.pickup,
    is_anchor: index == 0 or is_homecoming(melody, key, grid, index),
  })
}

// Whether the tune's last note is the tonic, and either starts in this half bar or is held into the
// bar that it begins.
fn is_homecoming(melody: Melody, key: Key, grid: Grid, half_bar: Size) -> Bool {
  last = melody.notes.last() else return false
  is_held_into = half_bar % 2 == 0 and last.covers(grid.unwrapped(half_bar).start)
  key.degree(last.pitch) == 0 and (grid.half_bar_at(last.start) == half_bar or is_held_into)
}

// The ear judges a chord mostly by the note that it arrives with, and least by those off the beat.
// There's a weight for each step of the bar.
table step_weights(meter: Meter) -> [u8] {
  :four_four  => [4, 1, 2, 1, 4, 1, 2, 1]
  :three_four => [4, 1, 2, 1, 2, 1]
  :six_eight  => [4, 1, 2, 4, 1, 2]
}

spec fn stated_weight(note: Note, meter: Meter, pickup: Int) -> Int {
  range_list(note.start, note.start + note.length)
    .sum(eighth => stated.times_counted(meter, pickup, eighth))
}

fn weight(note: Note, meter: Meter, pickup: Size) -> Int {
  claim result == stated_weight(note, meter, pickup)

  var total = 0
  for step in note.start..note.end() {
    total += step_weights(meter)[(step - pickup).floor_mod(meter.steps)]
  }

  total
}

// A line of a chord's bill.
pub data Item { charge: Charge, points: Int }

pub fn points(items: [Item]) -> Int { items.sum(item => item.points) }

// One version's preferences, in one key and meter.
pub data Taste { key: Key, meter: Meter, style: Style }

// What the help says that a chord pays for these notes, in a half bar, and for a move.
pub spec fn Taste.stated_holding(self, notes: [Note], pickup: Int, chord: Chord) -> Int {
  notes.sum(
    note => stated_weight(note, @meter, pickup) * stated.note_price(@key, @style, chord, note.pitch)
  )
}

pub spec fn Taste.stated_placing(self, half_bar: HalfBar, chord: Chord) -> Int {
  @stated_holding(half_bar.notes, half_bar.pickup, chord)
    + stated.chord_cost(@key, @style, chord, half_bar.is_anchor)
}

pub spec fn Taste.stated_moving(self, from: Chord, to: Chord, crosses_bar: Bool) -> Int {
  stated.moving_cost(@key, @meter, @style, from, to, crosses_bar)
}

fn Taste.item(self, charge: Charge, times: Int = 1) -> Item {
  // Otherwise a waltz would change chords on every third beat.
  if charge is :held and @meter is :three_four { return Item { charge, points: 0 } }
  Item { charge, points: times * charge.price(@style) }
}

// What a chord is charged in a half bar, whatever its neighbors are.
pub fn Taste.placing(self, half_bar: HalfBar, chord: Chord) -> List<Item> {
  claim result.sum(item => item.points) == @stated_placing(half_bar, chord)

  // It pays the stated price for the kind of chord that its notes make, once, and for no other.
  claim every kind: Charge {
    if kind is :bright | :dark | :dominant | :soft | :aching | :tense {
      result.filter(item => item.charge == kind)
        == if stated.kind_row(chord) == kind {
          [Item { charge: kind, points: kind.price(@style) }]
        } else {
          []
        }
    }
  }

  var items = List<Item>()
  for at, note in half_bar.notes {
    invariant every item in items { item.charge.topic == :melody }
    invariant items.sum(item => item.points)
      == @stated_holding(half_bar.notes[..at], half_bar.pickup, chord)

    charge = note_charge(@key, chord, note.pitch) else continue
    items.push(@item(charge, times: weight(note, @meter, half_bar.pickup)))
  }

  prove stated.kind_row(chord) == color_charge(chord.quality)
  items.push(@item(role_charge(@key, chord)))
  items.push(@item(color_charge(chord.quality)))
  if half_bar.is_anchor and not is_home(@key, chord) { items.push(@item(:away)) }
  items
}

fn is_home(key: Key, chord: Chord) -> Bool {
  claim result == stated.is_home(key, chord)

  chord.root == key.tonic and key.has_chord(chord) and chord.quality != :suspended
}

pub fn Taste.moving(self, from: Chord, to: Chord, crosses_bar: Bool) -> List<Item> {
  claim result.sum(item => item.points) == @stated_moving(from, to, crosses_bar)

  motion_charges(@key, from, to, crosses_bar).map(charge => @item(charge))
}

pub type Cost = u16

pub fn Taste.placing_cost(self, half_bar: HalfBar, chord: Chord) -> Cost {
  claim result == @stated_placing(half_bar, chord)

  Cost(points(@placing(half_bar, chord)))
}

pub fn Taste.moving_cost(self, from: Chord, to: Chord, crosses_bar: Bool) -> Cost {
  claim result == @stated_moving(from, to, crosses_bar)

  Cost(points(@moving(from, to, crosses_bar)))
}
