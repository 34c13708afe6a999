// What one chord costs where it stands, and what any other would cost in its place.
import ../music/chord { Chord }
import ./cost { HalfBar, Item, Taste, points }

// A half bar, with the chords on either side of it.
pub data Setting { taste: Taste, half_bar: HalfBar, before: Chord, after: Chord, starts_bar: Bool }

// The chords are a loop, so the first and the last are neighbors.
pub fn Setting.at(taste: Taste, tune: [HalfBar], chords: [Chord], index: Size) -> Setting {
  Setting {
    taste,
    half_bar: tune[index],
    before: chords[(index + chords.size - 1) % chords.size],
    after: chords[(index + 1) % chords.size],
    starts_bar: index % 2 == 0,
  }
}

pub data Bill { melody: List<Item>, chord: List<Item>, arriving: List<Item>, leaving: List<Item> }

pub fn Setting.bill(self, chord: Chord) -> Bill {
  // The bill leaves nothing out, and has nothing twice.
  claim (result.melody + result.chord).sum(item => item.points)
    == @taste.stated_placing(@half_bar, chord)
  claim result.arriving.sum(item => item.points)
    == @taste.stated_moving(@before, chord, @starts_bar)
  claim result.leaving.sum(item => item.points)
    == @taste.stated_moving(chord, @after, not @starts_bar)

  placing = @taste.placing(@half_bar, chord)
  Bill {
    melody: placing.filter(item => item.charge.topic == :melody),
    chord: placing.filter(item => item.charge.topic != :melody),
    arriving: @taste.moving(@before, chord, @starts_bar),
    leaving: @taste.moving(chord, @after, not @starts_bar),
  }
}

pub fn Bill.total(self) -> Int {
  points(@melody) + points(@chord) + points(@arriving) + points(@leaving)
}
