// All that a person has entered. Its chords aren't kept here, since they're worked out from this.
import ./harmony/agreement { totals_agree }
import ./harmony/cost { HalfBar, half_bars }
import ./harmony/harmonizer { Harmonizer, Version, keeps_pins, loop_cost }
import ./harmony/preferences { Style }
import ./harmony/stated
import ./music/chord { Chord }
import ./music/key { Key, estimate_key }
import ./music/melody { Length, Melody, highest_pitch, lowest_pitch, max_bars }
import ./music/meter { Bars, Grid, Meter }
import ./music/samples { Sample, sample_with }
import ./sound/arrangement { Pattern }

pub const max_half_bars = 2 * max_bars
pub const slowest_tempo = 50
pub const fastest_tempo = 180

pub type HalfBarIndex = Int where 0 <= it < max_half_bars

// In quarter notes a minute.
pub type Tempo = Int where slowest_tempo <= it <= fastest_tempo

// Notes and pins past the last bar are kept, so shortening the loop loses nothing.
pub data Song {
  melody: Melody = Melody(),
  bars: Bars = 4,
  meter: Meter = :four_four,
  pickup: Size = 0,
  pins: [Chord?; max_half_bars] = [none; max_half_bars],
  chosen_key: Key? = none,
  tempo: Tempo = 100,
  pattern: Pattern = :flowing,
} where pickup < meter.steps

pub fn Song.of_sample(sample: Sample) -> Song {
  melody = sample.melody()
  steps = melody.notes.last()?.end() else panic("a sample has no notes")
  bars = steps.ceil_div(sample.meter.steps)
  Song { melody, bars, meter: sample.meter, pickup: sample.pickup, tempo: sample.tempo }
}

pub fn Song.title(self) -> Text { sample_with(@melody)?.title else "Your tune" }

pub fn Song.grid(self) -> Grid { Grid { bars: @bars, meter: @meter, pickup: @pickup } }

pub fn Song.steps(self) -> Length { @grid().steps() }

pub fn Song.half_bar_count(self) -> Size { @grid().half_bar_count() }

// The part of the melody that's inside the loop.
pub fn Song.heard(self) -> Melody {
  spec end = stated.loop_length(@grid())
  claim every note in @melody.notes { note.end() > end or result.notes.has(note) }
  claim every step: Int {
    result.pitch_at(step) == if step < end { @melody.pitch_at(step) } else { none }
  }

  @melody.within(0, @steps())
}

pub fn Song.key(self) -> Key { @chosen_key else estimate_key(@heard()) }

pub fn Song.half_bars(self) -> List<HalfBar> { half_bars(@heard(), @key(), @grid()) }

// Adds bars if the melody that the loop played needs them. Returns false if it needs too many.
pub fn Song.set_meter(edit self, meter: Meter) -> Bool {
  spec played = (old self).heard().notes
  spec longest = stated.loop_length(Grid { bars: max_bars, meter })
  claim result == every note in played { note.end() <= longest }
  claim if not result { identical(self, old self) }

  // No note or pin is altered, and none that was in the loop is hidden.
  claim identical(self, Song { ..old self, bars: @bars, meter: @meter, pickup: @pickup })
  claim @bars >= old @bars
  claim every note in played { note.end() <= stated.loop_length(@grid()) }

  // A bar is added only if the melody reaches it.
  claim @bars == old @bars or any note in played {
    note.end() > stated.loop_length(Grid { bars: 1, meter }) * (@bars - 1)
  }

  claim if result {
    @meter == meter
      and @pickup
        == if old @pickup < stated.loop_length(Grid { bars: 1, meter }) { old @pickup } else { 0 }
  }

  end = @heard().notes.last()?.end() else 0
  bars = Bars.of(max(@bars, end.ceil_div(meter.steps))) else return false
  self = Song { ..self, bars, meter, pickup: if @pickup < meter.steps { @pickup } else { 0 } }
  true
}

pub fn Song.set_pickup(edit self, pickup: Size) {
  require pickup < @meter.steps

  // The notes, the pins and the loop's length stay.
  claim identical(self, Song { ..old self, pickup })
  claim @heard().notes == (old self).heard().notes and @steps() == (old self).steps()

  @pickup = pickup
}

// Moves the notes, the pins and a chosen key, with those in removed bars. Returns false if a note
// would leave the roll.
pub fn Song.transpose(edit self, semitones: Int) -> Bool {
  claim result
    == every note in old @melody.notes { lowest_pitch <= note.pitch + semitones <= highest_pitch }

  claim if not result { identical(self, old self) }

  // The tempo, the meter, the pickup, the bars and the accompaniment stay, and so does the rhythm.
  claim identical(self, Song { ..old self, melody: @melody, pins: @pins, chosen_key: @chosen_key })
  claim if result { @melody.is_transposed_from(old @melody, semitones) }

  // Each pin keeps its place and its kind, and none appears.
  claim every i in 0..max_half_bars { @pins[i]?.quality == (old @pins[i])?.quality }
  claim every i in 0..max_half_bars {
    if result and @pins[i] is some(pin) and old @pins[i] is some(was) {
      pin.root == (was.root + semitones).floor_mod(12)
    }
  }

  // A chosen key keeps its mode, and an estimated one stays estimated.
  claim @chosen_key?.mode == (old @chosen_key)?.mode
  claim if result and @chosen_key is some(key) and old @chosen_key is some(was) {
    key.tonic == (was.tonic + semitones).floor_mod(12)
  }

  @melody = @melody.transposed(semitones) else return false
  for edit pin in @pins { pin = pin.map(chord => chord.transposed(semitones)) }
  @chosen_key = @chosen_key.map(key => key.transposed(semitones))
  true
}

// Whether transposing it up or down once would change it into the other song.
pub fn Song.is_a_semitone_from(self, other: Song) -> Bool {
  self != other and [-1, 1].any(semitones => {
    var moved = copy self
    moved.transpose(semitones) and moved == other
  })
}

pub fn Song.pin_count(self) -> Size { @pins[..@half_bar_count()].count(pin => pin is not none) }

// Pins the chord, or unpins it if it's the one that's pinned there already.
pub fn Song.toggle_pin(edit self, index: HalfBarIndex, chord: Chord) {
  claim if old @pins[index] == chord { @pins[index] is none } else { @pins[index] == chord }

  // The melody and the other pins are left alone.
  claim identical(self, Song { ..old self, pins: @pins })
  claim every other in 0..max_half_bars { other == index or @pins[other] == old @pins[other] }

  @pins[index] = if @pins[index] == chord { none } else { chord }
}

pub fn Song.clear_pins(edit self) {
  // The melody is left alone, and so are the pins of bars that have been removed.
  claim identical(self, Song { ..old self, pins: @pins })
  claim every i in 0..max_half_bars {
    @pins[i] == if i < 2 * @bars { none } else { old @pins[i] }
  }

  for index in 0..@half_bar_count() { @pins[index] = none }
}

pub fn Song.version(self, harmonizer: Harmonizer) -> Version {
  require harmonizer.taste.key == @key() and harmonizer.taste.meter == @meter

  // There's a chord for each half bar, and each pinned chord is in its place.
  claim result.chords.size == 2 * @bars
  claim every i, chord in result.chords { @pins[i] is none or @pins[i] == chord }

  // Its cost is the one that the help states, and no other chords that keep the pins cost less.
  claim result.cost == @stated_cost(harmonizer.taste.style, result.chords)
  claim every other: List<Chord> {
    if keeps_pins(@pins[..2 * @bars], other) {
      result.cost <= @stated_cost(harmonizer.taste.style, other)
    }
  }

  tune = @half_bars()
  prove every chords: List<Chord> {
    if chords.size == tune.size {
      loop_cost(harmonizer.taste, tune, chords, 0) == @stated_cost(harmonizer.taste.style, chords)
    }
  } by {
    totals_agree(harmonizer.taste, @heard(), @grid(), tune, chords, 0)
  }

  harmonizer.harmonize(tune, @pins[..@half_bar_count()])
}

pub spec fn Song.stated_cost(self, style: Style, chords: [Chord]) -> Int {
  stated.total_cost(@key(), style, @heard(), @grid(), chords)
}
