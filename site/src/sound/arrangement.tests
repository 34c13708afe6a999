import ../helpers { chord_named, tune }
import ../music/chord { all_chords }
import ../music/meter { Meter }

fn played(sounds: [Sound]) -> List<(Int, Int, Int)> {
  sounds.map(sound => (sound.start, sound.length, sound.pitch))
}

test "held chords have the root in the bass, and move by small steps" {
  sounds = arrange(tune("r-1 E5-6"), [chord_named("C"), chord_named("G7")], Grid { bars: 1 }, :held)
  expect played(sounds.filter(sound => sound.voice == :lead)) == [(1, 6, 76)]
  expect played(sounds.filter(sound => sound.voice == :bass)) == [(0, 4, 48), (4, 4, 43)]
  expect sounds.filter(sound => sound.voice == :keys).map(sound => sound.pitch)
    == [55, 60, 64, 53, 59, 62]
}

// The names of all that sounds at any time in a half bar.
fn heard_in(sounds: [Sound], grid: Grid, half_bar: Int) -> Set<Int> {
  var names = Set<Int>()
  for sound in sounds {
    for step in sound.start..sound.start + sound.length {
      expect 0 <= step < grid.steps()
      if grid.half_bar_at(step) == half_bar { _ = names.add(pitch_class(sound.pitch)) }
    }
  }

  names
}

test "each pattern sounds every note of every chord, in any meter and with any pickup" {
  (pattern, meter) = (each(Pattern.flowing, Pattern.held, Pattern.bouncing), each(Meter.all))
  grid = Grid { bars: 2, meter, pickup: each(0..meter.steps) }
  for chord in all_chords {
    chords = [chord_named("F♯m"), chord, chord, chord]
    sounds = arrange(Melody(), chords, grid, pattern)
    for i, it in chords {
      expect heard_in(sounds, grid, i) == Set.of(it.tones().map(tone => Int(tone)))
    }
  }
}

// The start and length of each time that a voice strikes, under these chords.
fn rhythm(voice: Voice, chart: Str, grid: Grid, pattern: Pattern) -> List<(Int, Int)> {
  sounds = arrange(Melody(), chart.words().list().map(chord_named), grid, pattern)
  strikes = sounds.filter(sound => sound.voice == voice).map(sound => (sound.start, sound.length))
  Set.of(strikes).keys().sorted()
}

expect rhythm(:keys, "C C", Grid { bars: 1 }, :silent).is_empty()
expect rhythm(:bass, "C C", Grid { bars: 1 }, :silent).is_empty()

test "a waltz has a new bass on the third beat only if the chord changes" {
  (chart, grid) = ("C C G7 G7 C C7", Grid { bars: 3, meter: :three_four })
  expect rhythm(:bass, chart, grid, :bouncing) == [(0, 2), (6, 2), (12, 2), (16, 2)]
  expect rhythm(:keys, chart, grid, :bouncing)
    == [(2, 1), (4, 1), (8, 1), (10, 1), (14, 1), (16, 1)]
}

test "a jig bounces twice in a bar, and flows in threes" {
  grid = Grid { bars: 1, meter: :six_eight }
  expect rhythm(:bass, "C C", grid, :bouncing) == [(0, 2), (3, 2)]
  expect rhythm(:keys, "C C", grid, :bouncing) == [(2, 1), (5, 1)]
  expect rhythm(:bass, "C C", grid, :flowing) == [(0, 3), (3, 3)]
  expect rhythm(:keys, "C C", grid, :flowing) == [(0, 2), (1, 2), (2, 1), (3, 2), (4, 2), (5, 1)]
}

test "a note that the loop's end cuts is struck again at its start, for the rest of its length" {
  expect rhythm(:bass, "C G", Grid { bars: 1, pickup: 1 }, :held) == [(0, 1), (1, 4), (5, 3)]
  expect rhythm(:bass, "C G", Grid { bars: 1, pickup: 4 }, :held) == [(0, 4), (4, 4)]
  expect rhythm(:bass, "C G", Grid { bars: 1, pickup: 7 }, :held) == [(0, 3), (3, 4), (7, 1)]
  expect rhythm(:keys, "C G", Grid { bars: 1, pickup: 2 }, :bouncing) == [(0, 1), (4, 1)]
}

test "a chord that spans the loop's end is tried without a break" {
  grid = Grid { bars: 1, pickup: 7 }
  sounds = audition(tune("G4-2 A4-2 B4-2 D5-1 C5-1"), chord_named("C"), grid, 0)
  expect played(sounds.filter(sound => sound.voice == :lead))
    == [(0, 1, 72), (1, 2, 67), (3, 1, 69)]
  expect played(sounds.filter(sound => sound.voice == :bass)) == [(0, 4, 48)]
}
