import ./harmony/cost { Taste }
import ./harmony/preferences { Style }
import ./helpers { a_minor, c_major, chord_named, happy_birthday, tune }

fn version(song: Song, style: Style) -> Version {
  song.version(Harmonizer(Taste { key: song.key(), meter: song.meter, style }))
}

fn chords(song: Song, style: Style) -> List<Chord> { version(song, style).chords }

fn costs(song: Song) -> List<Int> { Style.all.map(style => version(song, style).cost) }

fn count_minor(chords: [Chord]) -> Int { chords.count(chord => chord.holds(chord.root + 3)) }

test "each version of each sample lives up to its name" {
  song = Song.of_sample(each(Sample.all))
  (plain, wistful, adventurous) =
    (chords(song, :plain), chords(song, :wistful), chords(song, :adventurous))
  expect plain[0] == song.key().home()
  expect plain.all(chord => song.key().degree(chord.root) is 0 | 5 | 7)
  expect count_minor(wistful) >= wistful.size / 2
  expect adventurous.count(chord => not song.key().has_chord(chord)) >= adventurous.size / 4
  expect plain != wistful and wistful != adventurous
}

test "the key comes from the notes inside the loop, unless one is chosen" {
  song = Song { melody: tune("E4-2 G4-2 C4-4 Cs4-16 Fs4-16"), bars: 1 }
  expect song.key() == c_major
  expect Song { ..song, bars: 5 }.key() != c_major
  expect Song { ..song, chosen_key: a_minor }.key() == a_minor
}

test "a pin outlasts a change of key, and a loop that's shortened and lengthened" {
  var song = Song.of_sample(:twinkle)
  song.toggle_pin(7, chord_named("E7"))
  song.chosen_key = a_minor
  song.bars = 1
  expect chords(song, :plain).size == 2
  song.bars = max_bars
  expect chords(song, :plain)[7] == chord_named("E7")
}

test "the costs follow the meter and the pickup" {
  song = Song { melody: tune(happy_birthday), bars: 6 }
  expect costs(song) == [94, 70, 140]
  expect costs(Song { ..song, bars: 8, meter: :three_four }) == [133, 88, 159]
  expect costs(Song { ..song, bars: 8, meter: :three_four, pickup: 2 }) == [86, 74, 131]
}

test "a chord that spans the loop's end pays once, for the notes at both ends" {
  song = Song { melody: tune("G4-2 A4-2 B4-2 D5-1 C5-1"), bars: 1, chosen_key: c_major, pickup: 7 }
  expect costs(song) == [26, 20, 32]
}

// The bars and the pickup that a song has in a new meter, or none if it's refused.
fn refitted(take song: Song, meter: Meter) -> (Int, Int)? {
  if song.set_meter(meter) { (Int(song.bars), Int(song.pickup)) } else { none }
}

test "a new meter adds bars only for the melody that the loop played" {
  expect refitted(Song {}, :three_four) == (4, 0)
  expect refitted(Song { melody: tune("C4-24") }, :three_four) == (4, 0)
  expect refitted(Song { melody: tune("C4-25"), pickup: 5 }, :six_eight) == (5, 5)
  expect refitted(Song { melody: tune("C4-25"), pickup: 6 }, :six_eight) == (5, 0)
  expect refitted(Song { melody: tune("C4-2 r-40 D4-2") }, :three_four) == (4, 0)
  expect refitted(Song { melody: tune("C4-256") }, :three_four) == (6, 0)
  expect refitted(Song { melody: tune("C4-256"), bars: 24 }, :three_four) == (32, 0)
  expect refitted(Song { melody: tune("C4-256"), bars: 25 }, :three_four) is none
}

test "a longer loop brings back hidden notes" {
  var song = Song { melody: tune("C4-6 D4-1 E4-3"), bars: 1, meter: :three_four }
  expect song.set_meter(:four_four) and song.heard() == tune("C4-6 D4-1 E4-1")
}

test "Amazing Grace ends at home in each version" {
  song = Song.of_sample(:amazing_grace)
  expect (song.bars, song.meter, song.pickup) == (16, :three_four, 2)
  expect costs(song) == [58, 89, 195]
  ending = chords(song, each(Style.all))[28..]
  expect [ending[0], ending[2]].all(it => it == chord_named("G") or it == chord_named("Gmaj7"))
}

fn transposed(take song: Song, semitones: Int) -> Song? {
  if song.transpose(semitones) { song } else { none }
}

test "transposing moves the notes and pins of removed bars too, and a chosen key" {
  var song = Song { melody: tune("r-1 B4-9 r-2 C4-4"), bars: 1, chosen_key: a_minor }
  song.toggle_pin(1, chord_named("G7"))
  song.toggle_pin(63, chord_named("Bdim"))
  expect song.transpose(1)
  expect song.melody == tune("r-1 C5-9 r-2 Cs4-4")
  expect song.pins[1] == chord_named("A♭7") and song.pins[63] == chord_named("Cdim")
  expect song.chosen_key == Key { tonic: 10, mode: :minor }
}

test "a tune is transposed as far as the roll's edge, even by a note in a removed bar" {
  song = Song { melody: tune("Gs3-8 Gs5-8"), bars: each(1, 2) }
  expect transposed(song, 1)?.melody == tune("A3-8 A5-8") and transposed(song, 2) is none
  expect transposed(song, -1)?.melody == tune("G3-8 G5-8") and transposed(song, -2) is none
}

test "transposing back restores a song" (song: Song, is_up: Bool) {
  semitones = if is_up { 1 } else { -1 }
  if transposed(song, semitones) is some(moved) { expect transposed(moved, -semitones) == song }
}

test "a sample keeps its title, and its estimated key moves with it, as far as it can go" {
  (sample, semitones) = (each(Sample.all), each(-14..=14))
  song = Song.of_sample(sample)
  if transposed(song, semitones) is some(moved) {
    expect moved.title() == sample.title
    expect moved.key().tonic == (song.key().tonic + semitones).floor_mod(12)
    expect moved.key().mode == song.key().mode and moved.chosen_key is none
  }
}

test "a pinned tune costs the same in every key" {
  set_time_limit(120s)
  var song = Song { melody: tune("B4-4 A4-4 Gs4-2 r-2 Fs4-4"), bars: 2 }
  song.chosen_key = Key { tonic: 11, mode: each(:major, :minor) }
  song.toggle_pin(1, chord_named("B7"))
  before = costs(song)
  for _ in 0..11 { expect song.transpose(-1) and costs(song) == before }
}
