// What the browser keeps: the song that's open, and the person's earlier ones.
import json { Json }
import ./music/samples { Sample }
import ./music/spelling { chord_name, name_in_key }
import ./song { Song }
import ./song_code { decode, encode }

// Each song is kept as its code, and the newest is first.
pub data Shelf { current: Text = "", earlier: List<Text> = [] }
pub Shelf is Json

// Keeps a song that's being closed, unless there's nothing of the person's own in it.
pub fn Shelf.put_away(edit self, song: Song) {
  // A song with any note or pin is kept, even in a removed bar, unless it's a sample as it came.
  spec has_work = song.melody.notes.size > 0 or any pin in song.pins { pin is not none }
  spec is_sample = any sample in Sample.all { Song.of_sample(sample) == song }
  claim if has_work and not is_sample { @earlier.first() == encode(song) } else { self == old self }

  // Keeping one song never costs another its place.
  claim every kept in old @earlier { @earlier.has(kept) }

  is_blank = song.melody.notes.is_empty() and song.pins.all(pin => pin is none)
  if is_blank or Sample.all.any(sample => Song.of_sample(sample) == song) { return }

  code = encode(song)
  @earlier.retain(other => other != code)
  @earlier.insert(0, code)
}

pub fn Shelf.earlier_songs(self) -> List<Song> { @earlier.filter_map(code => decode(code)) }

// A person's songs have no titles, so one is known by its first notes, or failing those its pins.
pub fn describe(song: Song) -> Text {
  key = song.key()
  var names = song.melody.notes.map(note => name_in_key(key, note.pitch).text())
  if names.is_empty() {
    names = song.pins.filter_map(pin => pin.map(it => chord_name(key, it)))
  }

  names.truncate(6)
  pins = if song.pin_count() > 0 { ", {song.pin_count().with_noun("pin", "pins")}" } else { "" }
  "{names.join(" ")} · {song.bars.with_noun("bar", "bars")}{pins}"
}
