// The shelf as it's written in the browser's storage, under "songs".
//
// Each of these layouts can still be met, in old data or from a tab that was never reloaded. Such a
// tab drops the fields that it doesn't know. Comments elsewhere call the versions by these names.
//
// - Before ids, there were only `current` and `earlier`. A song's line stayed in `earlier` while
//   that song was open.
// - Before meters, there were also `tags` and `has_line`. That version can't read a song with a
//   meter, a pickup or more than 16 bars (see song_code.stet), so it sets that tune aside.
// - Before backups, the fields were the same, and the songs were as they are today.
// - Today there's also `revisions`, and each tune that has changed has a Backup under "tune/" and
//   its id (see backups.stet).
//
// A song that none of them can read, as from a later version, is set aside as it was found.
import json { Json }
import ./shelf { Shelf, Tune, TuneId }

// Every song's code is in `current` or `earlier`, where no version drops it. `tags` has the rest of
// each tune, in the same order.
//
// `revisions` says which backup of each tune this shelf has taken in. It's none if any version from
// before backups saved the shelf.
pub data SavedShelf {
  current: Text = "",
  earlier: List<Text> = [],
  tags: List<Tag> = [],
  has_line: Bool = false,
  revisions: Map<TuneId, Int>? = none,
}

pub SavedShelf is Json

pub data Tag { id: TuneId, name: Text = "", is_set_aside: Bool = false }
pub Tag is Json

// Text that isn't a shelf at all is taken for one tune that can't be read, so it's kept as one.
pub fn read_shelf(text: Str) -> SavedShelf? {
  json.try_decode<SavedShelf>(text) else SavedShelf { current: text }
}

pub fn pack(shelf: Shelf, revisions: Map<TuneId, Int>) -> SavedShelf {
  var saved = SavedShelf { current: shelf.current.code, has_line: shelf.has_line, revisions }
  for place, tune in shelf.tunes() {
    if place > 0 { saved.earlier.push(tune.code) }
    saved.tags.push(Tag { id: tune.id, name: tune.name, is_set_aside: place > shelf.earlier.size })
  }

  saved
}

pub fn SavedShelf.unpack(self) -> Shelf {
  var shelf = Shelf { current: @tag(0).tune(@current), has_line: @has_line }
  for index, code in @earlier {
    tag = @tag(index + 1)
    edit tunes = if tag.is_set_aside { shelf.set_aside } else { shelf.earlier }
    tunes.push(tag.tune(code))
  }

  // Before ids, an open song that had a line was saved twice.
  if @tags.is_empty() and @earlier.find(@current) is some(index) {
    shelf.current = shelf.earlier.remove(index)
    shelf.has_line = true
  }

  shelf
}

pub fn SavedShelf.set_aside_count(self) -> Int { @tags.count(tag => tag.is_set_aside) }

fn SavedShelf.tag(self, place: Int) -> Tag { @tags.get(place) else Tag { id: "{place}" } }

fn Tag.tune(self, code: Str) -> Tune { Tune { id: @id, code, name: @name } }
