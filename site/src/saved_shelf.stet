// The shelf as it's written in the browser's storage.
import json { Json }
import ./shelf { Shelf, Tune, TuneId }

// The page's first version saved just `current` and `earlier`, and a tab that still runs it drops
// any other field. So every song's code stays in those two. `tags` has the rest of each tune, in
// the same order.
//
// `revisions` says which backup of each tune this shelf has taken in (see backups.stet). It's none
// if an earlier version saved the shelf.
pub data SavedShelf {
  current: Text = "",
  earlier: List<Text> = [],
  tags: List<Tag> = [],
  has_line: Bool = false,
  revisions: Map<TuneId, Int>? = none,
}

pub SavedShelf is Json

pub data Tag { id: TuneId, name: Text = "", is_set_aside: Bool = false }
pub Tag is Json

// Text that isn't a shelf at all is taken for one tune that can't be read, so it's kept as one.
pub fn read_shelf(text: Str) -> SavedShelf? {
  json.try_decode<SavedShelf>(text) else SavedShelf { current: text }
}

pub fn pack(shelf: Shelf, revisions: Map<TuneId, Int>) -> SavedShelf {
  var saved = SavedShelf { current: shelf.current.code, has_line: shelf.has_line, revisions }
  for place, tune in shelf.tunes() {
    if place > 0 { saved.earlier.push(tune.code) }
    saved.tags.push(Tag { id: tune.id, name: tune.name, is_set_aside: place > shelf.earlier.size })
  }

  saved
}

pub fn SavedShelf.unpack(self) -> Shelf {
  var shelf = Shelf { current: @tag(0).tune(@current), has_line: @has_line }
  for index, code in @earlier {
    tag = @tag(index + 1)
    edit tunes = if tag.is_set_aside { shelf.set_aside } else { shelf.earlier }
    tunes.push(tag.tune(code))
  }

  // The first version left a song's line in place while that song was open.
  if @tags.is_empty() and @earlier.find(@current) is some(index) {
    shelf.current = shelf.earlier.remove(index)
    shelf.has_line = true
  }

  shelf
}

pub fn SavedShelf.set_aside_count(self) -> Int { @tags.count(tag => tag.is_set_aside) }

fn SavedShelf.tag(self, place: Int) -> Tag { @tags.get(place) else Tag { id: "{place}" } }

fn Tag.tune(self, code: Str) -> Tune { Tune { id: @id, code, name: @name } }
