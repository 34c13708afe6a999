// The shelf as it's written in the browser's storage.
import json { Json }
import ./shelf { Shelf, Tune, TuneId }

// The page's first version saved just `current` and `earlier`, and a tab that still runs it drops
// any other field. So every song's code stays in those two. `tags` has the rest of each tune, in
// the same order.
pub data SavedShelf {
  current: Text = "",
  earlier: List<Text> = [],
  tags: List<Tag> = [],
  has_line: Bool = false,
}

pub SavedShelf is Json

pub data Tag { id: TuneId, name: Text = "" }
pub Tag is Json

pub fn pack(shelf: Shelf) -> SavedShelf {
  SavedShelf {
    current: shelf.current.code,
    earlier: shelf.earlier.map(tune => tune.code),
    tags: ([shelf.current] + shelf.earlier).map(tune => Tag { id: tune.id, name: tune.name }),
    has_line: shelf.has_line,
  }
}

pub fn SavedShelf.unpack(self) -> Shelf {
  var shelf = Shelf { current: @tune(0, @current), has_line: @has_line }
  for index, code in @earlier { shelf.earlier.push(@tune(index + 1, code)) }

  // The first version left a song's line in place while that song was open.
  if @tags.is_empty() and @earlier.find(@current) is some(index) {
    shelf.current = shelf.earlier.remove(index)
    shelf.has_line = true
  }

  shelf
}

fn SavedShelf.tune(self, place: Int, code: Str) -> Tune {
  tag = @tags.get(place) else Tag { id: "{place}" }
  Tune { id: tag.id, code, name: tag.name }
}
