// What the browser keeps: the tune that's open, and the person's other ones.
import unicode
import ./music/samples { Sample }
import ./song { Song }
import ./song_code { decode, encode }

// A tune keeps its id through every change, and no other tune is ever given it.
pub type TuneId = Text

pub const longest_name = 40

// Characters are counted as a reader sees them, so a flag or an accented letter is one.
pub type Name = Text where unicode.grapheme_count(it) <= longest_name

// `code` is the tune's latest state, and is empty only until that's first saved. `name` is empty if
// it has none.
pub data Tune { id: TuneId, code: Text = "", name: Text = "" }

pub fn Tune.song(self) -> Song? { decode(@code) }

// It may be damaged, or a later version of the page may have saved it.
pub fn Tune.is_unreadable(self) -> Bool { @code != "" and @song() is none }

// `has_line` says whether the current tune is in the menu yet. The latest of the others is first.
// `set_aside` has the tunes that were found to be unreadable, which stay as they were found.
pub data Shelf {
  current: Tune,
  has_line: Bool = false,
  earlier: List<Tune> = [],
  set_aside: List<Tune> = [],
}

pub fn Shelf.tunes(self) -> List<Tune> { [@current] + @earlier + @set_aside }

pub fn Shelf.lines(self) -> List<Tune> {
  if @has_line { [@current] + @earlier } else { @earlier }
}

// Whether the current tune would stay in the menu if another were opened.
pub fn Shelf.keeps_current(self) -> Bool {
  // A song with any note or pin is kept, even in a removed bar, unless it's a sample as it came.
  claim result
    == ((@has_line and not @current.is_unreadable())
      or (@current.song() is some(song)
        and (song.melody.notes.size > 0 or any pin in song.pins { pin is not none })
        and not any sample in Sample.all { Song.of_sample(sample) == song }))

  if @has_line { return not @current.is_unreadable() }
  song = @current.song() else return false
  is_blank = song.melody.notes.is_empty() and song.pins.all(pin => pin is none)
  not is_blank and not Sample.all.any(sample => Song.of_sample(sample) == song)
}

// These tunes may be about to be overwritten or dropped, so any that can't be read is set aside.
fn Shelf.rescue(edit self, take in_the_way: List<Tune>) {
  @set_aside += in_the_way.filter(tune => tune.is_unreadable())
}

// Makes this the current tune, with the song as its latest state.
pub fn Shelf.save(edit self, id: TuneId, song: Song) {
  claim @current.id == id and @current.code == encode(song)

  // It has its own name, and never that of the tune before.
  spec saved = ([old @current] + old @earlier).first_where(tune => tune.id == id)
  claim @current.name == (saved?.name else "")

  // The tune that's left goes first, if it's one to keep, and the rest stay in order.
  spec others = (old @earlier).filter(tune => tune.id != id)
  claim if id == old @current.id {
    @earlier == old @earlier
  } else if old @keeps_current() {
    @earlier == [old @current] + others
  } else {
    @earlier == others
  }

  // However a tune is changed, it never loses its line or gets a second one.
  claim @has_line
    == if id == old @current.id {
      old @has_line
    } else {
      any tune in old @earlier { tune.id == id }
    }

  // Saving one tune never changes another, or costs it its place.
  claim every tune in old @lines() { tune.id == id or tune.is_unreadable() or @earlier.has(tune) }

  // Text that can't be read is never overwritten or dropped.
  claim every tune in old @tunes() { not tune.is_unreadable() or @tunes().has(tune) }

  @rescue([@current] + @earlier.filter(tune => tune.id == id))
  if id != @current.id {
    line = @earlier.first_where(tune => tune.id == id)
    @earlier.retain(tune => tune.id != id)
    if @keeps_current() { @earlier.insert(0, @current) }
    @has_line = line is not none
    @current = line else Tune { id }
  }

  // Wherever an unreadable tune was, it's now on one of the two lists.
  prove every tune in old @earlier {
    not tune.is_unreadable() or @earlier.has(tune) or @set_aside.has(tune)
  }

  prove not (old @current).is_unreadable() or @set_aside.has(old @current)
  prove every tune in old @set_aside { @set_aside.has(tune) }
  @current.code = encode(song)
}

pub fn Shelf.has_unreadable(self) -> Bool {
  @current.is_unreadable() or @earlier.any(tune => tune.is_unreadable())
}

pub fn Shelf.set_aside_unreadable(edit self) {
  // None is left to be found again, and every tune is still there.
  claim not @has_unreadable()
  claim every tune in old @tunes() { @tunes().has(tune) }

  // Those that can be read keep their lines.
  claim @lines() == (old @lines()).filter(tune => not tune.is_unreadable())

  @rescue([@current] + @earlier)
  @earlier.retain(tune => not tune.is_unreadable())
  if @current.is_unreadable() {
    @current = Tune { id: @current.id }
    @has_line = false
  }
}

// Gives a line back to a tune that was set aside and can now be read, such as a waltz that the
// version before meters came across. It needs a new id, since the tune that took its place may have
// its old one.
pub fn Shelf.bring_back(edit self, tune: Tune, new_id: TuneId) {
  claim identical(self, Shelf { ..old self, earlier: @earlier, set_aside: @set_aside })
  claim if (old @set_aside).has(tune) and not tune.is_unreadable() {
    @earlier == old @earlier + [Tune { ..tune, id: new_id }]
      and @set_aside == (old @set_aside).filter(other => other != tune)
  } else {
    identical(self, old self)
  }

  if not @set_aside.has(tune) or tune.is_unreadable() { return }
  @set_aside.retain(other => other != tune)
  @earlier.push(Tune { ..tune, id: new_id })
}

// Names the current tune, which earns it a line. An empty name clears the one that it had.
pub fn Shelf.rename(edit self, name: Name) {
  claim @current == Tune { ..old @current, name }
  claim @has_line == (old @has_line or name != "")
  claim identical(self, Shelf { ..old self, current: @current, has_line: @has_line })

  @current.name = name
  if not name.is_empty() { @has_line = true }
}

// Deletes a tune, unless it's the current one.
pub fn Shelf.delete(edit self, id: TuneId) {
  claim @earlier == (old @earlier).filter(tune => tune.id != id)
  claim identical(self, Shelf { ..old self, earlier: @earlier })

  @earlier.retain(tune => tune.id != id)
}

// Puts back a state of a tune that was saved, and then overwritten by another tab.
pub fn Shelf.put_back(edit self, tune: Tune) {
  // The same tune stays open, and this one is there just once, in this state.
  claim @current.id == old @current.id
  claim if tune.id == @current.id {
    @current == tune and @earlier == old @earlier
  } else {
    @current == old @current
      and @earlier == [tune] + (old @earlier).filter(other => other.id != tune.id)
  }

  claim @has_line == (old @has_line or (tune.id == @current.id and tune.name != ""))

  // Text that can't be read is never overwritten or dropped.
  claim every other in old @tunes() { not other.is_unreadable() or @tunes().has(other) }

  if tune.id == @current.id {
    @rescue([@current])
    @current = tune
    if not tune.name.is_empty() { @has_line = true }
  } else {
    @rescue(@earlier.filter(other => other.id == tune.id))
    @earlier.retain(other => other.id != tune.id)
    @earlier.insert(0, tune)
  }
}
