// A browser has no lock on its storage, so of two tabs that save the shelf at once, one overwrites
// the other. Each change to a tune is therefore saved a second time, under a key of the tune's own.
// The shelf lists the backups that it has taken in, so any tab can see later which ones it lacks.
import json { Json }
import ./saved_shelf { SavedShelf, pack }
import ./shelf { Shelf, Tune, TuneId }

// What has become of a tune.
type Change = saved(Tune) | gone(TuneId)

fn Change.id(self) -> TuneId {
  match self {
    :saved(tune) => tune.id
    :gone(id) => id
  }
}

// A Change as it's written in the storage, where a tune that has gone is one with no code.
// `revision` counts the tune's changes.
pub data Backup { id: TuneId, revision: Int, code: Text = "", name: Text = "" }
pub Backup is Json { is_saved = true }

fn Backup.of(change: Change, revision: Int) -> Backup {
  // A backup reads back as the change that it was made of, so long as a saved tune has a song.
  claim result.change() == change or (change is :saved(tune) and tune.code == "")

  match change {
    :saved(tune) => Backup { id: tune.id, revision, code: tune.code, name: tune.name }
    :gone(id) => Backup { id, revision }
  }
}

fn Backup.change(self) -> Change {
  if @code.is_empty() { :gone(@id) } else { :saved(Tune { id: @id, code: @code, name: @name }) }
}

// A shelf that a version from before backups saved is taken as it stands.
pub fn Backup.is_missing_from(self, saved: SavedShelf) -> Bool {
  saved.revisions is some(revisions) and @revision > (revisions.get(@id) else 0)
}

// Changes the shelf, and returns the backups to save after it.
pub fn revise(edit saved: SavedShelf, make_change: pure fn(edit Shelf)) -> List<Backup> {
  before = saved.unpack()
  var after = copy before, revisions = saved.revisions else Map(), made = List<Backup>()
  make_change(edit after)
  for change in changes(before, after) {
    revision = (revisions.get(change.id()) else 0) + 1
    revisions[change.id()] = revision
    made.push(Backup.of(change, revision))
  }

  saved = pack(after, revisions)
  made
}

// Takes in each of these backups that the shelf lacks.
pub fn recover(edit saved: SavedShelf, backups: [Backup]) {
  var revisions = copy saved.revisions else return
  var shelf = saved.unpack()
  for backup in backups.filter(it => it.is_missing_from(saved)) {
    revisions[backup.id] = backup.revision
    match backup.change() {
      :saved(tune) => shelf.put_back(tune)
      :gone(id) => shelf.delete(id)
    }
  }

  saved = pack(shelf, revisions)
}

fn kept(shelf: Shelf) -> List<Tune> {
  if shelf.keeps_current() { [shelf.current] + shelf.earlier } else { shelf.earlier }
}

// Each tune that has gone, and the open tune if it has changed. One that's brought back from being
// set aside needs no backup, since that's done again if it's overwritten.
fn changes(before: Shelf, after: Shelf) -> List<Change> {
  // Any new state of the open tune is backed up, if the tune is one to keep.
  claim if after.keeps_current() and not before.tunes().has(after.current) {
    result.has(:saved(after.current))
  }

  // So is the loss of any line that can be read.
  claim every tune in before.earlier {
    tune.is_unreadable()
      or (any other in kept(after) { other.id == tune.id })
      or result.has(:gone(tune.id))
  }

  // No backup says that a tune has gone while it's still kept.
  claim every change in result {
    match change {
      :saved(tune) => tune == after.current
      :gone(id) => every other in kept(after) { other.id != id }
    }
  }

  (had, has) = (kept(before), kept(after))
  ids = Set.of(has.map(tune => tune.id))
  gone = had.filter(tune => not ids.has(tune.id) and not tune.is_unreadable())
  var changed = gone.map(tune => Change.gone(tune.id))
  if has.has(after.current) and not had.has(after.current) { changed.push(:saved(after.current)) }
  changed
}
