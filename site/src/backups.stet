// A browser has no lock on its storage, so of two tabs that save the shelf at once, one overwrites
// the other. Each change to a tune is therefore saved a second time, under a key of the tune's own.
// The shelf lists the backups that it has taken in, so any tab can see later which ones it lacks.
import json { Json }
import ./saved_shelf { SavedShelf, pack }
import ./shelf { Shelf, Tune, TuneId }

// `revision` counts the tune's changes. The code is empty if the tune is no longer kept.
pub data Backup { id: TuneId, revision: Int, code: Text = "", name: Text = "" }
pub Backup is Json { is_saved = true }

// A shelf that an earlier version saved is taken as it stands.
pub fn Backup.is_missing_from(self, saved: SavedShelf) -> Bool {
  saved.revisions is some(revisions) and @revision > (revisions.get(@id) else 0)
}

// Changes the shelf, and returns the backups to save after it.
pub fn revise(edit saved: SavedShelf, make_change: pure fn(edit Shelf)) -> List<Backup> {
  before = saved.unpack()
  var after = copy before, revisions = saved.revisions else Map(), made = List<Backup>()
  make_change(edit after)
  for tune in changes(before, after) {
    revision = (revisions.get(tune.id) else 0) + 1
    revisions[tune.id] = revision
    made.push(Backup { id: tune.id, revision, code: tune.code, name: tune.name })
  }

  saved = pack(after, revisions)
  made
}

// Takes in each of these backups that the shelf lacks.
pub fn recover(edit saved: SavedShelf, backups: [Backup]) {
  var revisions = copy saved.revisions else return
  var shelf = saved.unpack()
  for backup in backups.filter(it => it.is_missing_from(saved)) {
    revisions[backup.id] = backup.revision
    if backup.code.is_empty() {
      shelf.delete(backup.id)
    } else {
      shelf.put_back(Tune { id: backup.id, code: backup.code, name: backup.name })
    }
  }

  saved = pack(shelf, revisions)
}

fn kept(shelf: Shelf) -> List<Tune> {
  if shelf.keeps_current() { [shelf.current] + shelf.earlier } else { shelf.earlier }
}

// The open tune if it has changed, and each tune that has gone, without its code or name. One
// that's brought back from being set aside needs no backup, since that's done again if it's
// overwritten.
fn changes(before: Shelf, after: Shelf) -> List<Tune> {
  // Any new state of the open tune is backed up, if the tune is one to keep.
  claim if after.keeps_current() and not before.tunes().has(after.current) {
    result.has(after.current)
  }

  // So is the loss of any line that can be read.
  claim every tune in before.earlier {
    tune.is_unreadable()
      or (any other in kept(after) { other.id == tune.id })
      or result.has(Tune { id: tune.id })
  }

  // No backup says that a tune has gone while it's still kept.
  claim every tune in result {
    tune == after.current or every other in kept(after) { other.id != tune.id }
  }

  (had, has) = (kept(before), kept(after))
  ids = Set.of(has.map(tune => tune.id))
  gone = had.filter(tune => not ids.has(tune.id) and not tune.is_unreadable())
  var changed = gone.map(tune => Tune { id: tune.id })
  if has.has(after.current) and not had.has(after.current) { changed.push(after.current) }
  changed
}
