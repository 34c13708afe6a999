// Keeps the shelf and its backups in the browser's storage, and the same in every tab.
import page
import storage
import widgets/toasts
import ./backup_store
import ./backups
import ./saved_shelf { SavedShelf, read_shelf }
import ./shelf { Shelf }

const shelf_key = "songs"

// `on.outside_change` runs when the shelf has taken in what another tab saved.
pub helper stored_shelf(on.outside_change) {
  live saved = storage.slot(
    shelf_key,
    SavedShelf {},
    from_text: read_shelf,
    on.outside_change: hear_other_tab(),
  )

  // This is here for its handler alone. Another tab's backup may arrive after its shelf has, or
  // after this tab has overwritten that shelf.
  live backup_listener = storage.watch(backup_store.prefix, on.outside_change: recover_lost_saves())

  pub live value = @saved.value.unpack()

  pub fn change(make_change: pure fn(edit Shelf)) {
    drop_outdated_backups()

    // The shelf goes first, so that a tab which sees a backup has seen a shelf with revisions.
    made = write(it => backups.revise(edit it, make_change))
    if not @saved.has_failed { backup_store.write(made) }
  }

  // Mends what other tabs and other versions of the page have left.
  pub fn repair() {
    // This is first, since a backup may hold a tune that can't be read, or replace one. The other
    // two move different tunes, so either could be next.
    recover_lost_saves()
    set_aside_unreadable()
    bring_back_readable()
  }

  fn hear_other_tab() {
    on.outside_change()
    recover_lost_saves()
  }

  // Makes up for any save, by any tab, that another has overwritten.
  fn recover_lost_saves() {
    found = backup_store.read()
    if not found.any(backup => backup.is_missing_from(@saved.value)) { return }
    write(it => backups.recover(edit it, found))
    on.outside_change()
  }

  fn set_aside_unreadable() {
    if @value.has_unreadable() { change(it => it.set_aside_unreadable()) }
  }

  fn bring_back_readable() {
    for tune in @value.set_aside.filter(it => not it.is_unreadable()) {
      id = page.uuid()
      change(it => it.bring_back(tune, id))
    }
  }

  // A tune is set aside just once, so that's when the person is told.
  fn write<R: Owned>(make_change: pure fn(edit SavedShelf) -> R) -> R {
    (outcome, found_unreadable) = @saved.change(it => {
      known = it.set_aside_count()
      (make_change(edit it), it.set_aside_count() > known)
    })

    if found_unreadable {
      notice = "A saved tune couldn't be read. Its text is still kept in this browser."
      toasts.show(notice, kind: :warning, duration: 0s)
    }

    outcome
  }
}

// A shelf with no revisions was saved by a version from before backups, so it's newer than any
// backup. Those have to go before it's given revisions, or another tab would take them in.
//
// This reads the storage itself, since the slot may not have heard of that version's save yet. The
// slot's `change` would see it, but only as it writes, which is too late.
fn drop_outdated_backups() {
  stored = read_shelf(Storage.get(:local, shelf_key) else "")
  if stored?.revisions is none { backup_store.clear() }
}
