// The menu of the samples and the person's own tunes.
import icons { Icon }
import widgets/dialog
import widgets/menus
import ../music/samples { Sample }
import ../music/spelling { chord_name, name_in_key }
import ../shelf { Tune, TuneId }
import ../song { Song }
import ../studio

pub view TuneMenu() {
  live lines = studio.shelf.lines()

  <menus.Menu class="ghost">
    view label() { <Icon name={icons.list_music}/> "Tunes" }
    for sample in Sample.all {
      <menus.MenuItem on.click={studio.begin(Song.of_sample(sample))}>
        {sample.title}
      </menus.MenuItem>
    }
    if not @lines.is_empty() { <p class="menu-heading">"Your tunes"</p> }
    for tune in @lines key tune.id { <Line tune={tune}/> }
  </menus.Menu>
}

view Line(tune: Tune) {
  song = tune.song() else return
  label = if tune.name.is_empty() { describe(song) } else { tune.name }
  is_open = tune.id == studio.tune_id

  <div class="line" role="none">
    <menus.MenuItem class="tune" aria-current={is_open} on.click={studio.open(tune.id, song)}>
      <bdi>{label}</bdi>
    </menus.MenuItem>
    if is_open {
      <small aria-hidden="true">"open"</small>
    } else {
      <menus.MenuItem aria-label="Delete {label}" on.click={ask_to_delete(tune.id, label)}>
        <Icon name={icons.trash_2}/>
      </menus.MenuItem>
    }
  </div>
}

// A tune that has no name is known by its first notes, or failing those its pins.
fn describe(song: Song) -> Text {
  key = song.key()
  var names = song.melody.notes.map(note => name_in_key(key, note.pitch).text())
  if names.is_empty() {
    names = song.pins.filter_map(pin => pin.map(it => chord_name(key, it)))
  }

  if names.is_empty() { names = ["No notes"] }
  names.truncate(6)
  pins = if song.pin_count() > 0 { ", {song.pin_count().with_noun("pin", "pins")}" } else { "" }
  "{names.join(" ")} · {song.bars.with_noun("bar", "bars")}{pins}"
}

action ask_to_delete(id: TuneId, label: Text) {
  skip if running

  is_sure = await dialog.confirm(
    "Delete “{label}”?",
    detail: "It will be gone from this browser, and Undo won't bring it back.",
    accept: "Delete",
    is_destructive: true,
  )
  if is_sure { studio.delete(id) }
}
