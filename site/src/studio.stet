// The song that's open, what's chosen in it, and the chords that follow from it.
import page
import extra/undo { History }
import widgets/toasts
import ./drafts { Draft, without_tune }
import ./harmony/bill { Setting }
import ./harmony/cost { Taste }
import ./harmony/harmonizer { Harmonizer }
import ./harmony/preferences { Style }
import ./music/chord { Chord }
import ./music/melody { max_bars }
import ./music/meter { Meter }
import ./saving
import ./shelf { Name, TuneId }
import ./song { HalfBarIndex, Song, Tempo }

live stored = saving.stored_shelf(on.outside_change: follow_other_tab())
pub live shelf = @stored.value

pub var tune_id: TuneId = @shelf.current.id
pub var song: Song = @shelf.current.song() else Song.of_sample(:auld_lang_syne)
pub var style = Style.plain
pub var songs_opened = 0
pub var times_transposed = 0
var is_sliding = false
var last_selected: HalfBarIndex = 0
var history = History<Draft>.new()

live draft = Draft { id: @tune_id, song: @song }
pub live can_undo = @history.can_undo()
pub live can_redo = @history.can_redo()

pub live name = @shelf.lines().first_where(tune => tune.id == @tune_id)?.name else ""
pub live key = @song.key()
pub live meter = @song.meter
pub live grid = @song.grid()
pub live steps = @grid.steps()
pub live columns = @grid.columns()
pub live melody = @song.heard()

live harmonizers =
  Style.all.map(each_style => Harmonizer(Taste { key: @key, meter: @meter, style: each_style }))

// There's one for each style, in the same order.
pub live versions = @harmonizers.map(harmonizer => @song.version(harmonizer))
pub live chords = @versions[Int(@style)].chords

// The loop may have been shortened since a half bar was selected.
pub live selected: HalfBarIndex = min(@last_selected, @song.half_bar_count() - 1)
pub live selected_chord = @chords[@selected]

pub live setting = Setting.at(
  Taste { key: @key, meter: @meter, style: @style },
  @song.half_bars(),
  @chords,
  @selected,
)

pub fn select(index: HalfBarIndex) { @last_selected = index }

pub fn select_neighbor(offset: Int) { select((@selected + offset).floor_mod(@chords.size)) }

pub fn choose_style(chosen: Style) { @style = chosen }

// Makes a change as one step that can be undone.
pub fn change(make_change: fn(edit Song)) {
  var changed = copy @song
  make_change(edit changed)
  step_to(Draft { id: @tune_id, song: changed }, is_edit: true)
}

pub fn toggle_pin(chord: Chord) { change(it => it.toggle_pin(@selected, chord)) }

pub fn choose_meter(chosen: Meter) {
  change(it => {
    if not it.set_meter(chosen) {
      notice = "This tune wouldn't fit in {max_bars} bars of {chosen.label}, so it stays in {it.meter.label}."
      toasts.show(notice, kind: :warning)
    }
  })
}

pub fn transpose(semitones: Int) {
  var moved = copy @song
  if not moved.transpose(semitones) { return toasts.show(why_not_transposed(semitones)) }
  step_to(Draft { id: @tune_id, song: moved })
}

// The note that's in the way may be one that the roll doesn't show.
fn why_not_transposed(semitones: Int) -> Text {
  (way, edge) = if semitones > 0 { ("higher", "top") } else { ("lower", "bottom") }
  place = if @melody.transposed(semitones) is none { "" } else { " in a removed bar" }
  "This tune can't go {way}, since a note{place} is at the {edge} of the piano roll."
}

// Begins another tune. Opening a sample or an empty song over itself leaves nothing to undo.
pub fn begin(opened: Song) {
  is_same = opened == @song and @shelf.current.id == @tune_id and not @shelf.keeps_current()
  open(if is_same { @tune_id } else { page.uuid() }, opened)
}

pub fn open(id: TuneId, opened: Song) {
  // If another tab left nothing readable, the song that's showing may be saved nowhere.
  if @shelf.current.song() is none { save() }
  step_to(Draft { id, song: opened })
  @last_selected = 0
  @songs_opened += 1
}

// A slider sends many changes, so a run of them is one step to undo.
pub fn slide_tempo(tempo: Tempo) {
  if not @is_sliding { @history.record(@draft) }
  show_and_save(Draft { id: @tune_id, song: Song { ..@song, tempo } }, is_edit: true)
  @is_sliding = true
}

pub fn undo_change() {
  var restored = copy @draft
  if @history.undo(edit restored) { show_and_save(restored) }
}

pub fn redo_change() {
  var restored = copy @draft
  if @history.redo(edit restored) { show_and_save(restored) }
}

pub fn rename(new_name: Name) {
  named = @draft
  @stored.change(it => {
    it.save(named.id, named.song)
    it.rename(new_name)
  })
}

pub fn delete(id: TuneId) {
  @stored.change(it => it.delete(id))
  @history = without_tune(@history, @draft, id)
}

pub fn repair_shelf() { @stored.repair() }

// Undo would now erase the other tab's work, so the history is dropped.
fn follow_other_tab() {
  @history.clear()
  @is_sliding = false
  if @shelf.current.song() is some(song) { show(Draft { id: @shelf.current.id, song }) }
}

fn step_to(next: Draft, is_edit: Bool = false) {
  if next == @draft { return }
  @history.record(@draft)
  show_and_save(next, is_edit)
}

fn show_and_save(shown: Draft, is_edit: Bool = false) {
  show(shown, is_edit)
  save()
}

// Only this changes the open song, so it's where a transposition is counted for the player, be it
// by a button, Undo, Redo or another tab. An edit isn't one, even if it raises the only note.
fn show(shown: Draft, is_edit: Bool = false) {
  if not is_edit and shown.song.is_a_semitone_from(@song) { @times_transposed += 1 }
  @tune_id = shown.id
  @song = shown.song
  @is_sliding = false
}

fn save() {
  latest = @draft
  @stored.change(it => it.save(latest.id, latest.song))
}
