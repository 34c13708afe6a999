// The song that's open, what's chosen in it, and the chords that follow from it.
import storage
import extra/undo { History }
import ./harmony/bill { Setting }
import ./harmony/cost { Taste }
import ./harmony/harmonizer { Harmonizer }
import ./harmony/preferences { Style }
import ./music/chord { Chord }
import ./shelf { Shelf }
import ./song { HalfBarIndex, Song, Tempo }
import ./song_code

live saved = storage.slot("songs", Shelf {}, on.outside_change: follow_other_tab())
pub live earlier_songs = @saved.value.earlier_songs()

pub var song: Song = song_code.decode(@saved.value.current) else Song.of_sample(:auld_lang_syne)
pub var style = Style.plain
pub var songs_opened = 0
var is_sliding = false
var last_selected: HalfBarIndex = 0
var history = History<Song>.new()

pub live can_undo = @history.can_undo()
pub live can_redo = @history.can_redo()

pub live key = @song.key()
pub live melody = @song.heard()

live harmonizers = Style.all.map(each_style => Harmonizer(Taste { key: @key, style: each_style }))

// There's one for each style, in the same order.
pub live versions = @harmonizers.map(harmonizer => @song.version(harmonizer))
pub live chords = @versions[Int(@style)].chords

// The loop may have been shortened since a half bar was selected.
pub live selected: HalfBarIndex = min(@last_selected, @song.half_bar_count() - 1)
pub live selected_chord = @chords[@selected]

pub live setting =
  Setting.at(Taste { key: @key, style: @style }, @song.half_bars(), @chords, @selected)

pub fn select(index: HalfBarIndex) { @last_selected = index }

pub fn select_neighbor(offset: Int) { select((@selected + offset).floor_mod(@chords.size)) }

pub fn choose_style(chosen: Style) { @style = chosen }

// Makes a change as one step that can be undone.
pub fn change(make_change: fn(edit Song)) {
  var changed = copy @song
  make_change(edit changed)
  if changed == @song { return }
  @history.record(@song)
  @song = changed
  finish_change()
}

pub fn toggle_pin(chord: Chord) { change(it => it.toggle_pin(@selected, chord)) }

pub fn open(opened: Song) {
  closed = @song
  @saved.change(it => it.put_away(closed))
  change(it => it = opened)
  @last_selected = 0
  @songs_opened += 1
}

// A slider sends many changes, so a run of them is one step to undo.
pub fn slide_tempo(tempo: Tempo) {
  if not @is_sliding { @history.record(@song) }
  @song.tempo = tempo
  finish_change()
  @is_sliding = true
}

pub fn undo_change() {
  @history.undo(edit @song)
  finish_change()
}

pub fn redo_change() {
  @history.redo(edit @song)
  finish_change()
}

fn finish_change() {
  @is_sliding = false
  code = song_code.encode(@song)
  @saved.change(it => it.current = copy code)
}

// Undo would now erase the other tab's work, so the history is dropped.
fn follow_other_tab() {
  @song = song_code.decode(@saved.value.current) else return
  @history.clear()
  @is_sliding = false
}
