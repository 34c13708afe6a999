// The state of the piano roll: where its cursor is, and what the pointer is in the middle of.
import ./gesture { Gesture, Grip, Spot }
import ./music/melody { Length, Melody, Note }
import ./player
import ./scrolling
import ./studio

pub table NoteValue | steps: Length | label: Str      | symbol: Str {
  eighth            | 1             | "Eighth notes"  | "⅛"
  quarter           | 2             | "Quarter notes" | "¼"
  half              | 4             | "Half notes"    | "½"
}

// A hand shakes a little in a click, so a drag begins only after this many pixels.
const drag_threshold = 4.0

data Press { gesture: Gesture, pointer: Int, x: F64, y: F64, is_drag: Bool = false }

pub var note_value = NoteValue.quarter
pub var cursor: Spot? = none
var press: Press? = none

pub live is_in_use = @cursor is not none or @press is not none

// What a press at the cursor would begin. The loop may have been shortened under the cursor.
live aimed: Gesture? = if @cursor is some(spot) and spot.step < studio.steps {
  Gesture.begin(studio.song, spot, @note_value.steps)
} else {
  none
}

pub live grip: Grip = @press?.gesture.grip else @aimed?.grip else :nothing

// As much of the note under the cursor as the roll shows.
pub live aimed_note: Note? = @aimed?.note.within(0, studio.steps)

// The note that a click would add.
pub live ghost: Note? = if @press is none { @aimed?.outcome(studio.steps) } else { none }

// The melody as it would be if the pointer were let go now, except that a note which is only being
// held is still there.
pub live shown_melody: Melody = {
  var song = copy studio.song
  if @press is some(press) and press.gesture.outcome(song.steps()) is not none {
    press.gesture.apply(edit song)
  }

  song.heard()
}

// If the song changes during a drag, as by Undo, the note that's held may be gone.
task drop_stale_press {
  restart on studio.song

  @press = none
}

pub fn choose_note_value(value: NoteValue) { @note_value = value }

fn spot_of(event: PointerEvent) -> Spot {
  Spot.at(event.x / event.width, event.y / event.height, studio.steps)
}

pub fn pointer_down(event: PointerEvent) {
  if event.button != 0 or (@press is some(press) and press.pointer != event.id) { return }
  gesture = Gesture.begin(studio.song, spot_of(event), @note_value.steps)
  @press = Press { gesture, pointer: event.id, x: event.x, y: event.y }

  // A finger may only mean to scroll, so its note is sounded when it lifts.
  if not event.touch { player.try_pitch(spot_of(event).pitch) }
}

pub fn pointer_move(event: PointerEvent) {
  @cursor = if event.touch { none } else { spot_of(event) }
  var held = @press else return
  distance = max((event.x - held.x).abs(), (event.y - held.y).abs())
  if held.pointer != event.id or not (held.is_drag or distance >= drag_threshold) { return }
  held.is_drag = true
  last_pitch = held.gesture.pitch()
  held.gesture.drag_to(spot_of(event))
  if held.gesture.pitch() != last_pitch { player.try_pitch(held.gesture.pitch()) }
  @press = held
}

pub fn pointer_up(event: PointerEvent) {
  held = @press else return
  if held.pointer != event.id { return }
  @press = none
  if event.touch { player.try_pitch(held.gesture.pitch()) }
  studio.change(song => held.gesture.apply(edit song))
}

pub fn cancel_press() { @press = none }

pub fn hide_cursor() { @cursor = none }

table direction_of(key: Str) -> (Int, Int)? {
  "ArrowLeft"  => (-1, 0)
  "ArrowRight" => (1, 0)
  "ArrowUp"    => (0, 1)
  "ArrowDown"  => (0, -1)
  else         => none
}

const middle_c = Spot { step: 0, pitch: 60 }

// Keys make the same gestures that the pointer does.
pub fn key_down(event: KeyEvent) {
  if @press is not none or event.ctrl or event.alt or event.meta { return }
  spot = (@cursor else middle_c).moved(0, 0, studio.steps)
  if event.key == "Enter" {
    enter_note(spot)
  } else {
    (along, up) = direction_of(event.key) else return
    @cursor = spot.moved(along, up, studio.steps)
    if event.shift { reshape_note(spot, along, up) }
  }

  if @cursor is some(cursor) { scrolling.show_step(cursor.step) }
  event.prevent_default()
}

// Adds or removes a note. The cursor goes on past a new one, ready for the next.
fn enter_note(spot: Spot) {
  gesture = Gesture.begin(studio.song, spot, @note_value.steps)
  studio.change(song => gesture.apply(edit song))
  if gesture.grip != :nothing { return }
  player.try_pitch(spot.pitch)
  @cursor = spot.moved(gesture.note.length, 0, studio.steps)
}

// Pulls a note's tail along, or the whole note up, by a drag from its last step in the loop.
fn reshape_note(spot: Spot, along: Int, up: Int) {
  found = Gesture.begin(studio.song, spot, @note_value.steps)
  if found.grip is :nothing { return }
  last_step = min(found.note.end(), studio.steps) - 1
  from = Spot { step: last_step, pitch: spot.pitch, is_near_end: along != 0 }
  var gesture = Gesture.begin(studio.song, from, @note_value.steps)
  gesture.drag_to(from.moved(along, up, studio.steps))
  studio.change(song => gesture.apply(edit song))
  player.try_pitch(gesture.pitch())
  @cursor = Spot { step: found.note.start, pitch: gesture.pitch() }
}
