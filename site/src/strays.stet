// Keeps the page from hearing a press that wasn't meant for what it lands on. The listeners here
// capture, so they come before every handler on the page.
import browser
import page
import ./editor

// The browser says when a scroll ends, but not every browser does, and not of every scroll. So one
// is also over when it has been still for this many milliseconds. A busy phone draws few frames.
const flick_pause = 500.0
const wheel_pause = 100.0

// It's 0 unless the person has set something scrolling since their last press.
var longest_pause = 0.0
var glides_until = 0.0

task drop_presses_that_stop_a_scroll {
  window.on_pointercancel(_ => note_flick(), capture: true)
  window.on_wheel(_ => @longest_pause = wheel_pause, capture: true, passive: true)
  window.on_scroll(event => note_scroll(event), capture: true)
  window.on_scrollend(_ => @glides_until = 0.0, capture: true)
  window.on_pointerdown(event => drop_if_gliding(event), capture: true)
}

// The browser cancels a finger's press when it takes that finger for a scroll. A busy page may hear
// of that only after the next touch has landed, and before it has seen anything move.
fn note_flick() {
  @longest_pause = flick_pause
  @glides_until = window.performance.now()
}

fn note_scroll(event: Event) {
  if @longest_pause > 0.0 { @glides_until = event.time_stamp + @longest_pause }
}

fn drop_if_gliding(event: browser.PointerEvent) {
  if event.time_stamp < @glides_until { event.stop_propagation() }
  @longest_pause = 0.0
  @glides_until = 0.0
}

// What covers the page. The list of a <select> is the browser's own, and style.css deals with that.
type Cover = nothing | menu | dialog

fn present_cover() -> Cover {
  if page.exists("dialog[open]") { return :dialog }
  if page.exists("[role=menu]") { :menu } else { :nothing }
}

// `time` is when it was let go.
data Click { x: F64, y: F64, time: F64, cover: Cover }

// The browser counts clicks only after the page has heard the press, so until then it's a guess.
fn Click.is_repeated_by(self, event: browser.PointerEvent) -> Bool {
  reach = if event.pointer_type == "mouse" { 5.0 } else { 30.0 }
  distance = max((event.client_x - @x).abs(), (event.client_y - @y).abs())
  distance <= reach and event.time_stamp - @time < 500.0
}

var last_click: Click? = none

// Whether the present run of clicks began by closing a cover, and whether this press is taken for
// its second.
var has_closed = false
var is_repeat = false

task drop_the_rest_of_a_closing_click {
  window.on_pointerdown(event => drop_if_repeated(event), capture: true)
  window.on_pointerup(
    event => if edit @last_click is some(click) { click.time = event.time_stamp },
    capture: true,
  )
  window.on_mousedown(event => drop_if_counted(event), capture: true)
  window.on_click(event => end_press(event), capture: true)
  window.on_dblclick(event => drop_if_counted(event), capture: true)
}

fn drop_if_repeated(event: browser.PointerEvent) {
  cover = present_cover()
  @is_repeat = false
  if @last_click is some(last) and last.cover != :nothing and last.cover != cover {
    @has_closed = true
    @is_repeat = last.is_repeated_by(event)
  }

  @last_click = Click { x: event.client_x, y: event.client_y, time: event.time_stamp, cover }
  if @is_repeat { event.stop_propagation() }
}

// The count also catches a third click, and a second from someone whose double clicks are slow.
// It's 0 for a click that's made by a key.
fn drop_if_counted(event: MouseEvent) {
  if event.detail == 1 and not @is_repeat { @has_closed = false }
  if event.detail == 0 or not @has_closed { return }
  event.prevent_default()
  event.stop_propagation()
  editor.cancel_press()
}

// A screen reader may click next, with no press to start it afresh.
fn end_press(event: MouseEvent) {
  drop_if_counted(event)
  @is_repeat = false
}
