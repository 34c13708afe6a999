// Keeps the page from hearing a press that's only meant to stop a scroll.
import browser

// The browser says when a scroll ends, but not every browser does, and not of every scroll. So one
// is also over when it has been still for this many milliseconds. A busy phone draws few frames.
const flick_pause = 500.0
const wheel_pause = 100.0

// It's 0 unless the person has set something scrolling since their last press.
var longest_pause = 0.0
var glides_until = 0.0

// These listeners capture, so they come before every handler on the page.
task drop_stray_presses {
  document.on_pointercancel(_ => note_flick(), capture: true)
  document.on_wheel(_ => @longest_pause = wheel_pause, capture: true, passive: true)
  document.on_scroll(event => note_scroll(event), capture: true)
  document.on_scrollend(_ => @glides_until = 0.0, capture: true)
  document.on_pointerdown(event => judge(event), capture: true)
}

// The browser cancels a finger's press when it takes that finger for a scroll. A busy page may hear
// of that only after the next touch has landed, and before it has seen anything move.
fn note_flick() {
  @longest_pause = flick_pause
  @glides_until = window.performance.now()
}

fn note_scroll(event: Event) {
  if @longest_pause > 0.0 { @glides_until = event.time_stamp + @longest_pause }
}

fn judge(event: browser.PointerEvent) {
  if event.time_stamp < @glides_until { event.stop_propagation() }
  @longest_pause = 0.0
  @glides_until = 0.0
}
