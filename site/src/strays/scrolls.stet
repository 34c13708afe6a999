// Keeps the page from hearing a press that only stops a scroll.
import browser

// The browser says when a scroll ends, but not every browser does, and not of every scroll. So one
// is also over when it has been still for `longest_pause` milliseconds. A busy phone draws few
// frames.
table Cause | longest_pause: F64 {
  flick     | 500.0
  wheel     | 100.0
}

// `cause` is none unless the person has set something scrolling since their last press.
type Scroll { cause: Cause? = none, glides_until: F64 = 0.0 }

// The browser cancels a finger's press when it takes that finger for a scroll. A busy page may hear
// of that only after the next touch has landed, and before it has seen anything move.
fn Scroll.flick(edit self, heard_at: F64) {
  self = Scroll { cause: :flick, glides_until: heard_at }
}

fn Scroll.turn_wheel(edit self) { @cause = :wheel }

fn Scroll.move(edit self, time: F64) {
  if @cause is some(cause) { @glides_until = time + cause.longest_pause }
}

fn Scroll.end(edit self) { @glides_until = 0.0 }

// Returns whether the press landed while something was still gliding.
fn Scroll.press(edit self, time: F64) -> Bool {
  was_gliding = time < @glides_until
  self = Scroll {}
  was_gliding
}

var scroll = Scroll {}

// The listeners capture, so they come before every handler on the page.
pub fn drop_presses_that_stop_a_scroll() {
  window.on_pointercancel(_ => @scroll.flick(window.performance.now()), capture: true)
  window.on_wheel(_ => @scroll.turn_wheel(), capture: true, passive: true)
  window.on_scroll(event => @scroll.move(event.time_stamp), capture: true)
  window.on_scrollend(_ => @scroll.end(), capture: true)
  window.on_pointerdown(
    event => if @scroll.press(event.time_stamp) { event.stop_propagation() },
    capture: true,
  )
}
