// Keeps the page from hearing the rest of a double click that closes a menu or a dialog.
import browser
import page
import ../editor

type Cover = nothing | menu | dialog

fn present_cover() -> Cover {
  if page.exists("dialog[open]") { return :dialog }
  if page.exists("[role=menu]") { :menu } else { :nothing }
}

// A double click's second press is within this many pixels of its first, and begins less than this
// many milliseconds after that was let go.
const mouse_reach = 5.0
const finger_reach = 30.0
const double_click_time = 500.0

// `time` is when it was let go, and `cover` is what covered the page as it began.
data Click { x: F64, y: F64, time: F64, cover: Cover }

fn Click.is_repeated_by(self, next: Click, reach: F64) -> Bool {
  distance = max((next.x - @x).abs(), (next.y - @y).abs())
  distance <= reach and next.time - @time < double_click_time
}

// What's done with the present press. The browser counts clicks only after the page has heard the
// pointer go down, so a press that looks like a second click is dropped on a guess. Any other that
// follows a closing click waits for the count, which also catches a third click, and a second from
// someone whose double clicks are slow.
type Verdict = let_through | drop | drop_if_counted

type Clicks { last: Click? = none, verdict: Verdict = :let_through }

// Returns whether to drop the pointer's own event.
fn Clicks.press(edit self, click: Click, reach: F64) -> Bool {
  @forget_guess()
  if @last is some(last) and last.cover != :nothing and last.cover != click.cover {
    @verdict = if last.is_repeated_by(click, reach) { :drop } else { :drop_if_counted }
  }

  @last = click
  @verdict is :drop
}

fn Clicks.let_go(edit self, time: F64) {
  if edit @last is some(last) { last.time = time }
}

// Returns whether to drop an event that has the browser's count, which is 0 for a click by a key.
fn Clicks.count(edit self, number: Int) -> Bool {
  if number == 1 and @verdict is :drop_if_counted { @verdict = :let_through }
  number != 0 and @verdict is not :let_through
}

fn Clicks.forget_guess(edit self) {
  if @verdict is :drop { @verdict = :drop_if_counted }
}

var clicks = Clicks {}

// The listeners capture, so they come before every handler on the page.
pub fn drop_the_rest_of_a_closing_click() {
  window.on_pointerdown(event => hear_press(event), capture: true)
  window.on_pointerup(event => @clicks.let_go(event.time_stamp), capture: true)
  window.on_mousedown(event => hear_count(event), capture: true)
  window.on_click(event => hear_click(event), capture: true)
  window.on_dblclick(event => hear_count(event), capture: true)
}

fn hear_press(event: browser.PointerEvent) {
  click = Click {
    x: event.client_x,
    y: event.client_y,
    time: event.time_stamp,
    cover: present_cover(),
  }

  reach = if event.pointer_type == "mouse" { mouse_reach } else { finger_reach }
  if @clicks.press(click, reach) { event.stop_propagation() }
}

fn hear_count(event: MouseEvent) {
  if not @clicks.count(event.detail) { return }
  event.prevent_default()
  event.stop_propagation()
  editor.cancel_press()
}

// A screen reader may click next, with no press to start it afresh.
fn hear_click(event: MouseEvent) {
  hear_count(event)
  @clicks.forget_guess()
}
