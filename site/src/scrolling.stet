// Keeps what matters in view when the score is too wide for its panel. Only the score is scrolled,
// and never the page.
import page
import ./studio

// This leaves room for the piano keys, which stay at the left edge.
const left_margin = 38.0

fn is_in_view(step: Int) -> Bool {
  (some(score), some(roll)) = (page.rect("#score"), page.rect("#roll")) else return false
  x = roll.x + roll.width * (F64(step) + 0.5) / F64(studio.steps)
  score.x + left_margin <= x <= score.x + score.width
}

pub fn show_step(step: Int) {
  if is_in_view(step) { return }
  roll = page.rect("#roll") else return
  left = roll.width * F64(step) / F64(studio.steps)
  Window.scroll("score", left.to_int_clamped(0, 100_000), 0)
}

// One that spans the loop's end may be in view at either end.
pub fn show_half_bar(half_bar: Size) {
  spans = studio.grid.spans(half_bar)
  if not spans.any(span => is_in_view(span.start)) { show_step(spans[0].start) }
}

// Turns the page as the playhead leaves it. Someone who has scrolled elsewhere is left in peace.
pub fn follow_playhead(from: Int?, to: Int) {
  if from is some(last) and not is_in_view(last) { return }
  show_step(to)
}
