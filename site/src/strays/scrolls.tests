// site/test/flicks.py tries real scrolls, in Chromium.

test "a scroll that's never said to end is over after a pause, which is longer for a flick" {
  (is_flick, time, is_dropped) =
    each((true, 1499.0, true), (true, 1500.0, false), (false, 1099.0, true), (false, 1100.0, false))
  var tried = Scroll {}
  if is_flick { tried.flick(900.0) } else { tried.turn_wheel() }
  tried.move(1000.0)
  expect tried.press(time) == is_dropped
}

test "a scroll that the page makes by itself drops no press" {
  var tried = Scroll {}
  tried.turn_wheel()
  expect not tried.press(900.0)
  tried.move(1000.0)
  expect not tried.press(1001.0)
}
