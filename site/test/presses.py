#!/usr/bin/env python3
"""Flicks and clicks the built page in real time, to see that a stray press edits nothing."""
import time

from chromium import run_checks, wait_until

A3, G4, E5 = 57, 67, 76

# Notes whether each touch lands while something is still scrolling.
WATCH_GLIDES = """
    window.isGliding = false
    document.addEventListener("scroll", () => isGliding = true, true)
    document.addEventListener("scrollend", () => isGliding = false, true)
    addEventListener("pointerdown", () => window.landedInGlide = isGliding, true)
"""


def open_ode(visitor, **options):
    tab = visitor.open(**options)
    tab.press("Tunes", "Ode to Joy")
    tab.run(WATCH_GLIDES)
    return tab


def row(tab, pitch):
    roll = tab.box("#roll")
    return roll["y"] + roll["height"] * (81 - pitch + 0.5) / 27


def slide(tab, start, step):
    """Puts a finger down, moves it by this much in each of seven frames, and lifts it."""
    began = time.time()
    tab.touch("touchStart", start, timestamp=began)
    for i in range(1, 8):
        time.sleep(0.016)
        point = (start[0] + i * step[0], start[1] + i * step[1])
        tab.touch("touchMove", point, timestamp=began + 0.016 * i)
    return tab.touch("touchEnd", timestamp=began + 0.016 * 7)


def come_to_rest(tab):
    tab.draw()
    wait_until(lambda: not tab.run("isGliding"), "the scroll has ended")


def stop_a_glide(browser, flick, stop):
    """Returns the song before and after. A busy machine may miss the glide, and so tries again."""
    for _ in range(10):
        with browser.visitor() as visitor:
            tab = open_ode(visitor, size=(390, 800), is_phone=True)
            before, (x, pitch, step) = tab.song(), flick
            slide(tab, (x, row(tab, pitch)), step)
            time.sleep(0.1)
            stop(tab)
            come_to_rest(tab)
            if tab.run("landedInGlide"):
                return before, tab.song()
    raise AssertionError("no touch landed in a glide")


ALONG_THE_ROLL = (350, E5, (-20, 0))


def a_touch_that_stops_the_roll_writes_no_note(browser):
    before, after = stop_a_glide(browser, ALONG_THE_ROLL, lambda it: it.tap_at((200, row(it, E5))))
    assert after == before, after


run_checks(
    a_touch_that_stops_the_roll_writes_no_note,
)
