#!/usr/bin/env python3
"""Flicks and clicks the built page in real time, to see that a stray press edits nothing."""
import time

from chromium import run_checks, wait_until

A3, G4, E5 = 57, 67, 76

# Notes whether each touch lands while something is still scrolling.
WATCH_GLIDES = """
    window.isGliding = false
    document.addEventListener("scroll", () => isGliding = true, true)
    document.addEventListener("scrollend", () => isGliding = false, true)
    addEventListener("pointerdown", () => window.landedInGlide = isGliding, true)
"""


def open_phone(visitor, tune):
    """Opens a tune's link, or else Ode to Joy."""
    tab = visitor.open(f"/?tune={tune}" if tune else "/", size=(390, 800), is_phone=True)
    if not tune:
        tab.press("Tunes", "Ode to Joy")
    tab.run(WATCH_GLIDES)
    return tab


def row(tab, pitch):
    roll = tab.box("#roll")
    return roll["y"] + roll["height"] * (81 - pitch + 0.5) / 27


def slide(tab, start, step):
    """Puts a finger down, moves it by this much in each of seven frames, and lifts it."""
    began = time.time()
    tab.touch("touchStart", start, timestamp=began)
    for i in range(1, 8):
        time.sleep(0.016)
        point = (start[0] + i * step[0], start[1] + i * step[1])
        tab.touch("touchMove", point, timestamp=began + 0.016 * i)
    return tab.touch("touchEnd", timestamp=began + 0.016 * 7)


def drag(tab, start, step):
    tab.browser.answer(slide(tab, start, step))


def come_to_rest(tab):
    tab.draw()
    wait_until(lambda: not tab.run("isGliding"), "the scroll has ended")


def stop_a_glide(browser, flick, stop, tune=None, slowdown=1):
    """Returns the song before and after. A busy machine may miss the glide, and so tries again."""
    for _ in range(10):
        with browser.visitor() as visitor:
            tab = open_phone(visitor, tune)
            tab.call("Emulation.setCPUThrottlingRate", rate=slowdown)
            before, (x, pitch, step) = tab.song(), flick
            rows = {it: row(tab, it) for it in (A3, G4, E5)}
            slide(tab, (x, rows[pitch]), step)
            time.sleep(0.1)
            stop(tab, rows)
            come_to_rest(tab)
            if tab.run("landedInGlide"):
                return before, tab.song()
    raise AssertionError("no touch landed in a glide")


ALONG_THE_ROLL = (350, E5, (-20, 0))
UP_THE_PAGE = (200, A3, (0, -20))

# However far this has glided, G4's row is a note, and the other rows are empty.
ONE_LONG_NOTE = "8.100.held...G4-60"


def a_touch_that_stops_the_roll_writes_no_note(browser):
    before, after = stop_a_glide(browser, ALONG_THE_ROLL,
                                 lambda tab, rows: tab.tap_at((200, rows[E5])))
    assert after == before, after


def whatever_a_finger_does_after_it_stops_a_scroll_the_song_stays(browser):
    stops = {
        "tap": lambda tab, point: tab.tap_at(point),
        "hold": lambda tab, point: tab.tap_at(point, seconds=0.4),
        "drag": lambda tab, point: drag(tab, point, (10, -5)),
    }
    cases = [(flick, pitch, stop, 1) for stop in stops
             for flick, pitch in [(ALONG_THE_ROLL, E5), (ALONG_THE_ROLL, G4), (UP_THE_PAGE, E5)]]
    altered = []
    for flick, pitch, stop, slowdown in [*cases, (ALONG_THE_ROLL, G4, "tap", 4)]:
        before, after = stop_a_glide(browser, flick,
                                     lambda tab, rows: stops[stop](tab, (200, rows[pitch])),
                                     ONE_LONG_NOTE, slowdown)
        if after != before:
            altered.append((flick, pitch, stop, after))
    assert not altered, f"{len(altered)} touches altered the song: {altered}"


def once_the_roll_is_at_rest_taps_and_drags_edit_it(browser):
    with browser.visitor() as visitor:
        tab = open_phone(visitor, "8.100.held...C4-2")
        drag(tab, (350, row(tab, E5)), (-20, 0))
        come_to_rest(tab)
        point = (200, row(tab, E5))
        for edit, names in [
            (lambda: tab.tap_at(point), {"C", "E"}),
            (lambda: tab.tap_at(point), {"C"}),
            (lambda: tab.tap_at(point, seconds=0.4), {"C", "E"}),
            (lambda: drag(tab, point, (0, (row(tab, G4) - row(tab, E5)) / 7)), {"C", "G"}),
        ]:
            edit()
            tab.draw()
            assert set(tab.texts(".note")) == names, tab.song()


run_checks(
    a_touch_that_stops_the_roll_writes_no_note,
    whatever_a_finger_does_after_it_stops_a_scroll_the_song_stays,
    once_the_roll_is_at_rest_taps_and_drags_edit_it,
)
