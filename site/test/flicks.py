#!/usr/bin/env python3
"""Scrolls the built page in real time, to see that a press which stops it edits nothing."""
import contextlib
import time

from chromium import PHONE, run_checks, wait_until

A3, G4, E5 = 57, 67, 76

# Notes whether each press lands while something is still moving.
WATCH_GLIDES = """
    window.movedAt = null
    document.addEventListener("scroll", event => movedAt = event.timeStamp, true)
    document.addEventListener("scrollend", () => movedAt = null, true)
    addEventListener("pointerdown", event => {
        window.landedInGlide = movedAt !== null && event.timeStamp < movedAt + 100
    }, true)
"""


def open_tune(visitor, tune, **options):
    """Opens a tune's link, or else Ode to Joy, and watches it scroll."""
    tab = visitor.open(f"/?tune={tune}", **options) if tune else visitor.open_ode(**options)
    tab.run(WATCH_GLIDES)
    return tab


def row(tab, pitch):
    roll = tab.box("#roll")
    return roll["y"] + roll["height"] * (81 - pitch + 0.5) / 27


def slide(tab, start, step):
    """Puts a finger down, moves it by this much in each of seven frames, and lifts it."""
    began = time.time()
    tab.touch("touchStart", start, timestamp=began)
    for i in range(1, 8):
        time.sleep(0.016)
        point = (start[0] + i * step[0], start[1] + i * step[1])
        tab.touch("touchMove", point, timestamp=began + 0.016 * i)
    return tab.touch("touchEnd", timestamp=began + 0.016 * 7)


def drag(tab, start, step):
    tab.browser.answer(slide(tab, start, step))


def come_to_rest(tab):
    tab.draw()
    wait_until(lambda: tab.run("movedAt") is None, "the scroll has ended")


@contextlib.contextmanager
def pressed_in_a_glide(browser, scroll_and_press, tune, **options):
    """Gives the tab once it's at rest, and the song that it had before. A busy machine may miss
    the glide, and so tries again."""
    for _ in range(10):
        with browser.visitor() as visitor:
            tab = open_tune(visitor, tune, **options)
            before = tab.song()
            scroll_and_press(tab)
            come_to_rest(tab)
            if tab.run("landedInGlide"):
                yield tab, before
                return
    raise AssertionError("no press landed in a glide")


def stop_a_glide(browser, flick, stop, tune=None, slowdown=1):
    """Returns the song before and after."""
    def flick_and_stop(tab):
        tab.call("Emulation.setCPUThrottlingRate", rate=slowdown)
        x, pitch, step = flick
        rows = {it: row(tab, it) for it in (A3, G4, E5)}
        slide(tab, (x, rows[pitch]), step)
        time.sleep(0.1)
        stop(tab, rows)

    with pressed_in_a_glide(browser, flick_and_stop, tune, **PHONE) as (tab, before):
        return before, tab.song()


ALONG_THE_ROLL = (350, E5, (-20, 0))
UP_THE_PAGE = (200, A3, (0, -20))

# However far this has glided, G4's row is a note, and the other rows are empty.
ONE_LONG_NOTE = "8.100.held...G4-60"


def a_touch_that_stops_the_roll_writes_no_note(browser):
    before, after = stop_a_glide(browser, ALONG_THE_ROLL,
                                 lambda tab, rows: tab.tap_at((200, rows[E5])))
    assert after == before, after


def whatever_a_finger_does_after_it_stops_a_scroll_the_song_stays(browser):
    stops = {
        "tap": lambda tab, point: tab.tap_at(point),
        "hold": lambda tab, point: tab.tap_at(point, seconds=0.4),
        "drag": lambda tab, point: drag(tab, point, (10, -5)),
    }
    cases = [(flick, pitch, stop, 1) for stop in stops
             for flick, pitch in [(ALONG_THE_ROLL, E5), (ALONG_THE_ROLL, G4), (UP_THE_PAGE, E5)]]
    altered = []
    for flick, pitch, stop, slowdown in [*cases, (ALONG_THE_ROLL, G4, "tap", 4)]:
        before, after = stop_a_glide(browser, flick,
                                     lambda tab, rows: stops[stop](tab, (200, rows[pitch])),
                                     ONE_LONG_NOTE, slowdown)
        if after != before:
            altered.append((flick, pitch, stop, after))
    assert not altered, f"{len(altered)} touches altered the song: {altered}"


def a_page_that_is_too_busy_to_see_the_glide_writes_no_note(browser):
    with browser.visitor() as visitor:
        tab = open_tune(visitor, ONE_LONG_NOTE, **PHONE)
        y = row(tab, E5)
        tab.draw()
        tab.send("Runtime.evaluate", expression="for (end = Date.now() + 1000; Date.now() < end;);")

        # DevTools can't flick a busy page. This is all that the page would have heard of it.
        tab.touch("touchStart", (350, y))
        tab.touch("touchCancel")
        tab.tap_at((200, y))
        tab.draw()
        assert tab.song() == ONE_LONG_NOTE, tab.song()


def a_click_writes_a_note_only_once_the_wheel_has_stopped(browser):
    def scroll_and_click(tab):
        point = (200, row(tab, E5))
        wheel = tab.send("Input.synthesizeScrollGesture", x=point[0], y=point[1],
                         xDistance=-300, speed=300, gestureSourceType="mouse")
        wait_until(lambda: tab.run("score.scrollLeft") > 50, "the score moves")
        tab.click_at(point)
        browser.answer(wheel)

    with pressed_in_a_glide(browser, scroll_and_click, ONE_LONG_NOTE, size=(500, 800)) as (tab, _):
        assert tab.song() == ONE_LONG_NOTE, tab.song()
        tab.click_at((200, row(tab, E5)))
        assert "E5" in tab.song()


def once_the_roll_is_at_rest_taps_and_drags_edit_it(browser):
    with browser.visitor() as visitor:
        tab = open_tune(visitor, "8.100.held...C4-2", **PHONE)
        drag(tab, (350, row(tab, E5)), (-20, 0))
        come_to_rest(tab)
        point = (200, row(tab, E5))
        for edit, names in [
            (lambda: tab.tap_at(point), {"C", "E"}),
            (lambda: tab.tap_at(point), {"C"}),
            (lambda: tab.tap_at(point, seconds=0.4), {"C", "E"}),
            (lambda: drag(tab, point, (0, (row(tab, G4) - row(tab, E5)) / 7)), {"C", "G"}),
        ]:
            edit()
            tab.draw()
            assert set(tab.texts(".note")) == names, tab.song()


run_checks(
    a_touch_that_stops_the_roll_writes_no_note,
    whatever_a_finger_does_after_it_stops_a_scroll_the_song_stays,
    a_page_that_is_too_busy_to_see_the_glide_writes_no_note,
    a_click_writes_a_note_only_once_the_wheel_has_stopped,
    once_the_roll_is_at_rest_taps_and_drags_edit_it,
)
