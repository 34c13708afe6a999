#!/usr/bin/env python3
"""Closes each menu and dialog of the built page in real time, to see that nothing beneath it acts."""
import time

from chromium import PHONE, run_checks, wait_until

# Opening this first gives the menu the line "C · 1 bar".
OWN_TUNE = "/?tune=1.100.held...C4-2"

# Each is opened by pressing the buttons in turn, and is closed by the last.
CLOSERS = [
    (["Tunes"], "Row Your Boat"),
    (["Tunes"], "C · 1 bar"),
    (["Tunes"], "Delete C · 1 bar"),
    (["Tunes", "Delete C · 1 bar"], "Cancel"),
    (["Tunes", "Delete C · 1 bar"], "Delete"),
    (["Name this tune"], "Cancel"),
    (["Name this tune"], "Save"),
    (["How the chords are chosen"], "Close"),
]

# A click outside closes these, wherever it lands.
COVERS = ["Tunes", "Name this tune", "How the chords are chosen"]
BENEATH = [(".note", None), (".band", None), (".chord", None), ("button", "Transpose down")]

# Whatever is beneath the pointer, it can act only on events that get as far as the page's body.
WATCH_PRESSES = """
    window.heard = []
    window.hear ??= event => heard.push(event.type)
    for (const kind of ["pointerdown", "mousedown", "click", "dblclick"]) {
        document.body.addEventListener(kind, hear, true)
    }
"""


def click(tab, point, count, began):
    tab.click_at(point, count, timestamp=began)


def tap(tab, point, count, began):
    """A finger never lands twice on the very same place."""
    tab.tap_at((point[0] + 6 * count - 6, point[1] + 2 * count), began=began)


def later_presses(tab, press, point, pause=0.12, count=2):
    """Presses several times in a row, and returns what the page heard after the first."""
    began = time.time()
    press(tab, point, 1, began)
    tab.run(WATCH_PRESSES)
    for number in range(2, count + 1):
        time.sleep(pause)
        press(tab, point, number, began + pause * (number - 1))
    tab.draw()
    return tab.run("heard")


def nothing_hears_the_rest_of_a_double_click_on_a_button_that_closes(browser):
    faults = []
    for press, options in [(click, {}), (tap, PHONE)]:
        for openers, closer in CLOSERS:
            with browser.visitor() as visitor:
                tab = visitor.open_ode(OWN_TUNE, **options)
                tab.press(*openers)
                tab.finish_animations()
                if later_presses(tab, press, tab.middle("button", closer)):
                    faults.append((press.__name__, closer))
    assert not faults, f"{len(faults)} went through: {faults}"


def a_double_click_outside_only_closes_what_is_open(browser):
    faults = []
    for press in [click, tap]:
        with browser.visitor() as visitor:
            tab = visitor.open_ode(OWN_TUNE, is_phone=press is tap)
            for cover in COVERS:
                for beneath in BENEATH:
                    before, point = tab.song(), tab.middle(*beneath)
                    tab.press(cover)
                    box = tab.box("dialog, [role=menu]")
                    if box["left"] - 30 < point[0] < box["right"] and point[1] > box["top"] - 30:
                        point = (box["left"] - 40, point[1])
                    if later_presses(tab, press, point) or tab.song() != before:
                        faults.append((press.__name__, cover, beneath))
                    assert not tab.texts("dialog, [role=menu]"), (cover, beneath)
    assert not faults, f"{len(faults)} went through: {faults}"


def a_slow_double_click_or_a_triple_click_does_not_go_through(browser):
    for pause, count in [(0.7, 2), (0.12, 3)]:
        with browser.visitor() as visitor:
            tab = visitor.open_ode(OWN_TUNE)
            before = tab.song()
            tab.press("Name this tune")
            later_presses(tab, click, tab.middle("button", "Cancel"), pause, count)
            assert tab.song() == before, (pause, count, tab.song())


def a_click_or_a_double_click_that_closes_the_list_of_a_field_writes_no_note(browser):
    with browser.visitor() as visitor:
        tab, faults = visitor.open_ode(OWN_TUNE), []

        # A busy machine is slow to send the next click, so the styles' clock is slowed as well.
        tab.call("Animation.setPlaybackRate", playbackRate=0.2)
        for field in ["[aria-label=Accompaniment]", ".key select"]:
            for is_chosen in [False, True]:
                before, point = tab.song(), tab.middle(".band")
                tab.click_at(tab.middle(field))
                wait_until(lambda: tab.texts("select:open"), "the list has opened")
                tab.draw()

                # DevTools can't click in the list, so a key stands for the first of two clicks.
                if is_chosen:
                    tab.enter()
                tab.click_at(point)
                assert not tab.texts("select:open"), field
                if tab.song() != before:
                    faults.append((field, is_chosen))
                tab.finish_animations()
        assert not faults, f"{len(faults)} went through: {faults}"

        tab.click_at(point)
        assert tab.song() != before


def other_clicks_work_as_usual(browser):
    with browser.visitor() as visitor:
        tab = visitor.open_ode(OWN_TUNE)
        before = tab.song()

        # A click on the very place where Cancel was adds a note, once it's a click of its own.
        tab.press("Name this tune")
        tab.finish_animations()
        point = tab.middle("button", "Cancel")
        later_presses(tab, click, point)
        tab.click_at(point)
        assert tab.song() != before

        # A double click that closes nothing is two clicks, and on a chord it pins.
        assert "click" in later_presses(tab, click, tab.middle("button", "Add a bar"))
        later_presses(tab, click, tab.middle(".chord"))
        assert tab.song().startswith("10.") and len(tab.texts(".pinned")) == 3, tab.song()


run_checks(
    nothing_hears_the_rest_of_a_double_click_on_a_button_that_closes,
    a_double_click_outside_only_closes_what_is_open,
    a_slow_double_click_or_a_triple_click_does_not_go_through,
    a_click_or_a_double_click_that_closes_the_list_of_a_field_writes_no_note,
    other_clicks_work_as_usual,
)
