#!/usr/bin/env python3
"""Clicks the built page's roll with each button of a mouse. A page test has no middle one."""
from chromium import run_checks


def only_the_left_button_adds_a_note(browser):
    with browser.visitor() as visitor:
        tab = visitor.open("/?tune=4.100.flowing...C4-2_D4-2_")
        for button, notes in [("right", 2), ("middle", 2), ("left", 3)]:
            tab.click_at(tab.middle("#roll"), button=button)
            tab.draw()
            assert len(tab.texts(".note")) == notes, (button, tab.song())


run_checks(only_the_left_button_adds_a_note)
