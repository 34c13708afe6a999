#!/usr/bin/env python3
"""Opens links in real tabs at the same moment, as "Open all bookmarks" does."""
from chromium import run_checks, wait_until


def link(letter):
    return f"/?tune=1.100.held...{letter}4-2"


def lines(tab):
    """The first notes of the tunes in the menu."""
    tab.press("Tunes")
    tab.box("[role=menu]")
    return sorted(label[0] for label in tab.texts(".tune"))


def open_together(visitor, letters):
    tabs = visitor.open_together([link("B")]) + visitor.open_together(map(link, letters))
    wait_until(lambda: len({tab.texts(".note")[0] for tab in tabs}) == 1, "the tabs agree")
    tabs[-1].press("Tunes", "Ode to Joy")
    tabs[-1].reload()
    return tabs


def links_that_are_opened_together_each_become_a_tune(browser):
    for letters in ["CDEFG", "CD"] * 3:
        with browser.visitor() as visitor:
            found = lines(open_together(visitor, letters)[-1])
            assert found == ["B", *letters], found


def one_that_is_deleted_does_not_come_back(browser):
    with browser.visitor() as visitor:
        tabs = open_together(visitor, "CDEFG")
        tabs[-1].press("Tunes", "Delete D · 1 bar", "Delete")
        for tab in tabs:
            tab.reload()
        for tab in tabs:
            assert lines(tab) == list("BCEFG")


run_checks(
    links_that_are_opened_together_each_become_a_tune,
    one_that_is_deleted_does_not_come_back,
)
