#!/usr/bin/env python3
"""Takes pictures of the built page, and measures what a reader could see in them."""
import collections

from chromium import run_checks


def open_ode(visitor, scheme, forced="active"):
    """Selects the G chord of bar 2, which has the B under it, and not the A."""
    tab = visitor.open(size=(1366, 900))
    features = {"forced-colors": forced, "prefers-color-scheme": scheme}
    tab.call("Emulation.setEmulatedMedia",
             features=[{"name": name, "value": value} for name, value in features.items()])
    tab.press("Tunes", "Ode to Joy", "Bar 2, second half: G")
    tab.finish_animations()
    return tab


def luminance(color):
    return sum(share * (part / 255) ** 2.2 for share, part in zip((0.2126, 0.7152, 0.0722), color))


def contrast(first, second):
    darker, lighter = sorted(map(luminance, (first, second)))
    return (lighter + 0.05) / (darker + 0.05)


def colors_in(picture, box):
    """Counts the colors inside a box's border."""
    return collections.Counter(picture(x, y)
                               for x in range(round(box["left"]) + 1, round(box["right"]) - 1)
                               for y in range(round(box["top"]) + 1, round(box["bottom"]) - 1))


def fill(picture, box):
    return colors_in(picture, box).most_common(1)[0][0]


def the_b_in_the_chord_looks_unlike_the_a_outside_it(browser):
    for scheme in ["light", "dark"]:
        with browser.visitor() as visitor:
            tab = open_ode(visitor, scheme)
            picture = tab.picture()
            for b, a in [tab.boxes(".note")[6:8], tab.boxes(".bill .tone")]:
                assert contrast(fill(picture, b), fill(picture, a)) >= 3, scheme


run_checks(
    the_b_in_the_chord_looks_unlike_the_a_outside_it,
)
