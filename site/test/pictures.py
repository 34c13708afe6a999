#!/usr/bin/env python3
"""Takes pictures of the built page, and measures what a reader could see in them."""
import collections

from chromium import run_checks


def set_scene(visitor, scheme, forced="active"):
    """Sets the colors, and selects bar 2's G chord, which has the B under it, and not the A."""
    tab = visitor.open_ode(size=(1366, 900))
    features = {"forced-colors": forced, "prefers-color-scheme": scheme}
    tab.call("Emulation.setEmulatedMedia",
             features=[{"name": name, "value": value} for name, value in features.items()])
    tab.press("Bar 2, second half: G")
    tab.finish_animations()
    return tab


def luminance(color):
    return sum(share * (part / 255) ** 2.2 for share, part in zip((0.2126, 0.7152, 0.0722), color))


def contrast(first, second):
    darker, lighter = sorted(map(luminance, (first, second)))
    return (lighter + 0.05) / (darker + 0.05)


def colors_in(picture, box):
    """Counts the colors inside a box's border."""
    return collections.Counter(picture(x, y)
                               for x in range(round(box["left"]) + 1, round(box["right"]) - 1)
                               for y in range(round(box["top"]) + 1, round(box["bottom"]) - 1))


def fill(picture, box):
    return colors_in(picture, box).most_common(1)[0][0]


def the_b_in_the_chord_looks_unlike_the_a_outside_it(browser):
    for scheme in ["light", "dark"]:
        with browser.visitor() as visitor:
            tab = set_scene(visitor, scheme)
            picture = tab.picture()
            for b, a in [tab.boxes(".note")[6:8], tab.boxes(".bill .tone")]:
                assert contrast(fill(picture, b), fill(picture, a)) >= 3, scheme


def legend(tab, picture):
    """The colors of its boxes for notes in the chord, and outside it."""
    return [picture(box["left"] + 9, box["top"] + box["height"] / 2) for box in tab.boxes(".swatch")]


def every_note_looks_like_its_own_box_in_the_legend_and_its_name_shows(browser):
    faults = set()
    for scheme, forced in [("light", "active"), ("dark", "active"), ("dark", "none")]:
        with browser.visitor() as visitor:
            tab = set_scene(visitor, scheme, forced)
            for version in ["Wistful", "Adventurous", "Plain"]:
                tab.press(version)
                tab.finish_animations()
                picture = tab.picture()
                inside, outside = legend(tab, picture)
                if contrast(inside, outside) < 3:
                    faults.add((scheme, forced, "legend"))
                for marks in [".note", ".tone:is(.bill *, .alternatives tr:nth-child(-n+6) *)"]:
                    for kind, expected in [(".belongs", inside), (":not(.belongs)", outside)]:
                        assert tab.boxes(marks + kind), marks + kind
                        for box in tab.boxes(marks + kind):
                            paper = fill(picture, box)
                            ink = max(contrast(paper, it) for it in colors_in(picture, box))
                            if contrast(paper, expected) > 1.3 or ink < 4.5:
                                faults.add((scheme, forced, marks + kind))
    assert not faults, sorted(faults)


def every_row_and_bar_line_shows_in_forced_colors(browser):
    for scheme in ["light", "dark"]:
        with browser.visitor() as visitor:
            tab = set_scene(visitor, scheme)
            tab.press("Write your own")
            tab.finish_animations()
            picture, roll = tab.picture(), tab.box("#roll")
            height = roll["height"] / 27

            # This is near the right edge, clear of the invitation and of the steps' lines.
            x = roll["right"] - 5
            for row in range(1, 27):
                edge = roll["top"] + row * height
                paper = picture(x, edge - height / 2)
                line = max(contrast(paper, picture(x, edge + offset)) for offset in (-1, 0))
                assert line >= 1.5, f"{scheme}: there's no line above row {row}"

            y = roll["top"] + 1.5 * height
            for bar in range(1, 4):
                edge = roll["left"] + bar * roll["width"] / 4
                paper = picture(edge + 5, y)
                line = max(contrast(paper, picture(edge + offset, y)) for offset in (-1, 0, 1))
                assert line >= 4.5, f"{scheme}: there's no line after bar {bar}"


def a_chord_can_be_read_in_forced_colors_while_it_is_selected_and_afterward(browser):
    for scheme in ["light", "dark"]:
        with browser.visitor() as visitor:
            tab = set_scene(visitor, scheme)
            picture = tab.picture()
            for box in tab.boxes(".chosen .symbol"):
                colors = sorted(colors_in(picture, box), key=luminance)
                assert contrast(colors[0], colors[-1]) >= 7, scheme


run_checks(
    the_b_in_the_chord_looks_unlike_the_a_outside_it,
    every_note_looks_like_its_own_box_in_the_legend_and_its_name_shows,
    every_row_and_bar_line_shows_in_forced_colors,
    a_chord_can_be_read_in_forced_colors_while_it_is_selected_and_afterward,
)
