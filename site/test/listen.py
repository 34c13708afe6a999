#!/usr/bin/env python3
"""Plays tunes on the built page in Chromium, and measures the samples that reach the speakers.

A page test can't do this, since its own lines run outside the browser.
"""
import array
import base64
import cmath
import json
import math
import pathlib

from chromium import run_checks

RATE = 44100
RECORDER = pathlib.Path(__file__).with_name("record.js").read_text()

# The player starts the loop this many seconds after Play is pressed.
LEAD_IN = 0.03


def record(browser, tune, seconds, presses=((0, "Play"),)):
    """Opens a tune's link, presses buttons at these times, and returns the left and right sound."""
    plan = json.dumps({"rate": RATE, "seconds": seconds, "presses": presses})
    with browser.visitor() as visitor:
        tab = visitor.open_after(f"{RECORDER}\nrecording = record({plan})", f"/?tune={tune}")
        samples = array.array("f", base64.b64decode(tab.run("recording")))
    assert len(samples) == 2 * RATE * seconds
    return samples[:RATE * seconds], samples[RATE * seconds:]


def between(sound, start, end):
    """The samples between two times, in seconds since the loop began."""
    return sound[round((LEAD_IN + start) * RATE):round((LEAD_IN + end) * RATE)]


def loudness(sound):
    return math.sqrt(sum(sample * sample for sample in sound) / len(sound))


def strengths(sound, pitches):
    """The amplitude of each of these MIDI pitches, by a Fourier transform with a Hann window."""
    faded = [sample * math.sin(math.pi * i / len(sound)) ** 2 for i, sample in enumerate(sound)]
    found = {}
    for pitch in pitches:
        turn, total = cmath.rect(1, math.tau * 440 * 2 ** ((pitch - 69) / 12) / RATE), 0
        for sample in faded:
            total = total * turn + sample
        found[pitch] = 4 * abs(total) / len(sound)
    return found


def strongest(sound, pitches):
    found = strengths(sound, pitches)
    return max(found, key=found.get)


def every_pitch_of_the_roll_sounds_in_tune(browser):
    letters = "C Cs D Ds E F Fs G Gs A As B".split()

    # The tune leaps, so that no note is measured in the echo of its neighbor.
    pitches = [55 + 7 * i % 27 for i in range(27)]
    tune = "_".join(f"{letters[pitch % 12]}{pitch // 12 - 1}-1" for pitch in pitches)
    sound, _ = record(browser, f"4.75.silent...{tune}", 11)
    for i, pitch in enumerate(pitches):
        note = between(sound, 0.4 * i + 0.1, 0.4 * i + 0.35)
        heard = strongest(note, [*range(43, 94), pitch - 0.1, pitch + 0.1])
        assert heard == pitch, f"{pitch} sounds as {heard}"


def notes_start_and_end_on_time(browser):
    # Each eighth lasts a quarter of a second, so the loop comes round after four.
    for sound in record(browser, "2.120.silent...C4-2_C4-2_r-2_G4-6_r-3_E5-1", 5):
        rhythm = ""
        for eighth in range(19):
            before = loudness(between(sound, eighth / 4 - 0.015, eighth / 4))
            after = loudness(between(sound, eighth / 4 + 0.015, eighth / 4 + 0.03))
            later = loudness(between(sound, eighth / 4 + 0.15, eighth / 4 + 0.2))
            if later > 0.05:
                rhythm += "x" if after > 1.3 * before else "-"
            else:
                rhythm += "." if later < 0.01 else "?"
        assert rhythm == "x-x-..x-----...xx-x", rhythm


def a_note_sounds_the_same_each_time(browser):
    sound, _ = record(browser, "1.120.silent...C4-2_r-2_C4-2", 6)
    levels = [strengths(between(sound, i + 0.15, i + 0.4), [60])[60] for i in range(6)]
    assert max(levels) < 1.05 * min(levels), levels


def each_kind_of_chord_sounds_its_own_notes_and_no_others(browser):
    # These are C, Am, G7, Fmaj7, Dm7, Em6, A♭sus4, Bdim and C♯m7♭5, in the order of a link's kinds.
    chords = [[0, 4, 7], [9, 0, 4], [7, 11, 2, 5], [5, 9, 0, 4], [2, 5, 9, 0], [4, 7, 11, 1],
              [8, 1, 3], [11, 2, 5], [1, 4, 7, 11]]
    pins = "_".join(f"{i}-{12 * i + notes[0]}" for i, notes in enumerate(chords))
    sound, _ = record(browser, f"5.120.held.0.{pins}.", 9)
    for i, notes in enumerate(chords):
        found = strengths(between(sound, i + 0.3, i + 0.9), range(40, 65))
        heard = [pitch for pitch in found if found[pitch] > 0.03]
        assert {pitch % 12 for pitch in heard} == set(notes), f"{notes} sounds as {heard}"
        assert heard[0] % 12 == notes[0], f"{notes} has {heard[0]} in the bass"
        assert all(found[pitch] < 0.01 for pitch in found if pitch % 12 not in notes), found


def the_melody_is_heard_over_each_version(browser):
    tune = "4.120.flowing...F4-2_F4-2_C5-2_C5-2_D5-2_D5-2_C5-4_As4-2_As4-2_A4-2_A4-2_G4-2_G4-2_F4-4"
    sound, _ = record(browser, tune, 8, [(0, "Play"), (2.5, "Wistful"), (5.5, "Adventurous")])
    beats = [between(sound, i / 2 + 0.1, i / 2 + 0.3) for i in range(16)]
    melody = [strongest(beat, range(53, 82)) for beat in beats]
    assert melody == [65, 65, 72, 72, 74, 74, 72, 72, 70, 70, 69, 69, 67, 67, 65, 65], melody

    # The chords are F F B♭ from the plain version, Cm Gm Dm from the next, and then Edim and an F.
    bass = [strongest(between(sound, i + 0.3, i + 0.9), range(40, 52)) for i in range(8)]
    assert bass == [41, 41, 46, 48, 43, 50, 40, 41], bass


def the_busiest_sound_is_clean_and_stop_ends_it(browser):
    for sound in record(browser, "1.180.held..." + "G3-1_" * 8, 5, [(0, "Play"), (3.3, "Stop")]):
        peak = max(map(abs, sound))
        assert 0.3 < peak < 1, f"the peak is {peak}"
        drift = sum(between(sound, 0, 3)) / (3 * RATE)
        assert abs(drift) < 0.001, f"the wave is off center by {drift}"

        # A chord was due just after Stop, and had been handed over. Only the room's echo is left.
        playing = loudness(between(sound, 2, 3))
        assert loudness(between(sound, 3.45, 3.6)) < playing / 10, "it plays on after Stop"
        assert loudness(between(sound, 4.7, 4.9)) < playing / 1000, "the echo doesn't die away"


def a_held_note_ends_when_its_tune_is_closed(browser):
    # The new tune's chords are in C major, so they have no C sharp.
    sound, _ = record(browser, "2.50.silent...Cs4-16", 3, [(0, "Play"), (1, "Write your own")])
    before, after = (strengths(between(sound, at, at + 0.5), [61])[61] for at in (0.4, 2.2))
    assert after < before / 50, f"it was {before}, and is still {after}"


def a_held_note_ends_with_a_loop_that_is_shortened(browser):
    # The loop now comes round after two seconds, to a second's rest, and then the note again.
    sound, _ = record(browser, "2.120.silent...r-4_G4-12", 4, [(0, "Play"), (1.3, "Remove a bar")])
    held, rest, again = (loudness(between(sound, at, at + 0.3)) for at in (1.6, 2.6, 3.1))
    assert held > 0.05 and rest < 0.01 and again > 0.05, (held, rest, again)


def a_held_note_and_its_chord_go_on_in_the_new_key(browser):
    # Each eighth lasts 0.6 seconds. The G over C major is an A flat over D flat from the second.
    sound, _ = record(browser, "1.50.held.0.0-0.G4-8", 3, [(0, "Play"), (0.2, "Transpose up")])
    old, new = [48, 55, 64, 67], [49, 53, 56, 61, 68]
    before, after = (strengths(between(sound, at, at + 0.4), old + new) for at in (0.1, 1.8))
    assert all(before[pitch] > 0.03 and after[pitch] < 0.01 for pitch in old), (before, after)
    assert all(before[pitch] < 0.01 and after[pitch] > 0.02 for pitch in new), (before, after)


def stop_ends_the_old_key_as_well_as_the_new(browser):
    # The new key is due at 1.2 seconds, and has been handed over when Stop is pressed.
    presses = [(0, "Play"), (0.8, "Transpose up"), (1.1, "Stop")]
    transposed, _ = record(browser, "1.50.held.0.0-0.G4-8", 2, presses)
    untouched, _ = record(browser, "1.50.held.0.0-0.G4-8", 2, [presses[0], presses[2]])
    difference = max(abs(a - b) for a, b in zip(transposed, untouched))
    assert difference < 0.002, difference


run_checks(
    every_pitch_of_the_roll_sounds_in_tune,
    notes_start_and_end_on_time,
    a_note_sounds_the_same_each_time,
    each_kind_of_chord_sounds_its_own_notes_and_no_others,
    the_melody_is_heard_over_each_version,
    the_busiest_sound_is_clean_and_stop_ends_it,
    a_held_note_ends_when_its_tune_is_closed,
    a_held_note_ends_with_a_loop_that_is_shortened,
    a_held_note_and_its_chord_go_on_in_the_new_key,
    stop_ends_the_old_key_as_well_as_the_new,
)
