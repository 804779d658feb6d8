#!/usr/bin/env python3
"""With the sound on, each move's note reaches the speakers. With it off, nothing does."""
from functools import partial
from pathlib import Path

from support.browser import Browser, becomes_true

HERTZ = {"thumb": 392, "index": 440, "middle": 493.88, "ring": 587.33, "little": 659.26}

# A note's strength is a share of the most that the speakers can give.
FAINTEST_HEARD = 0.002

# Each move changes one of these.
SHOWN = ".whereabouts, .errand h2"

RECORDER = (Path(__file__).parent / "support/recorder.js").read_text()


def start_recording(browser):
    browser.call("Page.enable")
    browser.call("Page.addScriptToEvaluateOnNewDocument", source=RECORDER)
    browser.reload()


def expect_notes(browser, moves, wanted):
    """Makes each move, which is a key or a function, and checks the notes that each one played.
    A recording can only be played back once, so this ends with a reload."""
    for number, move in enumerate(moves):
        assert becomes_true(lambda: browser.texts(".signpost")), "the camera didn't land"
        browser.evaluate(f"recorder.move = {number}")
        before = browser.texts(SHOWN)
        if callable(move):
            move()
        else:
            browser.press(move)
        assert becomes_true(lambda: browser.texts(SHOWN) != before), f"{move} did nothing"

    takes = browser.evaluate("recorder.playBack()")
    played = [[round(note["hertz"], 3) for note in take["notes"]] for take in takes]
    assert played == wanted, f"it played {played}, and not {wanted}"
    for take in takes:
        assert take["notes"] or take["isSilent"], "there's a sound, though there's no note"
        for note in take["notes"]:
            assert note["strength"] > FAINTEST_HEARD, f"this doesn't reach the speakers: {note}"

    browser.reload()


with Browser() as browser:
    start_recording(browser)
    expect_notes(browser, ["2", "3", "Backspace"], [[440], [493.88], [246.94]])

    zoom_out = partial(browser.click, ".back")
    for finger, hertz in HERTZ.items():
        dive = partial(browser.click, f".tile[data-finger={finger}]")
        expect_notes(browser, [dive, zoom_out], [[hertz], [hertz / 2]])

    # A browser allows no sound until there's been a click or a key, so the wheel can't go first.
    on_stage = [
        partial(browser.click, ".signpost [data-finger=little] circle"),
        partial(browser.scroll, ".signpost [data-finger=thumb] circle", -300),
        partial(browser.scroll, ".stage", 300),
    ]
    expect_notes(browser, on_stage, [[659.26], [392], [196]])

    # A jump back plays one note, for the first finger of those that it undoes.
    to_peace = partial(browser.click, "[aria-label='Peace, at depth 1']")
    expect_notes(browser, [to_peace, "1", "0"], [[329.63], [392], [220]])

with Browser() as browser:
    start_recording(browser)
    browser.click("[aria-label=Sound]")
    expect_notes(browser, ["2", "3", "5", "Backspace", "0"], [[]] * 5)
    assert browser.texts(".shelf .found"), "the thimble wasn't found"
    expect_notes(browser, ["1"], [[]])

    # Once the sound is back on, finding the puppet plays its finger's note and then a fanfare.
    expect_notes(browser, "23411", [[]] * 5)
    browser.click("[aria-label=Sound]")
    expect_notes(browser, ["4"], [[587.33] + [2 * hertz for hertz in HERTZ.values()]])

# Changing mazes plays nothing, whether she types a number or picks a row.
with Browser() as browser:

    def type_235():
        browser.click(".notebook header button")
        assert becomes_true(lambda: browser.texts(".chooser input:focus")), "there's no field"
        for key in "235":
            browser.press(key, text=key)
        browser.click(".chooser form button")

    def pick_first_row():
        assert browser.texts(".notebook header button") == ["Maze 235"]
        browser.click(".notebook header button")
        assert becomes_true(lambda: browser.texts(".chooser li")), "there are no rows"
        browser.click(".chooser li button")

    start_recording(browser)
    thimble = [659.26] + [2 * hertz for hertz in HERTZ.values()]
    expect_notes(browser, [*"235", type_235, pick_first_row], [[440], [493.88], thimble, [], []])

# Nor does making a pick, replacing it or clearing it.
with Browser() as browser:
    ring = partial(browser.click, "[aria-label='Hunt the ring']")
    puppet = partial(browser.click, "[aria-label='Hunt the puppet']")
    start_recording(browser)
    expect_notes(browser, [ring, puppet, puppet, "2", ring], [[], [], [], [440], []])
