#!/usr/bin/env python3
"""With 90 passages noted in all 999 mazes, the game still opens, changes mazes, picks and saves."""
import json

from support.browser import SAVE, Browser, becomes_true

FINGERS = "thumb index middle ring little".split()
POSES = """high_five thumbs_up peace good_luck point promise okay horns fist love_you shaka vulcan
    teacup three four waiter pinch beckon""".split()

notebook = [{"from": pose, "finger": finger} for pose in POSES for finger in FINGERS]
hiding = {"thimble": notebook[19], "puppet": notebook[53], "ring": notebook[78]}
progress = {
    "game": {"trail": FINGERS * 4, "notebook": notebook, "hiding": hiding, "pick": "puppet"},
    "record": {"wins": 12, "best": 3},
}
save = {"current": 1, "mazes": [[number, progress] for number in range(1, 1000)]}

with Browser() as browser:
    browser.press("2")
    browser.evaluate(f"void ({SAVE} = JSON.stringify({json.dumps(save)}))")
    browser.reload()
    browser.click(".notebook header button")
    rows = [f"Maze {n} · 90 of 90 passages · 12 hunts won · best 3 over par" for n in range(1, 1000)]
    assert becomes_true(lambda: browser.texts(".chooser li") == rows), "the rows are wrong"

    browser.evaluate("document.querySelector('.chooser li:last-child').scrollIntoView()")
    browser.click(".chooser li:last-child button")
    assert becomes_true(lambda: not browser.texts(".chooser")), "the dialog didn't close"
    browser.press("1")
    browser.click("[aria-label='Hunt the ring']")
    browser.reload()
    assert browser.texts(".notebook header button") == ["Maze 999"]
    assert browser.texts(".whereabouts")[0].endswith("depth 21"), "the dive wasn't saved"
    assert browser.texts("[aria-label='Hunt the ring'][aria-pressed=true]"), "the pick wasn't saved"
