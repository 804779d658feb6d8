#!/usr/bin/env python3
"""With 90 passages noted in all 999 mazes, the game still opens, changes mazes, picks and saves."""
from support.browser import Browser, becomes_true
from support.game import EVERY_PASSAGE, FINGERS, open_save

hiding = {"thimble": EVERY_PASSAGE[19], "puppet": EVERY_PASSAGE[53], "ring": EVERY_PASSAGE[78]}
progress = {
    "game": {"trail": FINGERS * 4, "notebook": EVERY_PASSAGE, "hiding": hiding, "pick": "puppet"},
    "record": {"wins": 12, "best": 3},
}
save = {"current": 1, "mazes": [[number, progress] for number in range(1, 1000)]}

with Browser() as browser:
    browser.press("2")
    open_save(browser, save)
    browser.click(".notebook header button")
    rows = [f"Maze {n} · 90 of 90 passages · 12 hunts won · best 3 over par" for n in range(1, 1000)]
    assert becomes_true(lambda: browser.texts(".chooser li") == rows), "the rows are wrong"

    browser.evaluate("document.querySelector('.chooser li:last-child').scrollIntoView()")
    browser.click(".chooser li:last-child button")
    assert becomes_true(lambda: not browser.texts(".chooser")), "the dialog didn't close"
    browser.press("1")
    browser.click("[aria-label='Hunt the ring']")
    browser.reload()
    assert browser.texts(".notebook header button") == ["Maze 999"]
    assert browser.texts(".whereabouts")[0].endswith("depth 21"), "the dive wasn't saved"
    assert browser.texts("[aria-label='Hunt the ring'][aria-pressed=true]"), "the pick wasn't saved"
