#!/usr/bin/env python3
"""The hand, the hunt and the notebook outlast a browser that's killed, and aren't called lost."""
import time

from support.browser import Browser, becomes_true
from support.game import KEYS_TO_PAR, open_save

PROGRESS = ".whereabouts, .errand h2, .score, .tally"
NOTICE = ".toast[data-kind=warning]"

with Browser() as browser:
    # This wins the first hunt, at a person's pace.
    for key in KEYS_TO_PAR:
        browser.press(key)
        time.sleep(1)

    time.sleep(3)
    before = browser.texts(PROGRESS)
    assert "You found all three!" in before, before

    browser.kill()
    browser.start()
    is_kept = becomes_true(lambda: browser.texts(PROGRESS) == before)
    assert is_kept, f"{before} came back as {browser.texts(PROGRESS)}"

# A crash can put back a damaged save for a moment, until the good one that replaced it is recovered.
with Browser() as browser:
    browser.press("2")
    open_save(browser, "damaged")
    assert becomes_true(lambda: browser.texts(NOTICE)), "there's no notice of a damaged save"

    # The damage has time to reach the disk, and the move only reaches the copy that's recovered.
    time.sleep(10)
    browser.press("4")
    time.sleep(3)
    before = browser.texts(PROGRESS)

    browser.kill()
    browser.start()
    assert becomes_true(lambda: browser.texts(PROGRESS) == before), browser.texts(PROGRESS)
    time.sleep(1)
    assert not browser.texts(NOTICE), "the notice came back after a good game was saved"
