#!/usr/bin/env python3
"""The hand, the hunt and the notebook outlast a browser that's killed."""
import time

from support.browser import Browser, becomes_true

PROGRESS = ".whereabouts, .errand h2, .score, .tally"

with Browser() as browser:
    # This wins the first hunt, at a person's pace.
    for key in "23534114132124":
        browser.press(key)
        time.sleep(1)

    time.sleep(3)
    before = browser.texts(PROGRESS)
    assert "You found all three!" in before, before

    browser.kill()
    browser.start()
    is_kept = becomes_true(lambda: browser.texts(PROGRESS) == before)
    assert is_kept, f"{before} came back as {browser.texts(PROGRESS)}"
