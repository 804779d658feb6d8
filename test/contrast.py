#!/usr/bin/env python3
"""Every button and line of text stands out from what's behind it, and so does a one-way arrow
from the others."""
import json
import time

from support.browser import Browser, becomes_true
from support.game import KEYS_TO_PAR

# WCAG's least ratio for an icon or a control.
LEAST_CONTRAST = 3

# A canvas does the work of reading CSS colors, and of laying one over another.
MEASURE = """selector => {
  const pixel = document.createElement('canvas').getContext('2d')
  const paint = color => { pixel.fillStyle = color; pixel.fillRect(0, 0, 1, 1) }
  const paintBehind = element => {
    if (!element) return paint('white')
    paintBehind(element.parentElement)
    paint(getComputedStyle(element).backgroundColor)
  }
  const brightness = () => {
    const [red, green, blue] =
      [...pixel.getImageData(0, 0, 1, 1).data].map(it => (it / 255) ** 2.2)
    return 0.2126 * red + 0.7152 * green + 0.0722 * blue + 0.05
  }

  return [...document.querySelectorAll(selector)].map(element => {
    paintBehind(element)
    const back = brightness()
    paint(getComputedStyle(element).color)
    const front = brightness()
    return [element.ariaLabel ?? element.textContent, Math.max(back / front, front / back)]
  })
}"""


def too_faint(browser, selector):
    measured = browser.evaluate(f"({MEASURE})({json.dumps(selector)})")
    assert measured, f"nothing matches {selector}"
    return [(name, round(ratio, 2)) for name, ratio in measured if ratio < LEAST_CONTRAST]


def check(browser, screen):
    # Colors fade from one state to the next.
    time.sleep(1.5)

    # The trail's buttons hold only a portrait, which has colors of its own.
    faint = too_faint(browser, "button:enabled:not(.trail *), h1, h2, p")
    assert not faint, f"{screen}: {faint}"


def check_one_way_arrows(browser):
    def widths(arrows):
        shafts = f"[...document.querySelectorAll('{arrows} .shaft')]"
        return browser.evaluate(f"{shafts}.map(it => parseFloat(getComputedStyle(it).strokeWidth))")

    assert min(widths(".one-way")) > 2 * max(widths(".arrow:not(.one-way)")), "only color differs"


for scheme in ["light", "dark"]:
    with Browser() as browser:
        browser.prefer("color-scheme", scheme)
        browser.click("[aria-label='Hunt the ring']")
        assert becomes_true(lambda: browser.texts(".shelf [aria-pressed=true]")), "nothing's picked"
        for screen, keys in [
            ("the Schoolyard", ""),
            ("the Rock Show", KEYS_TO_PAR[:5]),
            ("a win in the Tea Party", KEYS_TO_PAR[5:]),
            ("the help", "?"),
        ]:
            for key in keys:
                browser.press(key)
            check(browser, f"{screen}, {scheme}")

        browser.evaluate("document.querySelector('[aria-label=Sound]').click()")
        check(browser, f"no sound, {scheme}")
        check_one_way_arrows(browser)

        browser.evaluate("document.querySelector('.help .primary').click()")
        browser.evaluate("document.querySelector('.notebook header button').click()")
        check(browser, f"the mazes, {scheme}")
        assert browser.texts(".chooser li"), "the mazes' dialog didn't open"
