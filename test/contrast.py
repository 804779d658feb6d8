#!/usr/bin/env python3
"""The Sound button stands out from what's behind it."""
import json

from support.browser import Browser

# WCAG's least ratio for an icon or a control.
LEAST_CONTRAST = 3

# A canvas does the work of reading CSS colors, and of laying one over another.
MEASURE = """selector => {
  const pixel = document.createElement('canvas').getContext('2d')
  const paint = color => { pixel.fillStyle = color; pixel.fillRect(0, 0, 1, 1) }
  const paintBehind = element => {
    if (!element) return paint('white')
    paintBehind(element.parentElement)
    paint(getComputedStyle(element).backgroundColor)
  }
  const brightness = () => {
    const [red, green, blue] =
      [...pixel.getImageData(0, 0, 1, 1).data].map(it => (it / 255) ** 2.2)
    return 0.2126 * red + 0.7152 * green + 0.0722 * blue + 0.05
  }

  return [...document.querySelectorAll(selector)].map(element => {
    paintBehind(element)
    const back = brightness()
    paint(getComputedStyle(element).color)
    const front = brightness()
    return [element.ariaLabel ?? element.textContent, Math.max(back / front, front / back)]
  })
}"""


def too_faint(browser, selector):
    measured = browser.evaluate(f"({MEASURE})({json.dumps(selector)})")
    assert measured, f"nothing matches {selector}"
    return [(name, round(ratio, 2)) for name, ratio in measured if ratio < LEAST_CONTRAST]


with Browser() as browser:
    faint = too_faint(browser, "[aria-label=Sound]")
    assert not faint, faint
