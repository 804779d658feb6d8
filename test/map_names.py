#!/usr/bin/env python3
"""Nothing that an arrow or the trail paints on the map lies over a pose's name."""
from support.browser import Browser, becomes_true
from support.game import EVERY_PASSAGE, current_game, open_save, read_save

# This tries each of the map's units in a name's box, which is taller than its letters.
COVERED_NAMES = """[...document.querySelectorAll('.spot .name')].filter(name => {
  const box = name.getBBox(), toScreen = name.getScreenCTM()
  for (let x = box.x; x <= box.x + box.width; x++) {
    for (let y = box.y; y <= box.y + box.height; y++) {
      const point = new DOMPoint(x, y).matrixTransform(toScreen)
      if (document.elementsFromPoint(point.x, point.y).some(it => it.closest('.arrow'))) return true
    }
  }
}).map(name => name.textContent)"""

# No one trail can take every passage, so this paints it along them all.
TRAIL_EVERYWHERE = """document.querySelectorAll('.shaft').forEach(shaft => {
  const trail = shaft.cloneNode()
  trail.setAttribute('class', 'highlight')
  shaft.before(trail)
})"""

with Browser() as browser:
    browser.prefer("reduced-motion", "reduce")
    browser.press("1")
    open_save(browser, {"current": 7, "mazes": []})
    browser.press("1")
    assert becomes_true(lambda: browser.texts(".highlight")), "there's no trail"
    assert "High Five" in browser.texts(".spot .name")
    assert not (covered := browser.evaluate(COVERED_NAMES)), f"after one dive: {covered}"

    hiding = current_game(read_save(browser))["hiding"]
    for number in [1, 7, 235, 999]:
        progress = {"game": {"notebook": EVERY_PASSAGE, "hiding": hiding}}
        open_save(browser, {"current": number, "mazes": [[number, progress]]})
        assert len(browser.texts(".spot .name")) == 18, "the map isn't full"
        browser.evaluate(TRAIL_EVERYWHERE)
        assert not (covered := browser.evaluate(COVERED_NAMES)), f"in Maze {number}: {covered}"
