#!/usr/bin/env python3
"""Every pose, bare or wearing any treasure, has each number on a visible part of its own finger."""
import itertools
import json
import math
from pathlib import Path

from support.browser import SAVE, Browser, becomes_true

FINGERS = ["thumb", "index", "middle", "ring", "little"]

# These keys visit every pose once, and pass none of the first hunt's treasures.
TOUR = "135213343213222221"

FIND_NUMBERS = (Path(__file__).parent / "support/find_numbers.js").read_text()


def faults_on_stage(browser):
    numbers = browser.evaluate(FIND_NUMBERS)
    if [number["text"] for number in numbers] != list("12345"):
        yield f"it shows {' '.join(number['text'] for number in numbers)}"

    for number in numbers:
        finger = FINGERS[int(number["text"]) - 1]
        beside = {f"{finger} outline", "sky"} if number["wearsTreasure"] else set()
        if wrong := set(number["over"]) - {finger} - beside:
            yield f"{number['text']} is over {sorted(wrong)}"

    for one, other in itertools.combinations(numbers, 2):
        if math.dist(one["middle"], other["middle"]) < 3 * one["radius"]:
            yield f"{one['text']} crowds {other['text']}"


def current_game(save):
    return dict(save["mazes"])[save["current"]]["game"]


def put_on(browser, treasure, hiding):
    save = json.loads(browser.evaluate(SAVE))
    game = current_game(save)
    game["hiding"] = {**hiding, treasure: game["notebook"][-1]}

    # The page hears a frame's write as another tab's, which is far quicker than a reload.
    browser.evaluate(f"frames[0].{SAVE} = {json.dumps(json.dumps(save))}")
    worn = f".mist:not(:has(~ .mist)) + .hand [href='#trinket-{treasure}']"
    assert becomes_true(lambda: browser.texts(worn)), f"the hand isn't wearing the {treasure}"


with Browser() as browser:
    no_motion = {"name": "prefers-reduced-motion", "value": "reduce"}
    browser.call("Emulation.setEmulatedMedia", features=[no_motion])

    # The numbers take up the most of the hand on a phone, and have the same middles on any screen.
    phone = {"width": 320, "height": 568, "deviceScaleFactor": 1, "mobile": False}
    browser.call("Emulation.setDeviceMetricsOverride", **phone)
    browser.evaluate("document.head.append(document.createElement('iframe'))")
    poses, faults = set(), []
    for key in TOUR:
        browser.press(key)
        assert becomes_true(lambda: browser.texts(".signpost")), "the camera didn't land"
        [pose] = browser.texts(".whereabouts strong")
        poses.add(pose)
        hiding = current_game(json.loads(browser.evaluate(SAVE)))["hiding"]
        for treasure in [None, "thimble", "puppet", "ring"]:
            if treasure:
                put_on(browser, treasure, hiding)
            faults += [f"{pose}, {treasure or 'bare'}: {it}" for it in faults_on_stage(browser)]

    assert len(poses) == 18, poses
    assert not faults, "\n".join([f"{len(faults)} faults", *faults])
