#!/usr/bin/env python3
"""Every pose, bare or wearing any treasure, has each number on a visible part of its own finger."""
import itertools
import math
from pathlib import Path

from support.browser import Browser, becomes_true
from support.game import FINGERS, current_game, read_save, write_save

# These keys visit every pose once, and pass none of the first hunt's treasures.
TOUR = "135213343213222221"

FIND_NUMBERS = (Path(__file__).parent / "support/find_numbers.js").read_text()


def faults_on_stage(browser):
    numbers = browser.evaluate(FIND_NUMBERS)
    if [number["text"] for number in numbers] != list("12345"):
        yield f"it shows {' '.join(number['text'] for number in numbers)}"

    for number in numbers:
        finger = FINGERS[int(number["text"]) - 1]
        beside = {f"{finger} outline", "sky"} if number["wearsTreasure"] else set()
        if wrong := set(number["over"]) - {finger} - beside:
            yield f"{number['text']} is over {sorted(wrong)}"

    for one, other in itertools.combinations(numbers, 2):
        if math.dist(one["middle"], other["middle"]) < 3 * one["radius"]:
            yield f"{one['text']} crowds {other['text']}"


def put_on(browser, treasure, hiding):
    save = read_save(browser)
    game = current_game(save)
    game["hiding"] = {**hiding, treasure: game["notebook"][-1]}
    write_save(browser, save, is_heard=True)
    worn = f".mist:not(:has(~ .mist)) + .hand [href='#trinket-{treasure}']"
    assert becomes_true(lambda: browser.texts(worn)), f"the hand isn't wearing the {treasure}"


with Browser() as browser:
    browser.prefer("reduced-motion", "reduce")

    # The numbers take up the most of the hand on a phone, and have the same middles on any screen.
    phone = {"width": 320, "height": 568, "deviceScaleFactor": 1, "mobile": False}
    browser.call("Emulation.setDeviceMetricsOverride", **phone)
    poses, faults = set(), []
    for key in TOUR:
        browser.press(key)
        assert becomes_true(lambda: browser.texts(".signpost")), "the camera didn't land"
        [pose] = browser.texts(".whereabouts strong")
        poses.add(pose)
        hiding = current_game(read_save(browser))["hiding"]
        for treasure in [None, "thimble", "puppet", "ring"]:
            if treasure:
                put_on(browser, treasure, hiding)
            faults += [f"{pose}, {treasure or 'bare'}: {it}" for it in faults_on_stage(browser)]

    assert len(poses) == 18, poses
    assert not faults, "\n".join([f"{len(faults)} faults", *faults])
