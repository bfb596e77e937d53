#!/usr/bin/env python3
"""Watches the built program's replay as a viewer would, and compares it with the printed results."""
import math
import os
import re
import subprocess
import xml.etree.ElementTree as xml

DAWN, DUSK, LAST = 4, 148, 160
CENTERS = {"west": (314, 396), "east": (886, 396)}
COUNTS = {"#whorl": 1, "#parting": -1, "#great": 2}


def tag(element):
    return element.tag.split("}")[1]


def numbers(text):
    return [float(number) for number in re.findall(r"-?[\d.]+", text)]


def track(element):
    """An element's animated transform, for each tick."""
    animation = next(child for child in element if tag(child) == "animateTransform")
    return [numbers(value) for value in animation.get("values").split(";")]


def visible(element, tick):
    """Yields the element and all that's inside it, unless it's hidden at this tick."""
    for child in element:
        if child.get("attributeName") == "display":
            cues = zip(child.get("keyTimes").split(";"), child.get("values").split(";"))
            if [value for time, value in cues if round(float(time) * LAST) <= tick][-1] == "none":
                return
    yield element
    for child in element:
        yield from visible(child, tick)


def shortest(degrees):
    return (degrees + 180) % 360 - 180


class Replay:
    def __init__(self, path):
        self.parts = {element.get("id"): element for element in xml.parse(path).iter()}
        self.dashes = [(numbers(root.get("transform")), track(root[0])) for root in self.parts["fur"]]

    def shown(self, part, kind, tick):
        return [each for each in visible(self.parts[part], tick) if tag(each) == kind]

    def tufts(self, tick):
        return [(numbers(use.get("transform")), COUNTS[use.get("href")])
                for use in self.shown("tufts", "use", tick)]

    def winding(self, center, radius, tick):
        """How many times the dashes turn around, along a ring.

        The ring steps further than from a hair to its neighbor. So about one in 10,000 miscounts at
        the sharp edge of a stroke, where rings a few pixels to either side are right.
        """
        ring = sorted((math.atan2(at[1] - center[1], at[0] - center[0]), turns[tick][0])
                      for at, turns in self.dashes if abs(math.dist(at, center) - radius) < 14)
        return round(sum(shortest(ring[i][1] - ring[i - 1][1]) for i in range(len(ring))) / 360)


def check_tufts_match_the_dashes(replay):
    rings = 0
    for tick in range(LAST + 1):
        tufts = replay.tufts(tick)
        assert sum(count for _, count in tufts) == 2, tick
        for center in CENTERS.values():
            for radius in (110, 220):
                # A ring that passes through a cowlick has no winding to speak of. The great
                # cowlick's eyes may be some 60 pixels from its tuft.
                if all(abs(math.dist(at, center) - radius) > 40 * abs(count) for at, count in tufts):
                    inside = sum(count for at, count in tufts if math.dist(at, center) < radius)
                    assert replay.winding(center, radius, tick) == inside, (tick, center, radius)
                    rings += 1
    assert rings > 2 * LAST


def check_strokes_turn_the_dashes(replay):
    """The dash under the middle of a firm stroke ends up lying the way that the keeper went."""
    errors = []
    for turn in range(36):
        path = track(replay.parts["east" if turn % 2 else "west"])
        tick = DAWN + 4 * turn + 2
        start, end = path[tick - 1], path[tick + 1]
        if math.dist(start, end) > 60:
            _, turns = min(replay.dashes, key=lambda dash: math.dist(dash[0], path[tick]))
            way = math.degrees(math.atan2(end[1] - start[1], end[0] - start[0]))
            errors.append(abs(shortest(turns[tick + 1][0] - way)))

    # One stroke doesn't always overcome hair that's firmly set the other way.
    assert len(errors) >= 15 and sorted(errors)[len(errors) // 2] < 15, errors


def check_score_and_ending(replay, printed):
    scores = re.findall(r"(\*?)(\d+)-(\d+)(\*?)", printed)
    closest = min(abs(int(west) - int(east)) for _, west, east, _ in scores)
    names = re.search(r"was (\w+) \(west\) against (\w+) \(east\)", printed).groups()
    words = [text.text for text in replay.shown("scoreboard", "text", LAST)]
    minutes = []
    for name, center in zip(names, CENTERS.values()):
        smooth = 5 * sum(all(math.dist(at, center) > 257 for at, _ in replay.tufts(tick))
                         for tick in range(DAWN + 1, DUSK + 1))
        assert f"{name} · {smooth // 60}h {smooth % 60:02}m smooth" in words, (name, smooth, words)
        minutes.append(smooth)
    assert abs(minutes[0] - minutes[1]) == closest
    assert f"{minutes[0]}-{minutes[1]}" in printed and "18:00" in words

    winner = re.search(r"(\w+) won", printed).group(1)
    for name, half in zip(names, CENTERS):
        poses = {group.get("class") for group in replay.shown(half, "g", LAST)} - {None}
        assert poses == {"cheering" if name == winner else "sitting"}
        if name != winner:
            seat = track(replay.parts[half])[LAST]
            assert any(math.dist(seat, at) < 70 for at, _ in replay.tufts(LAST))


# The whole field, a tie on time, a rout, and curved strokes.
for arguments in ([], ["--seed", "4"], ["wisp", "sage"], ["doodle", "mary"]):
    printed = subprocess.check_output([os.environ["PROGRAM"], *arguments], text=True)
    replay = Replay("cowlick.svg")
    check_tufts_match_the_dashes(replay)
    check_strokes_turn_the_dashes(replay)
    check_score_and_ending(replay, printed)
