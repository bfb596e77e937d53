#!/usr/bin/env python3
"""Watches the built program's replay as a viewer would, and compares it with the printed results.

The numbers here repeat the program's on purpose, so that a slip in one doesn't change the other.
"""
import functools
import math
import os
import re
import subprocess
import xml.etree.ElementTree as xml

# The film's clock counts ticks. Each is one leg of a stroke, and five minutes of the day.
DAWN, DUSK, LAST = 4, 148, 160
TICK_SECONDS = 0.35
STROKES, LEGS_PER_STROKE = 36, 4

# Places and lengths are in pixels.
CENTERS = {"west": (314, 396), "east": (886, 396)}
MAP_RADIUS = 256
FRINGE_RADIUS = MAP_RADIUS + 24  # The hairs around the rim end here, and only a halo goes further.
ELBOW_ROOM = 66  # How far to the side of the tuft's root the loser sits.

COUNTS = {"#whorl": 1, "#parting": -1, "#great": 2}
NOUNS = {2: "great cowlick", 1: "whorl", -1: "parting"}
RESIDENT_COLORS = {"Esther": "#ffc933", "Chase": "#ff6b5e", "Echo": "#52c7ff", "Wisp": "#e3d5ff",
                   "Mary": "#ff8ad8", "Doodle": "#9be564", "Sage": "#3ee0c0"}
ORANGE, VIOLET = "#ff8a1f", "#9078ff"  # A guest wears one of these.
NOBODYS_COLOR = "#4a3f75"  # For a cell of the strip that neither keeper scored.
ALL_COLORS = {*RESIDENT_COLORS.values(), ORANGE, VIOLET, NOBODYS_COLOR}
GUESTS = """
keeper Nora: mows, unless she's winning
  tufted behind: firm -40 0 to 40 0 at tuft
  ahead: like echo
  always: firm -60 30 to 60 30, light 60 -30 to -60 -30
keeper WWWWWWWWWW: WWWWWWWWWW  </text> & 'é' WWWWWWWWWWWWWWWWWWW
  always: firm 0 -100 to 0 100, like doodle
"""

# Each run's arguments, and the colors that its guests should wear.
RUNS = [
    ([], {}),                  # The whole field.
    (["--seed", "4"], {}),     # A tie on time, which the east wins.
    (["--seed", "21"], {}),    # One that the west wins.
    (["wisp", "sage"], {}),    # A rout.
    (["doodle", "mary"], {}),  # Curved strokes.
    (["--guests", "guests.txt", "nora", "sage"], {"Nora": ORANGE}),
    (["--guests", "guests.txt", "nora", "wwwwwwwwww"], {"WWWWWWWWWW": ORANGE, "Nora": VIOLET}),
]


def tag(element):
    return element.tag.split("}")[1]


def numbers(text):
    return [float(number) for number in re.findall(r"-?[\d.]+", text)]


def track(element):
    """An element's animated transform, for each tick."""
    animation = next(child for child in element if tag(child) == "animateTransform")
    return [numbers(value) for value in animation.get("values").split(";")]


def value_at(animation, tick):
    """The value of the last cue that has come by this tick."""
    cues = zip(animation.get("keyTimes").split(";"), animation.get("values").split(";"))
    return [value for time, value in cues if round(float(time) * LAST) <= tick][-1]


def visible(element, tick):
    """Yields the element and all that's inside it, unless it's hidden at this tick."""
    for child in element:
        if child.get("attributeName") == "display" and value_at(child, tick) == "none":
            return
    yield element
    for child in element:
        yield from visible(child, tick)


def shortest(degrees):
    return (degrees + 180) % 360 - 180


class Results:
    """What a run printed about its closest match. Names and colors are looked up by half."""

    def __init__(self, printed, guest_colors):
        self.printed = printed
        *_, pairing, self.verdict, _ = printed.splitlines()
        self.names = re.search(r"was (?P<west>\w+) \(west\) against (?P<east>\w+) \(east\)", pairing).groupdict()
        self.colors = {half: (RESIDENT_COLORS | guest_colors)[name] for half, name in self.names.items()}
        [self.winner] = [half for half, name in self.names.items() if f"{name} won" in self.verdict]
        [self.loser] = CENTERS.keys() - {self.winner}


class Replay:
    def __init__(self, path):
        self.svg = xml.parse(path).getroot()
        self.layers = self.svg[-1]
        self.parts = {element.get("id"): element for element in self.svg.iter()}
        self.dashes = [(numbers(root.get("transform")), track(root[0])) for root in self.parts["fur"]]

    def shown(self, part, kind, tick):
        return [each for each in visible(self.parts[part], tick) if tag(each) == kind]

    @functools.cache
    def tufts(self, tick):
        return [(numbers(use.get("transform")), COUNTS[use.get("href")])
                for use in self.shown("tufts", "use", tick)]

    def is_smooth(self, half, tick):
        # A tuft on the border may be rounded to just outside its map.
        return all(math.dist(at, CENTERS[half]) > MAP_RADIUS + 1 for at, _ in self.tufts(tick))

    def minutes_smooth(self, half, tick):
        """What the half has earned by this tick, going by the tufts."""
        return 5 * sum(self.is_smooth(half, each) for each in range(DAWN + 1, min(tick, DUSK) + 1))

    def winding(self, center, radius, tick):
        """How many times the dashes turn around, along a ring.

        The ring steps further than from a hair to its neighbor. So about one in 10,000 miscounts at
        the sharp edge of a stroke, where rings a few pixels to either side are right.
        """
        half_width = 14  # The dashes this near the ring are enough to go all the way round it.
        ring = sorted((math.atan2(at[1] - center[1], at[0] - center[0]), turns[tick][0])
                      for at, turns in self.dashes if abs(math.dist(at, center) - radius) < half_width)
        return round(sum(shortest(ring[i][1] - ring[i - 1][1]) for i in range(len(ring))) / 360)


def check_tufts_match_the_dashes(replay):
    rings = 0
    for tick in range(LAST + 1):
        tufts = replay.tufts(tick)
        assert sum(count for _, count in tufts) == 2, tick
        for center in CENTERS.values():
            for radius in (110, 220):  # One around the middle of the map, and one near its rim.
                # A ring that passes through a cowlick has no winding to speak of. The great
                # cowlick's eyes may be some 60 pixels from its tuft.
                if all(abs(math.dist(at, center) - radius) > 40 * abs(count) for at, count in tufts):
                    inside = sum(count for at, count in tufts if math.dist(at, center) < radius)
                    assert replay.winding(center, radius, tick) == inside, (tick, center, radius)
                    rings += 1
    assert rings > 2 * LAST  # About half of the rings, at least, have to be counted.


def check_strokes_turn_the_dashes(replay):
    """The dash under the middle of a firm stroke ends up lying the way that the keeper went."""
    errors = []
    for turn in range(STROKES):
        path = track(replay.parts["east" if turn % 2 else "west"])
        tick = DAWN + LEGS_PER_STROKE * turn + 2
        start, end = path[tick - 1], path[tick + 1]
        if math.dist(start, end) > 60:  # A shorter one, such as Wisp's pat, may turn nothing.
            _, turns = min(replay.dashes, key=lambda dash: math.dist(dash[0], path[tick]))
            way = math.degrees(math.atan2(end[1] - start[1], end[0] - start[0]))
            errors.append(abs(shortest(turns[tick + 1][0] - way)))

    # One stroke doesn't always overcome hair that's firmly set the other way. So of 15 strokes or
    # more, which is most of one keeper's, the middle one has to be right to within 15 degrees.
    assert len(errors) >= 15 and sorted(errors)[len(errors) // 2] < 15, errors


def check_the_trail_is_under_the_keeper(replay):
    paths = [track(replay.parts[half]) for half in CENTERS]
    for tick in range(LAST + 1):
        trails = [numbers(trail.get("points")) for trail in replay.shown("figures", "polyline", tick)]
        if DAWN <= tick < DUSK:
            turn = (tick - DAWN) // LEGS_PER_STROKE
            steps = paths[turn % 2][DAWN + LEGS_PER_STROKE * turn:][:LEGS_PER_STROKE + 1]
            assert trails == [sum(steps, [])], tick
            assert all(math.dist(step, CENTERS["east" if turn % 2 else "west"]) < MAP_RADIUS for step in steps)
        else:
            assert trails == [], tick


def check_halos(replay):
    """A half has a halo while it has no tuft, until the sun is down."""
    for half, center in CENTERS.items():
        [ground] = [layer for layer in replay.layers if numbers(layer.get("transform", "")) == list(center)]
        for tick in range(LAST + 1):
            has_halo = any(float(each.get("r", 0)) > FRINGE_RADIUS for each in visible(ground, tick))
            assert has_halo == (replay.is_smooth(half, tick) and tick <= DUSK), (half, tick)


def check_the_scoreboard(replay, results):
    """The clock, the count, both scores and the strip all keep up with the tufts."""
    *cells, cover = replay.parts["scoreboard"][-1]
    assert len(cells) == DUSK - DAWN
    uncovered = [x for [x] in track(cover)]
    for tick in range(LAST + 1):
        legs = min(max(tick - DAWN, 0), DUSK - DAWN)
        assert [cell for cell in cells if float(cell.get("x")) < uncovered[tick]] == cells[:legs], tick
        if DAWN < tick <= DUSK:
            scorer = next((half for half in CENTERS if replay.is_smooth(half, tick)), None)
            assert cells[legs - 1].get("fill") == results.colors.get(scorer, NOBODYS_COLOR), tick

        clock, tally, *captions = replay.shown("scoreboard", "text", tick)
        assert clock.text == f"{6 + legs // 12:02}:{legs % 12 * 5:02}", tick
        counts = [count for _, count in replay.tufts(tick)]
        terms = re.findall(r"(\d+) (great cowlick|whorl|parting)", tally.text)
        assert set(terms) == {(str(counts.count(count)), NOUNS[count]) for count in counts}, tick
        assert tally.text.endswith(" = 2"), tick
        for (half, name), score in zip(results.names.items(), captions[::2], strict=True):
            minutes = replay.minutes_smooth(half, tick)
            assert score.text == f"{name} · {minutes // 60}h {minutes % 60:02}m smooth", tick
            assert abs(float(score.get("x")) - CENTERS[half][0]) < 100  # It's under its own map.


def check_who_is_who(replay, results):
    """A keeper's figure and score have that keeper's color and habit, and never the other's."""
    scores = [group for group in replay.parts["scoreboard"] if group.get("fill") in ALL_COLORS]
    for (half, name), score in zip(results.names.items(), scores, strict=True):
        paints = {each.get(paint) for each in replay.parts[half].iter() for paint in ("fill", "stroke")}
        assert paints & ALL_COLORS == {results.colors[half]}, name
        assert score.get("fill") == results.colors[half] and name in "".join(score.itertext())
        assert re.search(rf"^\d  {name} .*  {re.escape(score[-1].text)}$", results.printed, re.MULTILINE), name


def check_the_caption(replay, results):
    ending = [f"{results.names[results.loser]} sits down beside the tuft.", results.verdict]
    for tick, expected in ((0, ["The Cowlick That Stayed"]), (LAST, ending)):
        # The maps begin at a y of 140, and all other words are below them.
        in_the_sky = [each.text for each in visible(replay.layers, tick)
                      if tag(each) == "text" and float(each.get("y")) < 100]
        assert in_the_sky == expected, in_the_sky


def check_the_sky_fills_the_picture(replay):
    """The frame, the sky and the night's shade all reach the picture's top, behind the caption."""
    left, top, width, height = numbers(replay.svg.get("viewBox"))
    for rect in (replay.parts["frame"][0], replay.layers[0]):
        assert [float(rect.get(name, 0)) for name in ("x", "y", "width", "height")] == [left, top, width, height]
    [shade] = [layer for layer in replay.layers if layer.get("fill-rule") == "evenodd"]
    assert numbers(shade.get("d"))[:3] == [left, top, width]


def check_the_still_picture(replay):
    """Whatever follows the film's clock plays once, and a viewer that can't animate sees its end."""
    followers = 0
    for element in replay.svg.iter():
        for child in element:
            is_gesture = child.get("repeatDur") or child.get("repeatCount")
            if child.get("values") and not is_gesture:
                assert child.get("dur") == f"{LAST * TICK_SECONDS:g}s"
                assert (child.get("fill"), child.get("begin")) == ("freeze", None)
                last = child.get("values").split(";")[-1]
                still = f"{child.get('type')}({last})" if child.get("type") else last
                assert element.get(child.get("attributeName")) == still
                followers += 1
    assert followers > 2 * len(replay.dashes)  # Each dash has a turn and a color.


def check_tufts_slide_on_time(replay):
    """A tuft slides during the one tick that it's shown, to where a tuft stands at the next."""
    for tick in range(LAST):
        for use in replay.shown("tufts", "use", tick):
            for slide in use:
                assert numbers(slide.get("begin")) == [round(tick * TICK_SECONDS, 2)]
                assert numbers(slide.get("dur")) == [TICK_SECONDS]
                assert numbers(slide.get("from")) == numbers(use.get("transform"))
                assert numbers(slide.get("to")) in [at for at, _ in replay.tufts(tick + 1)]


def check_tufts_can_be_seen(replay):
    """Each kind has a drawing of its own, and the tufts and keepers are painted over the fur."""
    shapes = [{path.get("d") for path in replay.parts[kind[1:]] if tag(path) == "path"} for kind in COUNTS]
    assert all(len(shape) == 1 for shape in shapes) and len(set.union(*shapes)) == len(COUNTS)
    layers = [layer.get("id") for layer in replay.layers]
    assert layers.index("fur") < layers.index("tufts") < layers.index("figures")


def check_dashes_turn_and_change_color(replay):
    """A dash turns the short way round, and its color goes by the way that it points."""
    colors = {}
    for root, (_, turns) in zip(replay.parts["fur"], replay.dashes):
        assert all(abs(now - before) <= 180 for [before], [now] in zip(turns, turns[1:]))
        for tick in range(0, LAST + 1, 8):
            eighth = round(turns[tick][0] / 45) % 8
            colors.setdefault(eighth, set()).add(value_at(root[0][1], tick))
    assert all(len(each) == 1 for each in colors.values()) and len(set.union(*colors.values())) == 8


def is_mirrored(replay, half, tick):
    return any(group.get("transform") == "scale(-1 1)" for group in replay.shown(half, "g", tick))


def check_keepers_face_forward(replay):
    for half in CENTERS:
        path = track(replay.parts[half])
        for tick in range(DUSK):
            step = path[tick + 1][0] - path[tick][0]
            assert abs(step) < 1 or is_mirrored(replay, half, tick) == (step < 0), (half, tick)


def check_nightfall(replay):
    """It ends in the dark, but for a pool of light on the loser and the tuft that they face."""
    assert sum(bytes.fromhex(replay.layers[0].get("fill")[1:])) < 3 * 128  # Darker than mid gray.
    [shade] = [layer for layer in replay.layers if layer.get("fill-rule") == "evenodd"]
    assert float(value_at(shade[0], DUSK)) == 0 and float(shade.get("opacity")) > 0.25

    pool = numbers(shade.get("d").split("M")[2])[:2]
    [loser] = [half for half in CENTERS if replay.parts[half].find(".//*[@class='sitting']") is not None]
    x, y = track(replay.parts[loser])[LAST]
    ahead = (x - ELBOW_ROOM if is_mirrored(replay, loser, LAST) else x + ELBOW_ROOM, y)

    # The loser sits 2 pixels lower than the tuft's root.
    assert any(math.dist(ahead, at) < 3 for at, _ in replay.tufts(LAST))

    # The pool's radius is 95, so both are well inside it.
    assert math.dist(pool, (x, y)) < 60 and math.dist(pool, ahead) < 60


def check_it_is_the_closest_match(replay, results):
    """The tufts give a score that's in the printed grid, and no score there has a smaller margin."""
    grid = [(int(west), int(east)) for west, east in re.findall(r"(\d+)-(\d+)", results.printed)]
    west, east = (replay.minutes_smooth(half, LAST) for half in CENTERS)
    assert (west, east) in grid
    assert abs(west - east) == min(abs(first - second) for first, second in grid)


def check_the_ending(replay, results):
    """The winner cheers, and the loser sits beside a tuft."""
    for half, pose in ((results.winner, "cheering"), (results.loser, "sitting")):
        assert {group.get("class") for group in replay.shown(half, "g", LAST)} - {None} == {pose}, half
    seat = track(replay.parts[results.loser])[LAST]
    assert any(math.dist(seat, at) < ELBOW_ROOM + 4 for at, _ in replay.tufts(LAST))


with open("guests.txt", "w", encoding="utf-8") as file:
    file.write(GUESTS)

for arguments, guest_colors in RUNS:
    printed = subprocess.check_output([os.environ["PROGRAM"], *arguments], text=True)
    replay, results = Replay("cowlick.svg"), Results(printed, guest_colors)
    check_tufts_match_the_dashes(replay)
    check_strokes_turn_the_dashes(replay)
    check_the_trail_is_under_the_keeper(replay)
    check_halos(replay)
    check_the_scoreboard(replay, results)
    check_who_is_who(replay, results)
    check_the_caption(replay, results)
    check_the_sky_fills_the_picture(replay)
    check_the_still_picture(replay)
    check_tufts_slide_on_time(replay)
    check_tufts_can_be_seen(replay)
    check_dashes_turn_and_change_color(replay)
    check_keepers_face_forward(replay)
    check_nightfall(replay)
    check_it_is_the_closest_match(replay, results)
    check_the_ending(replay, results)
