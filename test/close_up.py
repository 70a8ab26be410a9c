#!/usr/bin/env python3
# Checks the close-up in the SVG that the built program, $PROGRAM, writes, against the same film
# without one.
import re
from itertools import pairwise, product

import player
from picture import Plate, Shard, shelf_top
from program import shatter
from scenes import DELFT, SERVICE, example, seconds

SQUARE = "M0 0H400V400H0Z"
RUSHED = seconds(0.5, 0.5, 0.5, 0.5)


def rectangle_around(plates, diameters, time):
    """Its top left and bottom right corners."""
    reaches = [diameter * (50 + 50j) for diameter in diameters]
    corners = [point for plate, reach in zip(plates, reaches) for point in plate.posed([-reach, reach], time)]
    xs, ys = [point.real for point in corners], [point.imag for point in corners]
    return complex(min(xs), min(ys)), complex(max(xs), max(ys))


def wall_of(svg):
    left, top, width, _ = player.numbers(svg.get("viewBox"))
    return complex(left, top), complex(left + width, shelf_top(svg))


def share_of(wall, rectangle):
    whole, part = wall[1] - wall[0], rectangle[1] - rectangle[0]
    return max(part.real / whole.real, part.imag / whole.imag)


def check_easing(group, begin, end):
    """The scale falls all the way, and starts and stops gently."""
    scales = [group.pose(begin + (end - begin) * step / 100)[0] for step in range(101)]
    falls = [(a - b) / (scales[0] - 1) for a, b in pairwise(scales)]
    assert all(0 < fall < 0.02 for fall in falls) and max(falls[0], falls[-1]) < 0.001


def check_close_up(scene, film):
    """Returns when the close-up ends, or None if it changes nothing."""
    run = shatter({**scene, "film": film})
    plain = shatter({**scene, "film": {name: value for name, value in film.items() if name != "close_up"}})
    assert run.stderr == plain.stderr

    usual, diameters = player.load(plain.stdout), [plate["diameter"] for plate in scene["plates"]]
    wall = wall_of(usual)
    if share_of(wall, rectangle_around(usual.find("class", "plate"), diameters, 0)) >= 0.9:
        assert run.stdout == plain.stdout
        return None

    # All that's new is a group around the plates, so everything keeps its times.
    bare = re.sub(r'<g id="close-up".*\n(<animateTransform.*\n)*<g transform.*\n', "", run.stdout)
    assert bare.replace("</g></g>\n", "") == plain.stdout
    svg = player.load(run.stdout)
    [zoom] = svg.find("id", "close-up")
    [group] = zoom.children
    plates = group.find("class", "plate")
    assert plates == group.children and len(plates) == len(diameters)

    # It's over by the time that was given, and before any shard flies.
    first_burst = min(Shard(shard).appears for shard in svg.find("class", "shard"))
    end = min(round(film["close_up"] * 1000), first_burst)
    begin = max(end - 500, 0)
    assert zoom.moments() == sorted({0, begin, end})
    assert all(group.pose(time) == (1, 0) for time in [end, first_burst, 1e9])
    assert group.pose(0) == group.pose(begin / 2) == group.pose(begin)
    check_easing(group, begin, end)

    # Chromium would cut a longer move short.
    for element in [zoom, group]:
        assert all(abs(float(number)) < 2**25 - 4 for number in re.findall(r"[\d.]+", element.get("transform")))

    # The view may have a fraction of a unit added, to give it the frame's shape.
    large = rectangle_around(plates, diameters, 0)
    assert abs(sum(large) - sum(wall)) / 2 < 1
    assert abs(share_of(wall, large) - 0.9) < 1 / (wall[1] - wall[0]).real
    for step in range(11):
        for plate in map(Plate, plates):
            for point in plate.group.posed(plate.edge, begin + (end - begin) * step / 10):
                assert wall[0].real < point.real < wall[1].real and wall[0].imag < point.imag < wall[1].imag
    return end


opening = example("opening")
assert check_close_up(opening, opening["film"]) == 1900

one = {"plates": [DELFT], "outline": SQUARE}
assert [check_close_up(one, {"close_up": time}) for time in [0.5, 2, 2.8, 2.801, 60]] == [500, 2000, 2800, 2800, 2800]

# The first of five plates bursts well before `break` ends, and in a rush, within half a second.
five = {"plates": SERVICE, "outline": SQUARE}
assert check_close_up(five, {"close_up": 3, "seconds": {**RUSHED, "break": 3}}) == 1909
assert check_close_up(five, {"close_up": 0.5, "seconds": RUSHED}) == 318

# Plates that are already large, across and from top to bottom.
assert not check_close_up({"plates": [DELFT] * 8, "outline": "M0 0H960V9H0Z"}, {"close_up": 2})
assert not check_close_up({"plates": [DELFT] * 8, "outline": "M0 0H120V900H0Z"}, {"close_up": 2, "frame": [250, 1200]})

# Any shape of frame, near the origin or far from it, and with a title that moves the view.
OUTLINES = [SQUARE, "M0 0H60V900H0Z", "M-99000 99000h700v90h-700Z"]
FRAMES = [[1920, 1080], [1080, 1920], [1366, 767], [16, 8192], [8192, 16]]
for plates, outline in product([[DELFT], SERVICE], OUTLINES):
    for film in [{}, *({"frame": frame} for frame in FRAMES)]:
        check_close_up({"plates": plates, "outline": outline}, {**film, "close_up": 1.234})
assert check_close_up(five, {"close_up": 2, "title": {"path": "M900 900h9v9Z", "color": "#f4b728"}})
