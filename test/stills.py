#!/usr/bin/env python3
# Checks that the stills from the built program, $PROGRAM, show just what its animation shows.
import os
import random
from collections import namedtuple
from itertools import pairwise
from pathlib import Path

import player
from player import STILL
from program import shatter
from scenes import TITLE, seconds

SCENE = {
    "plates": [
        {"pattern": "delft", "diameter": 70, "impacts": [[10, 5], [-20, -9]]},
        {"pattern": "jade", "diameter": 50, "impacts": [[3, 4]]},
    ],
    "outline": "M0 0H120V30H0Z",
}

# `extent` is a circle's radius, or how much of a path is stroked.
Mark = namedtuple("Mark", "look turning place opacity extent")


def elements(element):
    yield element
    for child in element.children:
        yield from elements(child)


def stroked_length(path, time):
    length = sum(abs(b - a) for line in path.lines for a, b in pairwise(line))
    if not path.get("stroke-dasharray"):
        return length

    # Only the first dash may be on the path.
    dash, gap = player.numbers(path.get("stroke-dasharray"))
    offset, whole = float(path.get("stroke-dashoffset", time, 0)), float(path.get("pathLength", time, length))
    assert 0 <= offset and dash + gap - offset >= whole
    return length * min(max((dash - offset) / whole, 0), 1)


def marks(element, time):
    """All that's painted, from the back to the front."""
    opacity = float(element.get("opacity", time, 1))
    if element.get("display", time) == "none" or opacity < 1e-4:
        return
    if element.tag in ["svg", "g"]:
        for child in element.children:
            yield from marks(child, time)
        return

    extent = stroked_length(element, time) if element.get("stroke") else float(element.get("r", time, 1))
    names = "d x y width height cx cy fill fill-rule stroke stroke-width".split()
    if extent > 0:
        yield Mark([element.get(name, time) for name in names], *element.pose(time), opacity, extent)


def check_still(text, animation, time):
    still = player.load(text)
    assert still.attributes == animation.attributes
    assert not any(element.animations for element in elements(still))
    for a, b in zip(marks(still, STILL), marks(animation, time), strict=True):
        assert a.look == b.look and abs(a.turning - b.turning) < 1e-5, (time, a, b)
        assert abs(a.place - b.place) < 0.01 and abs(a.extent - b.extent) < 0.01, (time, a, b)
        assert abs(a.opacity - b.opacity) < 1e-4, (time, a, b)


def check_stills(film):
    scene = {**SCENE, "film": film}
    animation = player.load(shatter(scene).stdout)

    # Try the instants at which something begins or ends, and times between those.
    moments = sorted({time for element in elements(animation) for time in element.moments()})
    bursts = [plate.moments()[-1] for plate in elements(animation) if plate.get("class") == "plate"]
    between = [round(a + (b - a) * rng.uniform(0.1, 0.9), 3) for a, b in pairwise(moments)]
    for time in [0, *bursts, *rng.sample(moments, 15), *between[::2], between[-1]]:
        check_still(shatter(scene, "--at", f"{time}e-3").stdout, animation, time)
    check_still(shatter(scene, "--at", "241").stdout, animation, STILL)


def check_frames(film, fps):
    scene, folder = {**SCENE, "film": film}, Path(f"take{fps}")
    animation = player.load(shatter(scene).stdout)
    last = max(shard.moments()[-1] for shard in animation.find("class", "shard"))
    end = round(sum(film["seconds"].values()) * 1000) if "seconds" in film else last + 2000
    times = {f"{k:05}.svg": k * 1000 / fps for k in range(15000) if k * 1000 < end * fps}

    run = shatter(scene, "--frames", folder, "--fps", str(fps))
    assert run.stdout == "" and f"{len(times)} frames" in run.stderr.splitlines()
    assert sorted(os.listdir(folder)) == list(times)
    for name, time in times.items():
        check_still((folder / name).read_text(), animation, time)


check_frames({}, 11)
check_frames({"seconds": seconds(1.1, 0.5, 0.6, 0.501), "title": TITLE}, 60)
check_frames({"seconds": seconds(1.1, 0.5, 0.5, 0.5), "close_up": 0.817}, 50)
check_frames({"seconds": seconds(0.5, 0.5, 0.5, 0.5), "close_up": 60}, 59)

rng = random.Random(1)
check_stills({})
check_stills({"seconds": seconds(0.5, 0.5, 60, 0.5), "title": TITLE})
check_stills(
    {
        "seconds": seconds(60, 2.2, 0.6, 3),
        "frame": [767, 1366],
        "colors": {"wall": "none", "grout": "#eee"},
        "title": TITLE,
    }
)
check_stills({"close_up": 2, "frame": [1080, 1920]})
check_stills({"close_up": 49.999, "seconds": seconds(60, 1, 1, 1)})
