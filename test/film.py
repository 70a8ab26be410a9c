#!/usr/bin/env python3
# Runs the built program, $PROGRAM, on scenes that have a film, and checks the SVG that it writes.
import player
from player import STILL
from rules import check, shatter

DELFT = {"pattern": "delft", "diameter": 100, "impacts": [[10, 5]]}
BAR = {"plates": [DELFT], "outline": "M0 0H150V40H0Z"}
COLORS = {"wall": "#14202b", "shelf": "#3b2f26", "grout": "#d9d2c3"}


def outcome(run):
    """The shards in order of landing, and where those in the mosaic lie."""
    groups = sorted(player.load(run.stdout).find("class", "shard"), key=lambda group: group.moments()[-1])
    shapes = [[(path.get("d"), path.get("fill")) for path in group.children] for group in groups]
    return run.stderr, shapes, [group.pose(STILL) for group in groups[: int(run.stderr.split()[2])]]


def check_film(scene, film):
    run = shatter({**scene, "film": film})
    assert outcome(run) == outcome(shatter(scene))


def check_all(scene, film):
    check({**scene, "film": film})
    check_film(scene, film)


check_all(BAR, {"colors": COLORS})
check_all(BAR, {"colors": {"wall": "none"}})
