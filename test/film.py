#!/usr/bin/env python3
# Runs the built program, $PROGRAM, on scenes that have a film, and checks the SVG that it writes.
from itertools import product

import player
from player import STILL
from rules import Plate, Shard, check, check_flight, shatter

DELFT = {"pattern": "delft", "diameter": 100, "impacts": [[10, 5]]}
BAR = {"plates": [DELFT], "outline": "M0 0H150V40H0Z"}
COLORS = {"wall": "#14202b", "shelf": "#3b2f26", "grout": "#d9d2c3"}


def outcome(run):
    """The shards in order of landing, and where those in the mosaic lie."""
    groups = sorted(player.load(run.stdout).find("class", "shard"), key=lambda group: group.moments()[-1])
    shapes = [[(path.get("d"), path.get("fill")) for path in group.children] for group in groups]
    return run.stderr, shapes, [group.pose(STILL) for group in groups[: int(run.stderr.split()[2])]]


def seconds(*lengths):
    return dict(zip(["break", "scatter", "settle", "hold"], lengths, strict=True))


def check_seconds(svg, plates, shards, given):
    burst, scatter, settle = (round(given[part] * 1000) for part in ["break", "scatter", "settle"])
    assert max(plate.goes for plate in plates) == burst
    for plate in plates:
        for mark in plate.cracks + [child for child in plate.group.children if child.tag == "circle"]:
            assert all(0 < each.begin < each.end < plate.goes for each in mark.animations)

    landings = [shard.lands for shard in shards]
    assert (min(landings), max(landings)) == (burst + scatter, burst + scatter + settle)
    assert svg.find("id", "bed")[0].is_shown(min(landings))
    for shard in shards:
        check_flight(shard)


def check_film(scene, film):
    run = shatter({**scene, "film": film})
    assert outcome(run) == outcome(shatter(scene))
    svg = player.load(run.stdout)
    plates = [Plate(group) for group in svg.find("class", "plate")]
    shards = [Shard(group) for group in svg.find("class", "shard")]
    if "seconds" in film:
        check_seconds(svg, plates, shards, film["seconds"])


def check_all(scene, film):
    check({**scene, "film": film})
    check_film(scene, film)


check_all(BAR, {"colors": COLORS})
check_all(BAR, {"colors": {"wall": "none"}})
check_all(BAR, {"seconds": seconds(3, 1, 4, 2)})

# The shortest and the longest parts, with some shards left over, all of them, and none.
SERVICE = [{**DELFT, "diameter": diameter, "impacts": [[10, 5], [-9, 0]]} for diameter in [90, 40, 60, 40, 30]]
OUTLINES = ["M0 0H250V40H0Z", "M0 0H3V3Z", "M0 0H60V900H0Z"]
for outline, lengths in product(OUTLINES, product([0.5, 60], repeat=3)):
    check_film({"plates": SERVICE, "outline": outline}, {"seconds": seconds(*lengths, 0.5)})
check_all({"plates": SERVICE, "outline": OUTLINES[0]}, {"seconds": seconds(0.5, 0.5, 0.5, 0.5)})
