#!/usr/bin/env python3
# Runs the built program, $PROGRAM, on scenes that have a film, and checks the SVG that it writes.
from itertools import combinations, product

import player
from player import STILL
from rules import Plate, Shard, check, check_flight, shatter

DELFT = {"pattern": "delft", "diameter": 100, "impacts": [[10, 5]]}
BAR = {"plates": [DELFT], "outline": "M0 0H150V40H0Z"}
COLORS = {"wall": "#14202b", "shelf": "#3b2f26", "grout": "#d9d2c3"}


def outcome(run):
    """The shards in order of landing, and where those in the mosaic lie."""
    groups = sorted(player.load(run.stdout).find("class", "shard"), key=lambda group: group.moments()[-1])
    shapes = [[(path.get("d"), path.get("fill")) for path in group.children] for group in groups]
    return run.stderr, shapes, [group.pose(STILL) for group in groups[: int(run.stderr.split()[2])]]


def seconds(*lengths):
    return dict(zip(["break", "scatter", "settle", "hold"], lengths, strict=True))


def check_seconds(svg, plates, shards, given):
    burst, scatter, settle = (round(given[part] * 1000) for part in ["break", "scatter", "settle"])
    assert max(plate.goes for plate in plates) == burst
    for plate in plates:
        for mark in plate.cracks + [child for child in plate.group.children if child.tag == "circle"]:
            assert all(0 < each.begin < each.end < plate.goes for each in mark.animations)

    landings = [shard.lands for shard in shards]
    assert (min(landings), max(landings)) == (burst + scatter, burst + scatter + settle)
    assert svg.find("id", "bed")[0].is_shown(min(landings))
    for shard in shards:
        check_flight(shard)


def check_frame(svg, plates, shards, frame):
    left, top, width, height = view = player.numbers(svg.get("viewBox"))
    assert [int(svg.get("width")), int(svg.get("height"))] == frame
    assert abs(width / height * frame[1] / frame[0] - 1) < 1e-12

    wall, shelf = ([float(rect.get(name)) for name in ["x", "y", "width", "height"]] for rect in svg.children[:2])
    floor = shelf[1]
    assert wall == view and shelf == [left, floor, width, height - (floor - top)]

    rims = [point for plate in plates for point in plate.start]
    for low, high, ends in [(left, left + width, [p.real for p in rims]), (top, floor, [p.imag for p in rims])]:
        # A rim needn't have a corner just where its circle is widest.
        slack = 2 + max(abs(plate.edge[0]) for plate in plates) / 1000
        assert low < min(ends) and max(ends) < high and abs(min(ends) - low - (high - max(ends))) < 2 * slack
    for a, b in combinations(plates, 2):
        assert abs(a.center - b.center) > abs(a.edge[0]) + abs(b.edge[0])

    # A shard's center goes straight from key to key, so it's enough that it can turn at each.
    for shard in shards:
        reach = max(map(abs, shard.edge))
        [move] = [each for each in shard.group.animations if each.get("type") == "translate"]
        for x, y in move.keys:
            assert left + reach <= x <= left + width - reach and top + reach <= y <= top + height - reach


def check_film(scene, film):
    run = shatter({**scene, "film": film})
    assert outcome(run) == outcome(shatter(scene))
    svg = player.load(run.stdout)
    plates = [Plate(group) for group in svg.find("class", "plate")]
    shards = [Shard(group) for group in svg.find("class", "shard")]
    if "seconds" in film:
        check_seconds(svg, plates, shards, film["seconds"])
    if "frame" in film:
        check_frame(svg, plates, shards, film["frame"])


def check_all(scene, film):
    check({**scene, "film": film})
    check_film(scene, film)


check_all(BAR, {"colors": COLORS})
check_all(BAR, {"colors": {"wall": "none"}})
check_all(BAR, {"seconds": seconds(3, 1, 4, 2)})

# The shortest and the longest parts, with some shards left over, all of them, and none.
SERVICE = [{**DELFT, "diameter": diameter, "impacts": [[10, 5], [-9, 0]]} for diameter in [90, 40, 60, 40, 30]]
OUTLINES = ["M0 0H250V40H0Z", "M0 0H3V3Z", "M0 0H60V900H0Z"]
for outline, lengths in product(OUTLINES, product([0.5, 60], repeat=3)):
    check_film({"plates": SERVICE, "outline": outline}, {"seconds": seconds(*lengths, 0.5)})
check_all({"plates": SERVICE, "outline": OUTLINES[0]}, {"seconds": seconds(0.5, 0.5, 0.5, 0.5)})

for outline, frame in product(OUTLINES, [[1920, 1080], [1080, 1920], [16, 16], [1366, 767], [16, 8192], [8192, 16]]):
    check_film({"plates": SERVICE, "outline": outline}, {"frame": frame})
