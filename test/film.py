#!/usr/bin/env python3
# Runs the built program, $PROGRAM, on scenes that have a film, and checks the SVG that it writes.
from itertools import combinations, product

import player
from checks import check, check_flight
from picture import Picture, rectangle, shelf_top
from player import STILL
from scenes import BAR, SERVICE, TITLE, example, seconds

COLORS = {"wall": "#14202b", "shelf": "#3b2f26", "grout": "#d9d2c3"}


def outcome(picture):
    """The shards in order of landing, and where those in the mosaic lie."""
    groups = [shard.group for shard in sorted(picture.shards, key=lambda shard: shard.lands)]
    shapes = [[(path.get("d"), path.get("fill")) for path in group.children] for group in groups]
    return picture.summary, shapes, [group.pose(STILL) for group in groups[: picture.laid_count]]


def check_seconds(picture, given):
    svg, plates, shards = picture.svg, picture.plates, picture.shards
    burst, scatter, settle = (round(given[phase] * 1000) for phase in ["break", "scatter", "settle"])
    assert max(plate.goes for plate in plates) == burst
    for plate in plates:
        for mark in plate.cracks + [child for child in plate.group.children if child.tag == "circle"]:
            assert all(0 < each.begin < each.end < plate.goes for each in mark.animations)

    landings = [shard.lands for shard in shards]
    assert (min(landings), max(landings)) == (burst + scatter, burst + scatter + settle)
    assert svg.find("id", "bed")[0].is_shown(min(landings))
    for shard in shards:
        check_flight(shard)


def check_frame(picture, frame):
    svg, plates, shards = picture.svg, picture.plates, picture.shards
    left, top, width, height = view = player.numbers(svg.get("viewBox"))
    assert [int(svg.get("width")), int(svg.get("height"))] == frame
    assert abs(width / height * frame[1] / frame[0] - 1) < 1e-12

    wall, shelf = map(rectangle, svg.children[:2])
    floor = shelf[1]
    assert wall == view and shelf == [left, floor, width, height - (floor - top)]

    rims = [point for plate in plates for point in plate.start]
    for low, high, ends in [(left, left + width, [p.real for p in rims]), (top, floor, [p.imag for p in rims])]:
        # A rim needn't have a corner just where its circle is widest.
        slack = 2 + max(abs(plate.edge[0]) for plate in plates) / 1000
        assert low < min(ends) and max(ends) < high and abs(min(ends) - low - (high - max(ends))) < 2 * slack
    for a, b in combinations(plates, 2):
        assert abs(a.center - b.center) > abs(a.edge[0]) + abs(b.edge[0])

    # A shard's center goes straight from key to key, so it's enough that it can turn at each.
    for shard in shards:
        reach = max(map(abs, shard.edge))
        [move] = [each for each in shard.group.animations if each.get("type") == "translate"]
        for x, y in move.keys:
            assert left + reach <= x <= left + width - reach and top + reach <= y <= top + height - reach


def check_title(picture, hold):
    svg, shards = picture.svg, picture.shards
    [title], pile = svg.find("id", "title"), shards[picture.laid_count :]
    last, fade = max(shard.lands for shard in shards), min(1000, hold * 500)
    times = [0, last - 1, last, last + fade / 2, last + fade, 1e9, STILL]
    assert [float(title.get("opacity", time, 1)) for time in times] == [0, 0, 0, 0.5, 1, 1, 1]
    assert title.get("fill-rule") is None

    left, top, width, _ = player.numbers(svg.get("viewBox"))
    floor = min([shelf_top(svg)] + [point.imag for shard in pile for point in shard.end])
    for point in (point for loop in title.lines for point in loop):
        assert left < point.real < left + width and top < point.imag < floor


def check_film(scene, film):
    picture = Picture({**scene, "film": film})
    assert outcome(picture) == outcome(Picture(scene))
    if "seconds" in film:
        check_seconds(picture, film["seconds"])
    if "frame" in film:
        check_frame(picture, film["frame"])
    if "title" in film:
        check_title(picture, film.get("seconds", {}).get("hold", 2))


def check_all(scene, film):
    check({**scene, "film": film})
    check_film(scene, film)


opening = example("opening")
film = opening.pop("film")
del film["close_up"]  # close_up.py checks that this only adds a group around the plates.
check_all(opening, film)

check_all(BAR, {"colors": COLORS})
check_all(BAR, {"colors": {"wall": "none"}})
check_all(BAR, {"seconds": seconds(3, 1, 4, 2)})
check_all(BAR, {"seconds": seconds(3, 1, 4, 2), "frame": [1080, 1920], "colors": COLORS, "title": TITLE})

# The shortest and the longest phases, with some shards left over, all of them, and none.
STRUCK_TWICE = [{**plate, "impacts": [[10, 5], [-9, 0]]} for plate in SERVICE]
OUTLINES = ["M0 0H250V40H0Z", "M0 0H3V3Z", "M0 0H60V900H0Z"]
for outline, lengths in product(OUTLINES, product([0.5, 60], repeat=3)):
    check_film({"plates": STRUCK_TWICE, "outline": outline}, {"seconds": seconds(*lengths, 0.5)})
check_all({"plates": STRUCK_TWICE, "outline": OUTLINES[0]}, {"seconds": seconds(0.5, 0.5, 0.5, 0.5)})

for outline, frame in product(OUTLINES, [[1920, 1080], [1080, 1920], [16, 16], [1366, 767], [16, 8192], [8192, 16]]):
    check_film({"plates": STRUCK_TWICE, "outline": outline}, {"frame": frame})
check_film(opening, {"frame": [16, 8192]})

# A title in a hole, with no wall.
title = {"path": "M150 150H250V170H210V250H190V170H150Z", "color": "#2b59a8"}
check_all({**BAR, "outline": "M0 0H400V400H0Z M100 100H300V300H100Z"}, {"colors": {"wall": "none"}, "title": title})

# Titles far off on each side, and a ring.
for path in ["M-900 0h9v9Z", "M900 0h9v9Z", "M0-900h9v9Z", "M0 900h9v9Z", "M-9-9H160V50H-9Z M-5-5V45H155V-5Z"]:
    for film in [{}, {"frame": [500, 500], "seconds": seconds(1, 1, 1, 0.5)}]:
        check_film(BAR, {**film, "title": {**TITLE, "path": path}})
