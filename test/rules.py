#!/usr/bin/env python3
# Runs the built program, $PROGRAM, and checks the rules on the SVG that it writes. This shares no
# code with the program, and reads only what a browser would.
import json
import os
import subprocess
from collections import Counter, defaultdict
from pathlib import Path

import player
from player import STILL

EXAMPLES = Path(__file__).resolve().parent.parent / "examples"


def edges(loop):
    return list(zip(loop, loop[1:] + loop[:1]))


def cross(a, b):
    return (a.conjugate() * b).imag


def area(loop):
    return sum(cross(a - loop[0], b - loop[0]) for a, b in edges(loop)) / 2


def is_inside(point, sides):
    crossed = (
        cross(b - a, point - a) * (b - a).imag > 0
        for a, b in sides
        if (a.imag > point.imag) != (b.imag > point.imag)
    )
    return sum(crossed) % 2 == 1


def distance(first, second):
    (a, b), (c, d) = first, second
    if cross(b - a, c - a) * cross(b - a, d - a) < 0 > cross(d - c, a - c) * cross(d - c, b - c):
        return 0
    return min(
        abs(p - start - (end - start) * min(max(((p - start) / (end - start)).real, 0), 1))
        for p, start, end in [(a, c, d), (b, c, d), (c, a, b), (d, a, b)]
    )


def check_apart(shapes, gap):
    """No two of these lists of edges come within `gap`."""
    cell_size = 4 * gap + 400
    grid = defaultdict(list)
    for shape in shapes:
        cells = []
        for a, b in shape:
            columns, rows = (
                range(int((min(ends) - gap / 2) // cell_size), int((max(ends) + gap / 2) // cell_size) + 1)
                for ends in [(a.real, b.real), (a.imag, b.imag)]
            )
            cells += [((x, y), (a, b)) for x in columns for y in rows]
        for cell, edge in cells:
            assert all(distance(edge, other) >= gap for other in grid[cell]), f"too near: {edge}"
        for cell, edge in cells:
            grid[cell].append(edge)


class Ceramic:
    """A plate or a shard: a glaze, coats of paint over that, and a line around them."""

    def __init__(self, group, paths):
        self.group = group
        self.glaze, *self.coats, self.line = paths
        [self.edge] = self.glaze.lines

        # Nothing can change its size or hide a part of it: its paths are fixed, and a pose is rigid.
        for path in paths:
            assert path.tag == "path" and not path.animations and not path.children
            assert set(path.attributes) == {"d", "fill"} | ({"stroke"} if path is self.line else set())
        assert self.line.lines == [self.edge] and self.line.get("fill") == "none"


class Plate(Ceramic):
    def __init__(self, group):
        super().__init__(group, [child for child in group.children if child.tag == "path"])
        self.start = group.posed(self.edge, 0)
        self.center = group.pose(0)[1]
        self.goes = group.moments()[-1]
        self.shards = []


class Shard(Ceramic):
    def __init__(self, group):
        super().__init__(group, group.children)
        self.appears = min(time for time in group.moments() if group.is_shown(time))
        self.lands = group.moments()[-1]
        self.start, self.end = group.posed(self.edge, self.appears), group.posed(self.edge, self.lands)
        self.center = sum(self.end) / len(self.end)
        self.reach = max(abs(point - self.center) for point in self.end)


def check_fit(plate, given):
    """The shards fit back together: each edge is met by another shard's, or is part of the rim."""
    assert all(abs(abs(point) - given["diameter"] * 50) < 1 for point in plate.edge)
    unmet = Counter(edge for shard in plate.shards for edge in edges(shard.start))
    unmet.update((b, a) for a, b in edges(plate.start))
    assert all(count == 1 == unmet[b, a] for (a, b), count in unmet.items())
    assert all(area(shard.start) > 0 for shard in plate.shards)


def check_burst(plate):
    """The plate stands until its shards appear, and from then on they're never hidden."""
    assert all(plate.group.pose(time) == (1, plate.center) for time in [0, plate.goes - 1])
    for shard in plate.shards:
        for time in plate.group.moments() + shard.group.moments():
            assert plate.group.is_shown(time) == (time < plate.goes) != shard.group.is_shown(time)
        assert shard.group.is_shown(STILL) and not plate.group.is_shown(STILL)


def check_flight(shard):
    """The shard turns as it moves, and never jumps."""
    group = shard.group
    [move], [turn] = (
        [each for each in group.animations if each.get("type") == kind] for kind in ["translate", "rotate"]
    )
    assert (move.begin, move.end) == (turn.begin, turn.end) == (shard.appears, shard.lands)
    assert move.times == turn.times == sorted(set(move.times))
    for share, place, [angle] in zip(move.times, move.keys, turn.keys):
        time = min(move.begin + share * (move.end - move.begin), move.end - 1e-6)
        turning, center = group.pose(time)
        assert abs(center - complex(*place)) < 0.01 and abs(turning - 1j ** (angle / 90)) < 1e-6

    # It stays where its flight ends, and that's where a still viewer shows it.
    arrival = group.posed(shard.edge, shard.lands - 1e-6)
    assert all(abs(a - b) < 0.01 for a, b in zip(arrival, shard.end))
    assert group.posed(shard.edge, STILL) == shard.end


def check(scene):
    run = subprocess.run(
        [os.environ["PROGRAM"], "-"], input=json.dumps(scene), capture_output=True, text=True, check=True
    )
    svg = player.load(run.stdout)
    plates = [Plate(group) for group in svg.find("class", "plate")]
    shards = [Shard(group) for group in svg.find("class", "shard")]

    # The scenery is at the back, so it covers nothing.
    wall, shelf, bed, *ceramics = svg.children
    assert [each.get("id") for each in (wall, shelf, bed)] == ["wall", "shelf", "bed"]
    assert ceramics == [ceramic.group for ceramic in plates + shards]

    for shard in shards:
        min(plates, key=lambda plate: abs(plate.center - shard.start[0])).shards.append(shard)
        check_flight(shard)
        assert bed.is_shown(shard.lands)
    for plate, given in zip(plates, scene["plates"], strict=True):
        check_fit(plate, given)
        check_burst(plate)

    outline = bed.lines
    border = [edge for loop in outline for edge in edges(loop)]
    laid = [shard for shard in shards if is_inside(shard.end[0], border)]
    pile = shards[len(laid) :]
    assert laid == shards[: len(laid)]
    assert run.stderr.startswith(f"{len(shards)} shards: {len(laid)} in the mosaic, {len(pile)} on")

    # Placed shards keep their grout, and no shard or hole is covered by a shard.
    check_apart([border] + [edges(shard.end) for shard in laid], scene.get("grout", 2) * 100)
    check_apart([edges(shard.end) for shard in pile], 1)
    marks = [(None, loop[0]) for loop in outline] + [(shard, shard.end[0]) for shard in shards]
    for shard in shards:
        for other, point in marks:
            if other is not shard and abs(point - shard.center) <= shard.reach:
                assert not is_inside(point, edges(shard.end))

    # Every shard ends in view, and the pile is between the outline and the shelf.
    left, top, width, height = map(int, svg.get("viewBox").split())
    for point in (point for shard in shards for point in shard.end):
        assert left < point.real < left + width and top < point.imag < top + height
    lowest = max(a.imag for a, _ in border)
    for point in (point for shard in pile for point in shard.end):
        assert lowest < point.imag <= int(shelf.get("y"))

    return sorted(laid, key=lambda shard: shard.lands), pile, abs(area(outline[0]))


serpent = json.loads((EXAMPLES / "serpent.json").read_text())
laid, pile, bed_area = check(serpent)
assert sum(area(shard.end) for shard in laid) > 0.7 * bed_area and pile

# This serpent runs from left to right, so each tenth of it lands to the right of the one before.
tenths = [laid[len(laid) * n // 10 : len(laid) * (n + 1) // 10] for n in range(10)]
middles = [sum(shard.center.real for shard in tenth) / len(tenth) for tenth in tenths]
assert middles == sorted(middles)

# An outline that crosses itself, with hairline and with wide grout, and blows on the very rim.
plate = {"pattern": "imari", "diameter": 150, "impacts": [[75, 0], [75, 0], [0, -74], [0, 0]]}
star = "M0-120 70 97-114-37 114-37-70 97Z"
for grout in [0.1, 9]:
    assert check({"plates": [plate], "outline": star, "grout": grout, "shard_size": 15})[0]

# A wall of several thousand shards.
laid, pile, bed_area = check({**serpent, "shard_size": 9, "grout": 0.8, "seed": -5})
assert len(laid) > 2000
