#!/usr/bin/env python3
# Runs the built program, $PROGRAM, and checks the rules on the SVG that it writes. This shares no
# code with the program, and reads only what a browser would.
import json
import math
import os
import subprocess
import xml.etree.ElementTree as ElementTree
from collections import Counter, defaultdict
from pathlib import Path

EXAMPLES = Path(__file__).resolve().parent.parent / "examples"


def loops(path):
    found = []
    for part in path.get("d").split("M")[1:]:
        numbers = [int(word) for word in part.rstrip("z").replace("l", " ").split()]
        points = [complex(*numbers[:2])]
        for step in zip(numbers[2::2], numbers[3::2]):
            points.append(points[-1] + complex(*step))
        found.append(points)
    return found


def edges(loop):
    return list(zip(loop, loop[1:] + loop[:1]))


def cross(a, b):
    return (a.conjugate() * b).imag


def area(loop):
    return sum(cross(a - loop[0], b - loop[0]) for a, b in edges(loop)) / 2


def is_inside(point, sides):
    crossed = (
        cross(b - a, point - a) * (b - a).imag > 0
        for a, b in sides
        if (a.imag > point.imag) != (b.imag > point.imag)
    )
    return sum(crossed) % 2 == 1


def distance(first, second):
    (a, b), (c, d) = first, second
    if cross(b - a, c - a) * cross(b - a, d - a) < 0 > cross(d - c, a - c) * cross(d - c, b - c):
        return 0
    return min(
        abs(p - start - (end - start) * min(max(((p - start) / (end - start)).real, 0), 1))
        for p, start, end in [(a, c, d), (b, c, d), (c, a, b), (d, a, b)]
    )


def check_apart(shapes, gap):
    """No two of these lists of edges come within `gap`."""
    cell_size = 4 * gap + 400
    grid = defaultdict(list)
    for shape in shapes:
        cells = []
        for a, b in shape:
            columns, rows = (
                range(int((min(ends) - gap / 2) // cell_size), int((max(ends) + gap / 2) // cell_size) + 1)
                for ends in [(a.real, b.real), (a.imag, b.imag)]
            )
            cells += [((x, y), (a, b)) for x in columns for y in rows]
        for cell, edge in cells:
            assert all(distance(edge, other) >= gap for other in grid[cell]), f"too near: {edge}"
        for cell, edge in cells:
            grid[cell].append(edge)


class Shard:
    def __init__(self, group):
        _, move, turn, *paths = group

        # Nothing can change its size: it's only moved and turned, and its paths are fixed.
        assert (move.get("type"), turn.get("type")) == ("translate", "rotate")
        assert all(len(path) == 0 and set(path.attrib) <= {"d", "fill", "stroke"} for path in paths)
        places, angles = move.get("values").split(";"), turn.get("values").split(";")
        assert group.get("transform") == f"translate({places[-1]}) rotate({angles[-1]})"

        def posed(key):
            turning = math.e ** (1j * math.radians(float(angles[key])))
            return [point * turning + complex(*map(int, places[key].split())) for point in edge]

        [edge] = loops(paths[0])
        self.start, self.end = posed(0), posed(-1)
        self.lands = int(move.get("begin")[:-2]) + int(move.get("dur")[:-2])
        self.center = sum(self.end) / len(self.end)
        self.reach = max(abs(point - self.center) for point in self.end)


def check(scene):
    run = subprocess.run(
        [os.environ["PROGRAM"], "-"], input=json.dumps(scene), capture_output=True, text=True, check=True
    )
    svg = ElementTree.fromstring(run.stdout)
    shards = [Shard(group) for group in svg.findall("*[@class='shard']")]

    # The shards fit back together: each edge is met by another shard's, or is part of a rim.
    unmet = Counter(edge for shard in shards for edge in edges(shard.start))
    plates = svg.findall("*[@class='plate']")
    assert len(plates) == len(scene["plates"])
    for group, plate in zip(plates, scene["plates"]):
        center = complex(*map(int, group.get("transform")[len("translate(") : -1].split()))
        [rim] = loops(group[1])
        assert all(abs(abs(point) - plate["diameter"] * 50) < 1 for point in rim)
        unmet.update((b + center, a + center) for a, b in edges(rim))
    assert all(count == 1 == unmet[b, a] for (a, b), count in unmet.items())
    assert all(area(shard.start) > 0 for shard in shards)

    outline = loops(svg.find("*[@id='bed']"))
    border = [edge for loop in outline for edge in edges(loop)]
    laid = [shard for shard in shards if is_inside(shard.end[0], border)]
    pile = shards[len(laid) :]
    assert laid == shards[: len(laid)]
    assert run.stderr.startswith(f"{len(shards)} shards: {len(laid)} in the mosaic, {len(pile)} on")

    # Placed shards keep their grout, and no shard or hole is covered by a shard.
    check_apart([border] + [edges(shard.end) for shard in laid], scene.get("grout", 2) * 100)
    check_apart([edges(shard.end) for shard in pile], 1)
    marks = [(None, loop[0]) for loop in outline] + [(shard, shard.end[0]) for shard in shards]
    for shard in shards:
        for other, point in marks:
            if other is not shard and abs(point - shard.center) <= shard.reach:
                assert not is_inside(point, edges(shard.end))

    # The pile is in view, between the outline and the shelf.
    left, _, width, _ = map(int, svg.get("viewBox").split())
    shelf = int(svg.find("*[@id='shelf']").get("y"))
    lowest = max(a.imag for a, _ in border)
    for point in (point for shard in pile for point in shard.end):
        assert left < point.real < left + width and lowest < point.imag <= shelf

    return sorted(laid, key=lambda shard: shard.lands), pile, abs(area(outline[0]))


serpent = json.loads((EXAMPLES / "serpent.json").read_text())
laid, pile, bed_area = check(serpent)
assert sum(area(shard.end) for shard in laid) > 0.7 * bed_area and pile

# This serpent runs from left to right, so each tenth of it lands to the right of the one before.
tenths = [laid[len(laid) * n // 10 : len(laid) * (n + 1) // 10] for n in range(10)]
middles = [sum(shard.center.real for shard in tenth) / len(tenth) for tenth in tenths]
assert middles == sorted(middles)

# An outline that crosses itself, with hairline and with wide grout, and blows on the very rim.
plate = {"pattern": "imari", "diameter": 150, "impacts": [[75, 0], [75, 0], [0, -74], [0, 0]]}
star = "M0-120 70 97-114-37 114-37-70 97Z"
for grout in [0.1, 9]:
    assert check({"plates": [plate], "outline": star, "grout": grout, "shard_size": 15})[0]

# A wall of several thousand shards.
laid, pile, bed_area = check({**serpent, "shard_size": 9, "grout": 0.8, "seed": -5})
assert len(laid) > 2000
