#!/usr/bin/env python3
# Runs the built program, $PROGRAM, and checks the rules on the SVG that it writes. This shares no
# code with the program, and reads only what a browser would.
import cmath
import json
import random
import re
from collections import Counter, defaultdict, namedtuple
from itertools import accumulate, pairwise

import player
from player import STILL
from program import shatter
from scenes import DELFT, PROJECT, example

BUILT_IN = json.loads((PROJECT / "src/patterns.json").read_text())


def edges(loop):
    return list(zip(loop, loop[1:] + loop[:1]))


def cross(a, b):
    return (a.conjugate() * b).imag


def area(loop):
    return sum(cross(a - loop[0], b - loop[0]) for a, b in edges(loop)) / 2


def winding(point, sides):
    return sum(
        1 if a.imag < b.imag else -1
        for a, b in sides
        if (a.imag > point.imag) != (b.imag > point.imag) and cross(b - a, point - a) * (b - a).imag > 0
    )


def is_inside(point, sides):
    return winding(point, sides) % 2 == 1


def distance_to_edge(point, edge):
    start, end = edge
    share = min(max(((point - start) / (end - start)).real, 0), 1) if start != end else 0
    return abs(point - start - (end - start) * share)


def distance(first, second):
    (a, b), (c, d) = first, second
    if cross(b - a, c - a) * cross(b - a, d - a) < 0 > cross(d - c, a - c) * cross(d - c, b - c):
        return 0
    return min(distance_to_edge(*pair) for pair in [(a, second), (b, second), (c, first), (d, first)])


def check_apart(shapes, gap):
    """No two of these lists of edges come within `gap`."""
    cell_size = 4 * gap + 400
    grid = defaultdict(list)
    for shape in shapes:
        cells = []
        for a, b in shape:
            columns, rows = (
                range(int((min(ends) - gap / 2) // cell_size), int((max(ends) + gap / 2) // cell_size) + 1)
                for ends in [(a.real, b.real), (a.imag, b.imag)]
            )
            cells += [((x, y), (a, b)) for x in columns for y in rows]
        for cell, edge in cells:
            assert all(distance(edge, other) >= gap for other in grid[cell]), f"too near: {edge}"
        for cell, edge in cells:
            grid[cell].append(edge)


Crossing = namedtuple("Crossing", "x layer sign edge")


class Ceramic:
    """A plate or a shard: a glaze, coats of paint over that, and a line around them."""

    def __init__(self, group, paths):
        self.group = group
        self.glaze, *self.coats, self.line = paths
        [self.edge] = self.glaze.lines

        # Nothing can change its size or hide a part of it: its paths are fixed, and a pose is rigid.
        for path in paths:
            assert path.tag == "path" and not path.animations and not path.children
            assert set(path.attributes) == {"d", "fill"} | ({"stroke"} if path is self.line else set())
        assert self.line.lines == [self.edge] and self.line.get("fill") == "none"

    def rows(self, time, pitch):
        """Where its paint's edges cross level lines, `pitch` apart, that miss every corner."""
        rows = defaultdict(list)
        for layer, path in enumerate([self.glaze, *self.coats]):
            for a, b in (edge for loop in path.lines for edge in edges(path.posed(loop, time))):
                top, bottom = sorted([int(a.imag), int(b.imag)])
                for y in range(top + -top % pitch, bottom, pitch):
                    x = a.real + (b - a).real * (y + 0.5 - a.imag) / (b - a).imag
                    rows[y + 0.5].append(Crossing(x, layer, 1 if a.imag < b.imag else -1, (a, b)))
        return rows

    def color_at(self, x, row):
        windings = Counter()
        for crossing in row:
            windings[crossing.layer] += crossing.sign * (crossing.x > x)
        layers = [layer for layer, winding in windings.items() if winding]
        return [self.glaze, *self.coats][max(layers)].get("fill") if layers else None


class Plate(Ceramic):
    def __init__(self, group):
        super().__init__(group, [child for child in group.children if child.tag == "path"])
        self.start = group.posed(self.edge, 0)
        self.center = group.pose(0)[1]
        self.goes = group.moments()[-1]
        [self.cracks] = [child.children for child in group.children if child.tag == "g"]
        self.shards = []


class Shard(Ceramic):
    def __init__(self, group):
        super().__init__(group, group.children)
        self.appears = min(time for time in group.moments() if group.is_shown(time))
        self.lands = group.moments()[-1]
        self.start, self.end = group.posed(self.edge, self.appears), group.posed(self.edge, self.lands)
        self.center = sum(self.end) / len(self.end)
        self.reach = max(abs(point - self.center) for point in self.end)


def check_fit(plate, given):
    """The shards fit back together: each edge is met by another shard's, or is part of the rim."""
    assert all(abs(abs(point) - given["diameter"] * 50) < 1 for point in plate.edge)
    unmet = Counter(edge for shard in plate.shards for edge in edges(shard.start))
    unmet.update((b, a) for a, b in edges(plate.start))
    assert all(count == 1 == unmet[b, a] for (a, b), count in unmet.items())
    assert all(area(shard.start) > 0 for shard in plate.shards)


def check_pattern(plate, pattern):
    """The plate has its pattern's colors, in order, with a coat for each copy of a shape."""
    assert plate.glaze.get("fill") == pattern["glaze"]
    colors = [layer["color"] for layer in pattern["layers"] for _ in range(layer.get("repeat", 1))]
    assert [coat.get("fill") for coat in plate.coats] == colors


def check_paint(plate):
    """Each shard appears in the colors that the plate had there. Neither has paint beyond its edge."""
    pitch = int((area(plate.edge) / len(plate.shards)) ** 0.5 / 12)
    whole = plate.rows(plate.goes - 1, pitch)
    for piece in [plate, *plate.shards]:
        rows = piece.rows(plate.goes, pitch)
        assert rows
        for y, row in rows.items():
            glaze = [crossing for crossing in row if crossing.layer == 0]
            left, right = min(each.x for each in row), max(each.x for each in row)
            changes = {each.x for each in row + whole[y] if left <= each.x <= right}
            for x in ((a + b) / 2 for a, b in pairwise(sorted(changes)) if b - a > 1):
                expected = piece.color_at(x, glaze) and plate.color_at(x, whole[y])
                assert piece.color_at(x, row) == expected or is_on_an_edge(x, y, row + whole[y]), (x, y)


def is_on_an_edge(x, y, row):
    """Cutting can move the edge of the paint by a unit."""
    return any(distance_to_edge(complex(x, y), crossing.edge) <= 1 for crossing in row)


def check_cracks(plate):
    """The drawn cracks are the shards' edges, and each stops at the rim or at an older one."""
    drawn, ends = Counter(edges(plate.start)), []
    reached = dict.fromkeys(plate.start, 0)
    for crack in plate.cracks:
        [line], [growth] = crack.lines, crack.animations
        points = crack.posed(line, growth.begin)
        drawn.update([*pairwise(points), *pairwise(points[::-1])])

        # A crack is one dash, as long as its path, that slides in from the start.
        assert [crack.get(name) for name in ["pathLength", "stroke-dasharray", "fill"]] == ["1", "1 2", "none"]
        assert 1 <= float(crack.get("stroke-dashoffset", growth.begin - 1)) <= 2
        times = [growth.begin, growth.end, plate.goes - 1]
        assert [crack.get("stroke-dashoffset", time) for time in times] == [1, 0, 0]
        assert all(crack.is_shown(time) for time in times) and "z" not in crack.get("d")
        assert crack.get("stroke").startswith("#") and int(crack.get("stroke-width")) > 0

        lengths = list(accumulate((abs(b - a) for a, b in pairwise(points)), initial=0))
        for point, length in zip(points[:-1], lengths):
            assert point not in reached or length == 0, f"two cracks cross at {point}"
            time = growth.begin + (growth.end - growth.begin) * length / lengths[-1]
            reached[point] = min(time, reached.get(point, time))
        ends.append((points[-1], growth.end))

    assert drawn == Counter(edge for shard in plate.shards for edge in edges(shard.start))

    # Times are written in whole milliseconds.
    assert all(reached[point] <= time + 1 for point, time in ends)


def check_blows(plate, given, shard_size):
    """Each blow is shown in turn, within a fifth of a shard or so of its impact, where shards meet.

    Only a later blow on the rim, beside a crack from an earlier one, may leave its shard whole.
    """
    rings = [child for child in plate.group.children if child.tag == "circle"]
    places = [complex(int(ring.get("cx")), int(ring.get("cy"))) for ring in rings]
    beside = 0.5 * min(shard_size, given["diameter"] / 4)
    for index, (place, impact) in enumerate(zip(places, given["impacts"], strict=True)):
        assert abs(place / 100 - complex(*impact)) < 0.22 * shard_size
        if sum(plate.center + place in shard.start for shard in plate.shards) < 2:
            older = [crack.lines[0] for crack in plate.cracks if crack.lines[0][0] in places[:index]]
            assert place in plate.edge
            assert any(abs(point - place) / 100 < beside for line in older for point in line)
    assert all(a.animations[0].begin < b.animations[0].begin for a, b in pairwise(rings))


def check_burst(plate):
    """The plate stands until its shards appear, and from then on they're never hidden."""
    assert all(plate.group.pose(time) == (1, plate.center) for time in [0, plate.goes - 1])
    for shard in plate.shards:
        for time in plate.group.moments() + shard.group.moments():
            assert plate.group.is_shown(time) == (time < plate.goes) != shard.group.is_shown(time)
        assert shard.group.is_shown(STILL) and not plate.group.is_shown(STILL)


def check_flight(shard):
    """The shard turns as it moves, and never jumps."""
    group = shard.group
    [move], [turn] = (
        [each for each in group.animations if each.get("type") == kind] for kind in ["translate", "rotate"]
    )
    assert (move.begin, move.end) == (turn.begin, turn.end) == (shard.appears, shard.lands)
    assert move.times == turn.times == sorted(set(move.times))
    for share, place, [angle] in zip(move.times, move.keys, turn.keys):
        time = min(move.begin + share * (move.end - move.begin), move.end - 1e-6)
        turning, center = group.pose(time)
        assert abs(center - complex(*place)) < 0.01 and abs(turning - 1j ** (angle / 90)) < 1e-6

    # It stays where its flight ends, and that's where a still viewer shows it.
    arrival = group.posed(shard.edge, shard.lands - 1e-6)
    assert all(abs(a - b) < 0.01 for a, b in zip(arrival, shard.end))
    assert group.posed(shard.edge, STILL) == shard.end


def check_ground(outline, ground):
    """The dark ground is the body that README.md's rule gives, at points all over the outline."""
    border = [edge for loop in outline for edge in edges(loop)]
    corners = [a for a, _ in border]
    xs, ys = (
        [min(ends) + (max(ends) - min(ends)) * (step + 0.5**0.5) / 50 for step in range(-1, 51)]
        for ends in [[a.real for a in corners], [a.imag for a in corners]]
    )

    def filled(sides, is_filled):
        rows = {y: [(a, b) for a, b in sides if (a.imag > y) != (b.imag > y)] for y in ys}
        return {complex(x, y) for y in ys for x in xs if is_filled(complex(x, y), rows[y])}

    body = set()
    for covered in sorted((filled(edges(loop), winding) for loop in outline), key=len, reverse=True):
        body = body - covered if covered <= body else body | covered
    for point in body ^ filled(ground, is_inside):
        assert any(distance_to_edge(point, edge) < 1 for edge in border), point


def flattened(path):
    """A path's loops, with its curves in the program's straight pieces. It draws a title that way."""
    scene = {
        "plates": [{"pattern": "jade", "diameter": 10, "impacts": [[0, 0]]}],
        "outline": "M90000 90000h1v1Z",
        "film": {"title": {"path": path, "color": "#000"}},
    }
    return player.load(shatter(scene).stdout).find("id", "title")[0].lines


def check(scene):
    run = shatter(scene)
    svg = player.load(run.stdout)
    plates = [Plate(group) for group in svg.find("class", "plate")]
    shards = [Shard(group) for group in svg.find("class", "shard")]

    # The scenery is at the back, so it covers nothing.
    film = scene.get("film", {})
    colors = {"wall": "#e4dac8", "shelf": "#8a6a4b", "grout": "#2a211b", **film.get("colors", {})}
    fills = {"wall": colors["wall"], "shelf": colors["shelf"], "bed": colors["grout"]}
    fills["title"] = film.get("title", {}).get("color", "none")
    scenery = [(name, fill) for name, fill in fills.items() if fill != "none"]
    assert [(each.get("id"), each.get("fill")) for each in svg.layers[: len(scenery)]] == scenery
    assert svg.layers[len(scenery) :] == [ceramic.group for ceramic in plates + shards]
    [shelf], [bed] = svg.find("id", "shelf"), svg.find("id", "bed")

    lines = [each.line for each in plates + shards] + [crack for plate in plates for crack in plate.cracks]
    assert all(line.get("stroke") == colors["grout"] for line in lines)

    line_width = min(0.4, scene.get("grout", 2), scene.get("shard_size", 25) / 25)
    for shard in shards:
        min(plates, key=lambda plate: abs(plate.center - shard.start[0])).shards.append(shard)
        check_flight(shard)
        assert abs(int(shard.line.get("stroke-width")) - 100 * line_width) <= 0.5
        assert bed.is_shown(shard.lands)
    for plate, given in zip(plates, scene["plates"], strict=True):
        check_fit(plate, given)
        check_pattern(plate, {**BUILT_IN, **scene.get("patterns", {})}[given["pattern"]])
        check_paint(plate)
        check_cracks(plate)
        check_blows(plate, given, scene.get("shard_size", 25))
        check_burst(plate)

    outline = flattened(scene["outline"])
    ground = [edge for loop in bed.lines for edge in edges(bed.posed(loop, STILL))]
    assert bed.get("fill-rule") == "evenodd"
    check_ground(outline, ground)
    if polygon := re.fullmatch(r"M([-.\d ]*)Z?", scene["outline"]):
        given = [round(float(word) * 100) for word in re.findall(r"-?[.\d]+", polygon[1])]
        assert outline == [list(map(complex, given[::2], given[1::2]))]

    border = [edge for loop in outline for edge in edges(loop)]
    laid = [shard for shard in shards if is_inside(shard.end[0], ground)]
    pile = shards[len(laid) :]
    assert laid == shards[: len(laid)]
    assert run.stderr.startswith(f"{len(shards)} shards: {len(laid)} in the mosaic, {len(pile)} on")

    # Placed shards keep their grout, and no shard or hole is covered by a shard.
    check_apart([border] + [edges(shard.end) for shard in laid], scene.get("grout", 2) * 100)
    check_apart([edges(shard.end) for shard in pile], 1)
    marks = [(None, loop[0]) for loop in outline] + [(shard, shard.end[0]) for shard in shards]
    for shard in shards:
        for other, point in marks:
            if other is not shard and abs(point - shard.center) <= shard.reach:
                assert not is_inside(point, edges(shard.end))

    # Every shard ends in view, and the pile is between the outline and the shelf.
    left, top, width, height = player.numbers(svg.get("viewBox"))
    for point in (point for shard in shards for point in shard.end):
        assert left < point.real < left + width and top < point.imag < top + height
    lowest = max(a.imag for a, _ in border)
    for point in (point for shard in pile for point in shard.end):
        assert lowest < point.imag <= int(shelf.get("y"))

    return sorted(laid, key=lambda shard: shard.lands), pile, abs(area(outline[0]))


def middles_of_tenths(laid):
    tenths = [laid[len(laid) * n // 10 : len(laid) * (n + 1) // 10] for n in range(10)]
    return [sum(shard.center.real for shard in tenth) / len(tenth) for tenth in tenths]


def check_coil(spine, half_widths, head_is_last=False):
    """A serpent that's coiled around the origin settles along its spine, which is in millimetres."""
    outer, inner = (
        [point * (1 + side * half / abs(point)) for point, half in zip(spine, half_widths, strict=True)]
        for side in [1, -1]
    )
    scene = {
        "plates": [{"pattern": "delft", "diameter": 230, "impacts": [[20, 9]]}],
        "outline": "M" + " ".join(f"{point.real:.2f} {point.imag:.2f}" for point in outer + inner[::-1]),
        "shard_size": 12,
    }
    if head_is_last:
        spine = spine[::-1]
        scene["head"] = [spine[0].real, spine[0].imag]

    along = dict(zip(spine, accumulate((abs(b - a) for a, b in pairwise(spine)), initial=0)))
    landings = [along[min(spine, key=lambda point: abs(point * 100 - shard.center))] for shard in check(scene)[0]]

    # A shard may fill a gap just behind the front, and the ends may be too thin for one.
    slack = 3 * scene["shard_size"]
    assert landings[0] < slack and landings[-1] > along[spine[-1]] - slack
    for front, landing in zip(accumulate(landings, max), landings[1:]):
        assert abs(landing - front) < slack, (front, landing)


def check_order(scene, boxes):
    """Each box, given by two corners in millimetres, has shards. They land before the next box's."""
    laid = check(scene)[0]
    centers = [shard.center / 100 for shard in laid]
    turns = [
        [at for at, center in enumerate(centers) if a.real < center.real < b.real and a.imag < center.imag < b.imag]
        for a, b in boxes
    ]
    assert all(turns) and all(max(first) < min(second) for first, second in pairwise(turns)), turns


def check_warning(diameter, length, widths):
    """A straight body, of these widths from head to tail, is said to be unfinished just if it is."""
    xs = [length * at // (len(widths) - 1) for at in range(len(widths))]
    corners = [*zip(xs, widths), (length, 0), (0, 0)]
    run = shatter(
        {
            "plates": [{"pattern": "jade", "diameter": diameter, "impacts": [[9, 4]]}],
            "outline": "M" + " ".join(f"{x} {y}" for x, y in corners),
            "shard_size": 20,
        }
    )
    shards = [Shard(group) for group in player.load(run.stdout).find("class", "shard")]
    laid = sorted(shard.center.real / 100 for shard in shards if shard.center.imag < max(widths) * 100)
    gaps = list(pairwise([0, *laid, length]))
    warnings = [int(percent) for percent in re.findall(r"(\d+)% of the way", run.stderr)]

    # How far it is to the tail is measured by area.
    steps = zip(pairwise(xs), pairwise(widths))
    areas = [0, *accumulate(a + (b - a) * x / (end - start) for (start, end), (a, b) in steps for x in range(end - start))]

    # Eight shards' length of bare body is always reported, and a body with no gap in it never is.
    for start, end in gaps:
        if end - start > 8 * 20:
            assert warnings and min(warnings) < 100 * areas[int(start) + 40] / areas[-1], (start, end, run.stderr)
    if all(end - start < 20 for start, end in gaps):
        assert not warnings or len(laid) == len(shards), run.stderr


def check_limb(length, width, gap, grout, turning):
    """A limb runs beside a wide part, with shards to spare. A warning says just whether it's bare."""
    top = 100 + gap
    corners = [0, 500, 500 + 100j, 40 + 100j, 40 + top * 1j, 40 + length + top * 1j]
    corners += [corners[-1] + width * 1j, (top + width) * 1j]
    run = shatter(
        {
            "plates": [{"pattern": "jade", "diameter": 340, "impacts": [[9, 4]]}],
            "outline": "M" + " ".join(f"{(p * turning).real:.2f} {(p * turning).imag:.2f}" for p in corners),
            "grout": grout,
        }
    )
    shards = [Shard(group) for group in player.load(run.stdout).find("class", "shard")]
    centers = [shard.center / 100 / turning for shard in shards[: int(run.stderr.split()[2])]]
    laid = sorted(center.real for center in centers if center.real > 40 and center.imag > top)
    longest = max(end - start for start, end in pairwise([40, *laid, 40 + length]))

    # The room is what the grout leaves, in shards. Those at a gap's ends reach into it.
    room_per_mm = (width - 2 * grout) / (sum(area(shard.end) for shard in shards) / len(shards) / 100**2)
    is_reported = "The shards that fit ran out" in run.stderr
    if (longest - 25) * room_per_mm > 2:
        assert is_reported, (length, width, gap, grout, turning)
    if longest * room_per_mm < 0.5 or longest < 25:
        assert not is_reported, (length, width, gap, grout, turning)


def main():
    serpent = example("serpent")
    laid, pile, bed_area = check(serpent)
    assert sum(area(shard.end) for shard in laid) > 0.7 * bed_area and pile

    # This serpent runs from left to right, so each tenth of it lands to the right of the one before,
    # unless its head is put at the far end.
    middles = middles_of_tenths(laid)
    assert middles == sorted(middles)
    middles = middles_of_tenths(check({**serpent, "head": [1691, 157]})[0])
    assert middles == sorted(middles, reverse=True)

    # Two and a half turns of a spiral, 1 mm apart, from the outside in and from the inside out.
    spiral = [cmath.rect(110 - 31 * step / 80, cmath.tau * step / 80) for step in range(201)]
    check_coil(spiral, [15] * 201)
    check_coil(spiral, [15] * 201, head_is_last=True)

    # The same, with turns that touch.
    check_coil(spiral, [15.5] * 201)

    # A ring whose thin tongue all but touches its tail.
    ring = [cmath.rect(100, (cmath.tau - 0.01) * step / 120) for step in range(121)]
    check_coil(ring, [0.1] * 3 + [18] * 118)

    # A coil whose crossing is laid after the neck, and before the top of the coil and then the tail.
    plates = [{**DELFT, "diameter": 280}]
    coil = [(40j, 170 + 100j), (200 + 40j, 260 + 100j), (200 - 100j, 400 - 40j), (200 + 100j, 260 + 300j)]
    check_order({"plates": plates, "outline": "M0 100H400V-100H200V300H260V-40H340V40H0Z"}, coil)

    # The same in two loops, with a round head drawn over the neck, and an eye and a pupil over both.
    head = "M-90 70a60 60 0 0 0 120 0a60 60 0 0 0-120 0 M-25 50h40v40h-40Z M-19 56h28v28h-28Z"
    outline = head + "M-40 100H400V-100H340V40H-40Z M400-100H200V300H260V-40H400Z"
    plates = [{**plates[0], "diameter": 320}]
    check_order({"plates": plates, "outline": outline, "shard_size": 18}, [(-90, -50 + 140j), *coil])

    # Bodies that swell and narrow, with too few shards for them or plenty.
    rng = random.Random(1)
    for _ in range(30):
        widths = [rng.choice([18, 22, 26, 30, 60]) for _ in range(rng.randint(2, 5))]
        check_warning(rng.choice([100, 160, 260]), rng.choice([150, 800, 2000]), widths)

    # Limbs from a stub to the body's length, and from a thread to a few shards wide, at any angle.
    for _ in range(30):
        length, width = rng.choice([20, 200, 450]), rng.choice([4, 8, 10, 12, 14, 60])
        check_limb(length, width, rng.choice([0.1, 20]), rng.choice([0.1, 1, 2]), 1j ** rng.uniform(0, 4))

    # An outline that crosses itself, with hairline and with wide grout, and blows on the very rim.
    plate = {"pattern": "imari", "diameter": 150, "impacts": [[75, 0], [75, 0], [0, -74], [0, 0]]}
    star = "M0-120 70 97-114-37 114-37-70 97Z"
    for grout in [0.1, 9]:
        assert check({"plates": [plate], "outline": star, "grout": grout, "shard_size": 15})[0]

    # The second blow is on the rim, just beside one of the first's cracks, and adds none of its own.
    plate = {"pattern": "jade", "diameter": 150, "impacts": [[54.6, 16.3], [69.8, 20.4]]}
    check({"plates": [plate], "outline": star, "shard_size": 40, "seed": 11312})

    # A pattern that runs far over the rim, on a plate that's struck twice in its middle.
    layers = [
        {"color": "#00f", "band": [80, 200]},
        {"color": "#f00", "dot": [100, 45], "repeat": 3},
        {"color": "#0f0", "path": "M-900-9 H900 V9 H-900", "turn": 20},
    ]
    plate = {"pattern": "spilled", "diameter": 90, "impacts": [[0, 0], [0, 0]]}
    check({"patterns": {"spilled": {"glaze": "#fff", "layers": layers}}, "plates": [plate], "outline": star})

    # The smallest shards, whose line is 0.08 mm wide.
    plate = {**DELFT, "diameter": 40}
    laid = check({"plates": [plate], "outline": "M0 0H70V18H0Z", "shard_size": 2, "grout": 0.5})[0]
    assert laid[0].line.get("stroke-width") == "8"

    # A wall of several thousand shards.
    laid, pile, bed_area = check({**serpent, "shard_size": 9, "grout": 0.8, "seed": -5})
    assert len(laid) > 2000


if __name__ == "__main__":
    main()
