# `check` runs the program on a scene, and checks the rules on the SVG that it writes. This shares no
# code with the program, and reads only what a browser would.
import json
import re
from collections import Counter, defaultdict
from itertools import accumulate, pairwise

import player
from geometry import area, distance, distance_to_edge, edges, is_inside, winding
from picture import Picture, shelf_top
from player import STILL
from program import shatter
from scenes import PROJECT

BUILT_IN = json.loads((PROJECT / "src/patterns.json").read_text())


def check_apart(shapes, gap):
    """No two of these lists of edges come within `gap`."""
    cell_size = 4 * gap + 400
    grid = defaultdict(list)
    for shape in shapes:
        cells = []
        for a, b in shape:
            columns, rows = (
                range(int((min(ends) - gap / 2) // cell_size), int((max(ends) + gap / 2) // cell_size) + 1)
                for ends in [(a.real, b.real), (a.imag, b.imag)]
            )
            cells += [((x, y), (a, b)) for x in columns for y in rows]
        for cell, edge in cells:
            assert all(distance(edge, other) >= gap for other in grid[cell]), f"too near: {edge}"
        for cell, edge in cells:
            grid[cell].append(edge)


def check_fit(plate, given):
    """The shards fit back together: each edge is met by another shard's, or is part of the rim."""
    assert all(abs(abs(point) - given["diameter"] * 50) < 1 for point in plate.edge)
    unmet = Counter(edge for shard in plate.shards for edge in edges(shard.start))
    unmet.update((b, a) for a, b in edges(plate.start))
    assert all(count == 1 == unmet[b, a] for (a, b), count in unmet.items())
    assert all(area(shard.start) > 0 for shard in plate.shards)


def check_pattern(plate, pattern):
    """The plate has its pattern's colors, in order, with a coat for each copy of a shape."""
    assert plate.glaze.get("fill") == pattern["glaze"]
    colors = [layer["color"] for layer in pattern["layers"] for _ in range(layer.get("repeat", 1))]
    assert [coat.get("fill") for coat in plate.coats] == colors


def check_paint(plate):
    """Each shard appears in the colors that the plate had there. Neither has paint beyond its edge."""
    pitch = int((area(plate.edge) / len(plate.shards)) ** 0.5 / 12)
    whole = plate.rows(plate.goes - 1, pitch)
    for piece in [plate, *plate.shards]:
        rows = piece.rows(plate.goes, pitch)
        assert rows
        for y, row in rows.items():
            glaze = [crossing for crossing in row if crossing.layer == 0]
            left, right = min(each.x for each in row), max(each.x for each in row)
            changes = {each.x for each in row + whole[y] if left <= each.x <= right}
            for x in ((a + b) / 2 for a, b in pairwise(sorted(changes)) if b - a > 1):
                expected = piece.color_at(x, glaze) and plate.color_at(x, whole[y])
                assert piece.color_at(x, row) == expected or is_on_an_edge(x, y, row + whole[y]), (x, y)


def is_on_an_edge(x, y, row):
    """Cutting can move the edge of the paint by a unit."""
    return any(distance_to_edge(complex(x, y), crossing.edge) <= 1 for crossing in row)


def check_cracks(plate):
    """The drawn cracks are the shards' edges, and each stops at the rim or at an older one."""
    drawn, ends = Counter(edges(plate.start)), []
    reached = dict.fromkeys(plate.start, 0)
    for crack in plate.cracks:
        [line], [growth] = crack.lines, crack.animations
        points = crack.posed(line, growth.begin)
        drawn.update([*pairwise(points), *pairwise(points[::-1])])

        # A crack is one dash, as long as its path, that slides in from the start.
        assert [crack.get(name) for name in ["pathLength", "stroke-dasharray", "fill"]] == ["1", "1 2", "none"]
        assert 1 <= float(crack.get("stroke-dashoffset", growth.begin - 1)) <= 2
        times = [growth.begin, growth.end, plate.goes - 1]
        assert [crack.get("stroke-dashoffset", time) for time in times] == [1, 0, 0]
        assert all(crack.is_shown(time) for time in times) and "z" not in crack.get("d")
        assert crack.get("stroke").startswith("#") and int(crack.get("stroke-width")) > 0

        lengths = list(accumulate((abs(b - a) for a, b in pairwise(points)), initial=0))
        for point, length in zip(points[:-1], lengths):
            assert point not in reached or length == 0, f"two cracks cross at {point}"
            time = growth.begin + (growth.end - growth.begin) * length / lengths[-1]
            reached[point] = min(time, reached.get(point, time))
        ends.append((points[-1], growth.end))

    assert drawn == Counter(edge for shard in plate.shards for edge in edges(shard.start))

    # Times are written in whole milliseconds.
    assert all(reached[point] <= time + 1 for point, time in ends)


def check_blows(plate, given, shard_size):
    """Each blow is shown in turn, within a fifth of a shard or so of its impact, where shards meet.

    Only a later blow on the rim, beside a crack from an earlier one, may leave its shard whole.
    """
    rings = [child for child in plate.group.children if child.tag == "circle"]
    places = [complex(int(ring.get("cx")), int(ring.get("cy"))) for ring in rings]
    beside = 0.5 * min(shard_size, given["diameter"] / 4)
    for index, (place, impact) in enumerate(zip(places, given["impacts"], strict=True)):
        assert abs(place / 100 - complex(*impact)) < 0.22 * shard_size
        if sum(plate.center + place in shard.start for shard in plate.shards) < 2:
            older = [crack.lines[0] for crack in plate.cracks if crack.lines[0][0] in places[:index]]
            assert place in plate.edge
            assert any(abs(point - place) / 100 < beside for line in older for point in line)
    assert all(a.animations[0].begin < b.animations[0].begin for a, b in pairwise(rings))


def check_burst(plate):
    """The plate stands until its shards appear, and from then on they're never hidden."""
    assert all(plate.group.pose(time) == (1, plate.center) for time in [0, plate.goes - 1])
    for shard in plate.shards:
        for time in plate.group.moments() + shard.group.moments():
            assert plate.group.is_shown(time) == (time < plate.goes) != shard.group.is_shown(time)
        assert shard.group.is_shown(STILL) and not plate.group.is_shown(STILL)


def check_flight(shard):
    """The shard turns as it moves, and never jumps."""
    group = shard.group
    [move], [turn] = (
        [each for each in group.animations if each.get("type") == kind] for kind in ["translate", "rotate"]
    )
    assert (move.begin, move.end) == (turn.begin, turn.end) == (shard.appears, shard.lands)
    assert move.times == turn.times == sorted(set(move.times))
    for share, place, [angle] in zip(move.times, move.keys, turn.keys):
        time = min(move.begin + share * (move.end - move.begin), move.end - 1e-6)
        turning, center = group.pose(time)
        assert abs(center - complex(*place)) < 0.01 and abs(turning - 1j ** (angle / 90)) < 1e-6

    # It stays where its flight ends, and that's where a still viewer shows it.
    arrival = group.posed(shard.edge, shard.lands - 1e-6)
    assert all(abs(a - b) < 0.01 for a, b in zip(arrival, shard.end))
    assert group.posed(shard.edge, STILL) == shard.end


def check_ground(outline, ground):
    """The dark ground is the body that README.md's rule gives, at points all over the outline."""
    border = [edge for loop in outline for edge in edges(loop)]
    corners = [a for a, _ in border]
    xs, ys = (
        [min(ends) + (max(ends) - min(ends)) * (step + 0.5**0.5) / 50 for step in range(-1, 51)]
        for ends in [[a.real for a in corners], [a.imag for a in corners]]
    )

    def filled(sides, is_filled):
        rows = {y: [(a, b) for a, b in sides if (a.imag > y) != (b.imag > y)] for y in ys}
        return {complex(x, y) for y in ys for x in xs if is_filled(complex(x, y), rows[y])}

    body = set()
    for covered in sorted((filled(edges(loop), winding) for loop in outline), key=len, reverse=True):
        body = body - covered if covered <= body else body | covered
    for point in body ^ filled(ground, is_inside):
        assert any(distance_to_edge(point, edge) < 1 for edge in border), point


def flattened(path):
    """A path's loops, with its curves in the program's straight pieces. It draws a title that way."""
    scene = {
        "plates": [{"pattern": "jade", "diameter": 10, "impacts": [[0, 0]]}],
        "outline": "M90000 90000h1v1Z",
        "film": {"title": {"path": path, "color": "#000"}},
    }
    return player.load(shatter(scene).stdout).find("id", "title")[0].lines


def check_scenery(picture, film):
    """Everything has the film's colors, and the scenery is at the back, so it covers nothing."""
    colors = {"wall": "#e4dac8", "shelf": "#8a6a4b", "grout": "#2a211b", **film.get("colors", {})}
    fills = {"wall": colors["wall"], "shelf": colors["shelf"], "bed": colors["grout"]}
    fills["title"] = film.get("title", {}).get("color", "none")
    scenery = [(name, fill) for name, fill in fills.items() if fill != "none"]
    layers, ceramics = picture.svg.layers, picture.plates + picture.shards
    assert [(each.get("id"), each.get("fill")) for each in layers[: len(scenery)]] == scenery
    assert layers[len(scenery) :] == [ceramic.group for ceramic in ceramics]

    lines = [each.line for each in ceramics] + [crack for plate in picture.plates for crack in plate.cracks]
    assert all(line.get("stroke") == colors["grout"] for line in lines)


def check_plates(picture, scene):
    for plate, given in zip(picture.plates, scene["plates"], strict=True):
        check_fit(plate, given)
        check_pattern(plate, {**BUILT_IN, **scene.get("patterns", {})}[given["pattern"]])
        check_paint(plate)
        check_cracks(plate)
        check_blows(plate, given, scene.get("shard_size", 25))
        check_burst(plate)


def check_shards(picture, scene):
    """Each has a line of the right width, flies smoothly, and lands once the ground is shown."""
    [ground] = picture.svg.find("id", "bed")
    line_width = min(0.4, scene.get("grout", 2), scene.get("shard_size", 25) / 25)
    for shard in picture.shards:
        check_flight(shard)
        assert abs(int(shard.line.get("stroke-width")) - 100 * line_width) <= 0.5
        assert ground.is_shown(shard.lands)


def check_outline(outline, path):
    """A plain polygon has just the corners that were written."""
    if polygon := re.fullmatch(r"M([-.\d ]*)Z?", path):
        given = [round(float(word) * 100) for word in re.findall(r"-?[.\d]+", polygon[1])]
        assert outline == [list(map(complex, given[::2], given[1::2]))]


def check_counts(picture, laid, pile):
    """The mosaic's shards come first, and the summary counts them."""
    assert laid + pile == picture.shards
    assert picture.summary.startswith(f"{len(picture.shards)} shards: {len(laid)} in the mosaic, {len(pile)} on")


def check_spacing(outline, laid, pile, grout):
    """Placed shards keep their grout, and no shard or hole is covered by a shard."""
    border = [edge for loop in outline for edge in edges(loop)]
    check_apart([border] + [edges(shard.end) for shard in laid], grout * 100)
    check_apart([edges(shard.end) for shard in pile], 1)
    marks = [(None, loop[0]) for loop in outline] + [(shard, shard.end[0]) for shard in laid + pile]
    for shard in laid + pile:
        for other, point in marks:
            if other is not shard and abs(point - shard.center) <= shard.reach:
                assert not is_inside(point, edges(shard.end))


def check_in_view(picture, outline, pile):
    """Every shard ends in view, and the pile is between the outline and the shelf."""
    left, top, width, height = player.numbers(picture.svg.get("viewBox"))
    for point in (point for shard in picture.shards for point in shard.end):
        assert left < point.real < left + width and top < point.imag < top + height
    lowest, floor = max(corner.imag for loop in outline for corner in loop), shelf_top(picture.svg)
    for point in (point for shard in pile for point in shard.end):
        assert lowest < point.imag <= floor


def ground_of(svg):
    """The edges of the dark ground, which is what's inside an odd number of its loops."""
    [ground] = svg.find("id", "bed")
    assert ground.get("fill-rule") == "evenodd"
    return [edge for loop in ground.lines for edge in edges(ground.posed(loop, STILL))]


def check(scene):
    """Returns the mosaic's shards in order of landing, the pile's, and the area of the outline's first loop."""
    picture, outline = Picture(scene), flattened(scene["outline"])
    ground = ground_of(picture.svg)
    laid = [shard for shard in picture.shards if is_inside(shard.end[0], ground)]
    pile = picture.shards[len(laid) :]
    for shard in picture.shards:
        min(picture.plates, key=lambda plate: abs(plate.center - shard.start[0])).shards.append(shard)

    check_scenery(picture, scene.get("film", {}))
    check_plates(picture, scene)
    check_shards(picture, scene)
    check_outline(outline, scene["outline"])
    check_ground(outline, ground)
    check_counts(picture, laid, pile)
    check_spacing(outline, laid, pile, scene.get("grout", 2))
    check_in_view(picture, outline, pile)
    return sorted(laid, key=lambda shard: shard.lands), pile, abs(area(outline[0]))
