# Finds the plates, the shards and the shelf in an SVG, with their shapes, paint and times.
from collections import Counter, defaultdict, namedtuple

import player
from geometry import edges
from program import shatter

Crossing = namedtuple("Crossing", "x layer sign edge")


class Ceramic:
    """A plate or a shard: a glaze, coats of paint over that, and a line around them."""

    def __init__(self, group, paths):
        self.group = group
        self.glaze, *self.coats, self.line = paths
        [self.edge] = self.glaze.lines

        # Nothing can change its size or hide a part of it: its paths are fixed, and a pose is rigid.
        for path in paths:
            assert path.tag == "path" and not path.animations and not path.children
            assert set(path.attributes) == {"d", "fill"} | ({"stroke"} if path is self.line else set())
        assert self.line.lines == [self.edge] and self.line.get("fill") == "none"

    def rows(self, time, pitch):
        """Where its paint's edges cross level lines, `pitch` apart, that miss every corner."""
        rows = defaultdict(list)
        for layer, path in enumerate([self.glaze, *self.coats]):
            for a, b in (edge for loop in path.lines for edge in edges(path.posed(loop, time))):
                top, bottom = sorted([int(a.imag), int(b.imag)])
                for y in range(top + -top % pitch, bottom, pitch):
                    x = a.real + (b - a).real * (y + 0.5 - a.imag) / (b - a).imag
                    rows[y + 0.5].append(Crossing(x, layer, 1 if a.imag < b.imag else -1, (a, b)))
        return rows

    def color_at(self, x, row):
        windings = Counter()
        for crossing in row:
            windings[crossing.layer] += crossing.sign * (crossing.x > x)
        layers = [layer for layer, winding in windings.items() if winding]
        return [self.glaze, *self.coats][max(layers)].get("fill") if layers else None


class Plate(Ceramic):
    def __init__(self, group):
        super().__init__(group, [child for child in group.children if child.tag == "path"])
        self.start = group.posed(self.edge, 0)
        self.center = group.pose(0)[1]
        self.goes = group.moments()[-1]
        [self.cracks] = [child.children for child in group.children if child.tag == "g"]
        self.shards = []


class Shard(Ceramic):
    def __init__(self, group):
        super().__init__(group, group.children)
        self.appears = min(time for time in group.moments() if group.is_shown(time))
        self.lands = group.moments()[-1]
        self.start, self.end = group.posed(self.edge, self.appears), group.posed(self.edge, self.lands)
        self.center = sum(self.end) / len(self.end)
        self.reach = max(abs(point - self.center) for point in self.end)


class Picture:
    """What the program draws for a scene, and what it says of that."""

    def __init__(self, scene):
        run = shatter(scene)
        self.svg = player.load(run.stdout)
        self.plates = [Plate(group) for group in self.svg.find("class", "plate")]
        self.shards = [Shard(group) for group in self.svg.find("class", "shard")]
        self.summary = run.stderr
        self.laid_count = int(run.stderr.split()[2])


def rectangle(shape):
    """The x, y, width and height of the wall or the shelf, which is a path if it's very large."""
    if shape.tag == "path":
        x, y, width, *steps = player.numbers(shape.get("d").strip("Mz").replace("l", " "))
        assert steps == [0, 0, steps[2], -width, 0]
        return [x, y, width, steps[2]]

    # Chromium would cut a longer one short.
    lengths = [float(shape.get(name)) for name in ["x", "y", "width", "height"]]
    assert max(map(abs, lengths)) < 2**25 - 4
    return lengths


def shelf_top(svg):
    [shelf] = svg.find("id", "shelf")
    return rectangle(shelf)[1]
