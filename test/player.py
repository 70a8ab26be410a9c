# Works out what an animated SVG shows at a given time, in milliseconds. It knows only a little of
# SVG, and refuses the rest, so nothing can hide or stretch a shape without its knowing.
import cmath
import functools
import math
import re
import xml.etree.ElementTree as ElementTree

NAMESPACE = "{http://www.w3.org/2000/svg}"
TIMING = "attributeName begin dur fill"
ANIMATIONS = {
    "set": f"{TIMING} to",
    "animate": f"{TIMING} from to",
    "animateTransform": f"{TIMING} type additive values keyTimes calcMode keySplines",
}
SHAPES = {
    "svg": "width height viewBox stroke-width stroke-linejoin",
    "g": "id class display opacity transform fill stroke stroke-width stroke-dasharray stroke-dashoffset",
    "rect": "id x y width height fill",
    "circle": "cx cy r fill opacity",
    "path": "id d fill fill-rule opacity stroke pathLength stroke-dasharray stroke-dashoffset",
}
INHERITED = {"fill", "stroke", "stroke-width", "stroke-dasharray", "stroke-dashoffset"}

# No animation has begun at this time, so it's what a viewer that doesn't animate shows.
STILL = -math.inf


def numbers(text):
    return [float(word) for word in text.split()]


def milliseconds(text):
    return int(re.fullmatch(r"(\d+)ms", text)[1])


@functools.cache
def eased(spline, progress):
    x1, y1, x2, y2 = numbers(spline)
    assert all(0 <= number <= 1 for number in (x1, y1, x2, y2))

    def curve(first, second, t):
        return 3 * t * (1 - t) * (first * (1 - t) + second * t) + t**3

    t = 0
    for bit in range(1, 30):
        if curve(x1, x2, t + 0.5**bit) <= progress:
            t += 0.5**bit
    return curve(y1, y2, t)


class Animation:
    def __init__(self, tag, xml):
        assert set(xml.attrib) <= set(ANIMATIONS[tag].split()) and len(xml) == 0, xml.attrib
        self.tag, self.get, self.name = tag, xml.get, xml.get("attributeName")
        self.begin = milliseconds(xml.get("begin", "0ms"))
        self.end = self.begin + milliseconds(xml.get("dur"))

        # A browser silently ignores an animation that breaks one of these.
        assert self.begin < self.end and (tag == "animateTransform") == (self.name == "transform")
        if tag == "animateTransform":
            self.keys = [numbers(key) for key in xml.get("values").split(";")]
            self.times = [float(time) for time in xml.get("keyTimes").split(";")]
            self.splines = xml.get("keySplines").split(";")
            assert len(self.keys) == len(self.times) == len(self.splines) + 1
            assert self.times == sorted(self.times) and (self.times[0], self.times[-1]) == (0, 1)
            assert xml.get("calcMode") == "spline"

    def apply(self, value, time):
        if time < self.begin or (time >= self.end and self.get("fill") != "freeze"):
            return value
        progress = min((time - self.begin) / (self.end - self.begin), 1)
        if self.tag == "set":
            return self.get("to")
        if self.tag == "animate":
            return float(self.get("from")) * (1 - progress) + float(self.get("to")) * progress

        key = sum(time <= progress for time in self.times[1:-1])
        start, end = self.times[key : key + 2]
        share = eased(self.splines[key], (progress - start) / (end - start))
        mixed = " ".join(str(a + (b - a) * share) for a, b in zip(*self.keys[key : key + 2]))
        return f"{value if self.get('additive') == 'sum' else ''} {self.get('type')}({mixed})"


def read_styles(root):
    """What the styles set for each class. slow/loading.py checks those that need a browser."""
    styles = {}
    for style in root.iter(f"{NAMESPACE}style"):
        if style.text and not style.text.startswith("@supports"):
            name, opacity = re.fullmatch(r"\.([\w-]+){opacity:(\d)}", style.text).groups()
            styles[name] = {"opacity": opacity}
    return styles


class Element:
    def __init__(self, tag, xml, parent, styles):
        self.tag, self.attributes, self.parent = tag, xml.attrib | styles.get(xml.get("class"), {}), parent
        self.children, self.animations = [], []
        for child in xml:
            _, name = child.tag.split(NAMESPACE)
            if name in ANIMATIONS:
                self.animations.append(Animation(name, child))
            elif name != "style":
                self.children.append(Element(name, child, self, styles))
        used = set(xml.attrib) | {animation.name for animation in self.animations}
        assert used <= set(SHAPES[tag].split()), f"<{tag}> has {used}"

    @property
    def layers(self):
        """Its children, with the contents of the film's group in place of that."""
        return [
            layer
            for child in self.children
            for layer in (child.children if child.get("class") == "shatter-film" else [child])
        ]

    def find(self, name, value):
        return [child for child in self.layers if child.get(name) == value]

    def get(self, name, time=STILL, default=None):
        if name in INHERITED and self.parent:
            default = self.parent.get(name, time, default)
        value = self.attributes.get(name, default)
        for animation in self.animations:
            if animation.name == name:
                value = animation.apply(value, time)
        return value

    def moments(self):
        """The times when one of its animations begins or ends. Only then can it come or go."""
        return sorted({0} | {time for each in self.animations for time in (each.begin, each.end)})

    def is_shown(self, time):
        """Whether it's drawn at full strength."""
        return (
            self.get("display", time) != "none"
            and float(self.get("opacity", time, 1)) == 1
            and (not self.parent or self.parent.is_shown(time))
        )

    def pose(self, time):
        """Its point p is drawn at p * turning + place. Only a close-up may do more than move and turn."""
        turning, place = self.parent.pose(time) if self.parent else (1, 0)
        for step in self.get("transform", time, "").split(")")[:-1]:
            kind, arguments = step.strip().split("(")
            if kind == "translate":
                place += turning * complex(*numbers(arguments))
            elif kind == "scale":
                assert self.get("id") == "close-up"
                turning *= float(arguments)
            else:
                assert kind == "rotate"
                turning *= cmath.rect(1, math.radians(float(arguments)))
        return turning, place

    def posed(self, points, time):
        turning, place = self.pose(time)
        return [point * turning + place for point in points]

    @functools.cached_property
    def lines(self):
        """The points of each of a path's subpaths, before it's posed."""
        found = []
        for part in self.get("d").split("M")[1:]:
            start, steps = map(numbers, part.removesuffix("z").split("l"))
            points = [complex(*start)]
            for step in zip(steps[::2], steps[1::2], strict=True):
                points.append(points[-1] + complex(*step))
            found.append(points)
        return found


def load(text):
    root = ElementTree.fromstring(text)
    return Element("svg", root, None, read_styles(root))
