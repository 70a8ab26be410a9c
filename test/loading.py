#!/usr/bin/env python3
# Checks what the SVG from the built program, $PROGRAM, shows while it loads. A browser draws what
# has arrived, but starts no animation until it has all of it.
import re
import xml.etree.ElementTree as ElementTree
from itertools import combinations

import player
from player import STILL
from program import shatter
from scenes import BAR, TITLE, seconds


def arrivals(text):
    """The SVG as far as each of its tags, with those that are open closed."""
    open_tags = []
    for tag in re.finditer(r"<(/?)(\w+)[^>]*?(/?)>", text):
        if tag[1]:
            open_tags.pop()
        elif not tag[3]:
            open_tags.append(tag[2])
        yield text[: tag.end()] + "".join(f"</{name}>" for name in reversed(open_tags))


def shown(element):
    """The names of all that's painted before any animation begins."""
    if element.get("display") == "none" or float(element.get("opacity", STILL, 1)) == 0:
        return set()
    if element.tag in ["svg", "g"] and element.get("class") not in ["plate", "shard"]:
        return {name for child in element.children for name in shown(child)}
    return {element.get("id") or element.get("class")}


def check_waiting(text):
    """The style that waits for the closing tag counts back to the film's group."""
    [count] = re.findall(r":nth-last-child\((\d+)\)", text)
    assert ElementTree.fromstring(text)[-int(count)].get("class") == "shatter-film"


def check_loading(scene, film):
    """Only the scenery shows until the last element is in. Then the finished picture does."""
    *partial, last, whole = arrivals(shatter({**scene, "film": film}).stdout)
    scenery = {"shelf"} if film.get("colors") == {"wall": "none"} else {"wall", "shelf"}
    for text in partial:
        names = shown(player.load(text))
        assert names <= scenery, (len(text), names)
    check_waiting(whole)
    for text in [last, whole]:
        assert shown(player.load(text)) == scenery | {"bed", "shard"} | ({"title"} & set(film))


check_loading(BAR, {"close_up": 2, "title": TITLE})

# Every choice of the film's fields.
FIELDS = {
    "seconds": seconds(0.5, 0.5, 0.5, 0.5),
    "close_up": 1,
    "frame": [16, 8192],
    "colors": {"wall": "none"},
    "title": TITLE,
}
plate = {"pattern": "plain", "diameter": 10, "impacts": [[1, 2]]}
small = {**BAR, "plates": [plate], "patterns": {"plain": {"glaze": "#fff", "layers": []}}}
for count in range(len(FIELDS) + 1):
    for fields in combinations(FIELDS.items(), count):
        check_loading(small, dict(fields))
