#!/usr/bin/env python3
# Checks what the SVG from the built program, $PROGRAM, shows while it loads. A browser draws what
# has arrived, but starts no animation until it has all of it.
import re

import player
from player import STILL
from rules import shatter

BAR = {"plates": [{"pattern": "delft", "diameter": 100, "impacts": [[10, 5]]}], "outline": "M0 0H150V40H0Z"}
TITLE = {"path": "M55 60H95V70H80V110H70V70H55Z", "color": "#f4b728"}


def arrivals(text):
    """The SVG as far as each of its tags, with those that are open closed."""
    open_tags = []
    for tag in re.finditer(r"<(/?)(\w+)[^>]*?(/?)>", text):
        if tag[1]:
            open_tags.pop()
        elif not tag[3]:
            open_tags.append(tag[2])
        yield text[: tag.end()] + "".join(f"</{name}>" for name in reversed(open_tags))


def shown(element):
    """The names of all that's painted before any animation begins."""
    if element.get("display") == "none" or float(element.get("opacity", STILL, 1)) == 0:
        return set()
    if element.tag in ["svg", "g"] and element.get("class") not in ["plate", "shard"]:
        return {name for child in element.children for name in shown(child)}
    return {element.get("id") or element.get("class")}


stages = list(arrivals(shatter({**BAR, "film": {"close_up": 2, "title": TITLE}}).stdout))
names = shown(player.load(stages[len(stages) // 3]))
assert names == {"wall", "shelf"}, names
