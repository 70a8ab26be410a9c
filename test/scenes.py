# The scenes, and their ingredients, that several scripts use.
import json
from pathlib import Path

PROJECT = Path(__file__).resolve().parent.parent

DELFT = {"pattern": "delft", "diameter": 100, "impacts": [[10, 5]]}
BAR = {"plates": [DELFT], "outline": "M0 0H150V40H0Z"}
TITLE = {"path": "M55 60H95V70H80V110H70V70H55Z", "color": "#f4b728"}

# Five plates of mixed sizes.
SERVICE = [{**DELFT, "diameter": diameter} for diameter in [90, 40, 60, 40, 30]]


def example(name):
    return json.loads((PROJECT / f"examples/{name}.json").read_text())


def seconds(*lengths):
    return dict(zip(["break", "scatter", "settle", "hold"], lengths, strict=True))
