#!/usr/bin/env python3
# Checks the rules on the SVGs that the built program, $PROGRAM, writes for the example and for hard scenes.
from checks import check
from geometry import area
from scenes import DELFT, example


def middles_of_tenths(laid):
    tenths = [laid[len(laid) * n // 10 : len(laid) * (n + 1) // 10] for n in range(10)]
    return [sum(shard.center.real for shard in tenth) / len(tenth) for tenth in tenths]


serpent = example("serpent")
laid, pile, body_area = check(serpent)
assert sum(area(shard.end) for shard in laid) > 0.7 * body_area and pile

# This serpent runs from left to right, so each tenth of it lands to the right of the one before,
# unless its head is put at the far end.
middles = middles_of_tenths(laid)
assert middles == sorted(middles)
middles = middles_of_tenths(check({**serpent, "head": [1691, 157]})[0])
assert middles == sorted(middles, reverse=True)

# An outline that crosses itself, with hairline and with wide grout, and blows on the very rim.
plate = {"pattern": "imari", "diameter": 150, "impacts": [[75, 0], [75, 0], [0, -74], [0, 0]]}
star = "M0-120 70 97-114-37 114-37-70 97Z"
for grout in [0.1, 9]:
    assert check({"plates": [plate], "outline": star, "grout": grout, "shard_size": 15})[0]

# The second blow is on the rim, just beside one of the first's cracks, and adds none of its own.
plate = {"pattern": "jade", "diameter": 150, "impacts": [[54.6, 16.3], [69.8, 20.4]]}
check({"plates": [plate], "outline": star, "shard_size": 40, "seed": 11312})

# A pattern that runs far over the rim, on a plate that's struck twice in its middle.
layers = [
    {"color": "#00f", "band": [80, 200]},
    {"color": "#f00", "dot": [100, 45], "repeat": 3},
    {"color": "#0f0", "path": "M-900-9 H900 V9 H-900", "turn": 20},
]
plate = {"pattern": "spilled", "diameter": 90, "impacts": [[0, 0], [0, 0]]}
check({"patterns": {"spilled": {"glaze": "#fff", "layers": layers}}, "plates": [plate], "outline": star})

# The smallest shards, whose line is 0.08 mm wide.
plate = {**DELFT, "diameter": 40}
laid = check({"plates": [plate], "outline": "M0 0H70V18H0Z", "shard_size": 2, "grout": 0.5})[0]
assert laid[0].line.get("stroke-width") == "8"

# A mosaic of several thousand shards.
laid = check({**serpent, "shard_size": 9, "grout": 0.8, "seed": -5})[0]
assert len(laid) > 2000
