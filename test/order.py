#!/usr/bin/env python3
# Checks that the built program, $PROGRAM, lays coiled and crossing serpents from head to tail.
import cmath
from itertools import accumulate, pairwise

from checks import check
from scenes import DELFT


def check_coil(spine, half_widths, head_is_last=False):
    """A serpent that's coiled around the origin settles along its spine, which is in millimetres."""
    outer, inner = (
        [point * (1 + side * half / abs(point)) for point, half in zip(spine, half_widths, strict=True)]
        for side in [1, -1]
    )
    scene = {
        "plates": [{"pattern": "delft", "diameter": 230, "impacts": [[20, 9]]}],
        "outline": "M" + " ".join(f"{point.real:.2f} {point.imag:.2f}" for point in outer + inner[::-1]),
        "shard_size": 12,
    }
    if head_is_last:
        spine = spine[::-1]
        scene["head"] = [spine[0].real, spine[0].imag]

    along = dict(zip(spine, accumulate((abs(b - a) for a, b in pairwise(spine)), initial=0)))
    landings = [along[min(spine, key=lambda point: abs(point * 100 - shard.center))] for shard in check(scene)[0]]

    # A shard may fill a gap just behind the front, and the ends may be too thin for one.
    slack = 3 * scene["shard_size"]
    assert landings[0] < slack and landings[-1] > along[spine[-1]] - slack
    for front, landing in zip(accumulate(landings, max), landings[1:]):
        assert abs(landing - front) < slack, (front, landing)


def check_order(scene, boxes):
    """Each box, given by two corners in millimetres, has shards. They land before the next box's."""
    laid = check(scene)[0]
    centers = [shard.center / 100 for shard in laid]
    turns = [
        [at for at, center in enumerate(centers) if a.real < center.real < b.real and a.imag < center.imag < b.imag]
        for a, b in boxes
    ]
    assert all(turns) and all(max(first) < min(second) for first, second in pairwise(turns)), turns


# Two and a half turns of a spiral, 1 mm apart, from the outside in and from the inside out.
spiral = [cmath.rect(110 - 31 * step / 80, cmath.tau * step / 80) for step in range(201)]
check_coil(spiral, [15] * 201)
check_coil(spiral, [15] * 201, head_is_last=True)

# The same, with turns that touch.
check_coil(spiral, [15.5] * 201)

# A ring whose thin tongue all but touches its tail.
ring = [cmath.rect(100, (cmath.tau - 0.01) * step / 120) for step in range(121)]
check_coil(ring, [0.1] * 3 + [18] * 118)

# A coil whose crossing is laid after the neck, and before the top of the coil and then the tail.
plates = [{**DELFT, "diameter": 280}]
coil = [(40j, 170 + 100j), (200 + 40j, 260 + 100j), (200 - 100j, 400 - 40j), (200 + 100j, 260 + 300j)]
check_order({"plates": plates, "outline": "M0 100H400V-100H200V300H260V-40H340V40H0Z"}, coil)

# The same in two loops, with a round head drawn over the neck, and an eye and a pupil over both.
head = "M-90 70a60 60 0 0 0 120 0a60 60 0 0 0-120 0 M-25 50h40v40h-40Z M-19 56h28v28h-28Z"
outline = head + "M-40 100H400V-100H340V40H-40Z M400-100H200V300H260V-40H400Z"
plates = [{**plates[0], "diameter": 320}]
check_order({"plates": plates, "outline": outline, "shard_size": 18}, [(-90, -50 + 140j), *coil])
