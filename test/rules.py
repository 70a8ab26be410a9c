#!/usr/bin/env python3
# Checks the rules on the SVGs that the built program, $PROGRAM, writes for these scenes.
import cmath
import random
import re
from itertools import accumulate, pairwise

from checks import check
from geometry import area
from picture import Picture
from scenes import DELFT, example


def middles_of_tenths(laid):
    tenths = [laid[len(laid) * n // 10 : len(laid) * (n + 1) // 10] for n in range(10)]
    return [sum(shard.center.real for shard in tenth) / len(tenth) for tenth in tenths]


def check_coil(spine, half_widths, head_is_last=False):
    """A serpent that's coiled around the origin settles along its spine, which is in millimetres."""
    outer, inner = (
        [point * (1 + side * half / abs(point)) for point, half in zip(spine, half_widths, strict=True)]
        for side in [1, -1]
    )
    scene = {
        "plates": [{"pattern": "delft", "diameter": 230, "impacts": [[20, 9]]}],
        "outline": "M" + " ".join(f"{point.real:.2f} {point.imag:.2f}" for point in outer + inner[::-1]),
        "shard_size": 12,
    }
    if head_is_last:
        spine = spine[::-1]
        scene["head"] = [spine[0].real, spine[0].imag]

    along = dict(zip(spine, accumulate((abs(b - a) for a, b in pairwise(spine)), initial=0)))
    landings = [along[min(spine, key=lambda point: abs(point * 100 - shard.center))] for shard in check(scene)[0]]

    # A shard may fill a gap just behind the front, and the ends may be too thin for one.
    slack = 3 * scene["shard_size"]
    assert landings[0] < slack and landings[-1] > along[spine[-1]] - slack
    for front, landing in zip(accumulate(landings, max), landings[1:]):
        assert abs(landing - front) < slack, (front, landing)


def check_order(scene, boxes):
    """Each box, given by two corners in millimetres, has shards. They land before the next box's."""
    laid = check(scene)[0]
    centers = [shard.center / 100 for shard in laid]
    turns = [
        [at for at, center in enumerate(centers) if a.real < center.real < b.real and a.imag < center.imag < b.imag]
        for a, b in boxes
    ]
    assert all(turns) and all(max(first) < min(second) for first, second in pairwise(turns)), turns


def check_warning(diameter, length, widths):
    """A straight body, of these widths from head to tail, is said to be unfinished just if it is."""
    xs = [length * at // (len(widths) - 1) for at in range(len(widths))]
    corners = [*zip(xs, widths), (length, 0), (0, 0)]
    picture = Picture(
        {
            "plates": [{"pattern": "jade", "diameter": diameter, "impacts": [[9, 4]]}],
            "outline": "M" + " ".join(f"{x} {y}" for x, y in corners),
            "shard_size": 20,
        }
    )
    shards = picture.shards
    laid = sorted(shard.center.real / 100 for shard in shards if shard.center.imag < max(widths) * 100)
    gaps = list(pairwise([0, *laid, length]))
    warnings = [int(percent) for percent in re.findall(r"(\d+)% of the way", picture.summary)]

    # How far it is to the tail is measured by area.
    steps = zip(pairwise(xs), pairwise(widths))
    areas = [0, *accumulate(a + (b - a) * x / (end - start) for (start, end), (a, b) in steps for x in range(end - start))]

    # Eight shards' length of bare body is always reported, and a body with no gap in it never is.
    for start, end in gaps:
        if end - start > 8 * 20:
            assert warnings and min(warnings) < 100 * areas[int(start) + 40] / areas[-1], (start, end, picture.summary)
    if all(end - start < 20 for start, end in gaps):
        assert not warnings or len(laid) == len(shards), picture.summary


def check_limb(length, width, gap, grout, turning):
    """A limb runs beside a wide part, with shards to spare. A warning says just whether it's bare."""
    top = 100 + gap
    corners = [0, 500, 500 + 100j, 40 + 100j, 40 + top * 1j, 40 + length + top * 1j]
    corners += [corners[-1] + width * 1j, (top + width) * 1j]
    picture = Picture(
        {
            "plates": [{"pattern": "jade", "diameter": 340, "impacts": [[9, 4]]}],
            "outline": "M" + " ".join(f"{(p * turning).real:.2f} {(p * turning).imag:.2f}" for p in corners),
            "grout": grout,
        }
    )
    shards = picture.shards
    centers = [shard.center / 100 / turning for shard in shards[: picture.laid_count]]
    laid = sorted(center.real for center in centers if center.real > 40 and center.imag > top)
    longest = max(end - start for start, end in pairwise([40, *laid, 40 + length]))

    # The room is what the grout leaves, in shards. Those at a gap's ends reach into it.
    room_per_mm = (width - 2 * grout) / (sum(area(shard.end) for shard in shards) / len(shards) / 100**2)
    is_reported = "The shards that fit ran out" in picture.summary
    if (longest - 25) * room_per_mm > 2:
        assert is_reported, (length, width, gap, grout, turning)
    if longest * room_per_mm < 0.5 or longest < 25:
        assert not is_reported, (length, width, gap, grout, turning)


def main():
    serpent = example("serpent")
    laid, pile, bed_area = check(serpent)
    assert sum(area(shard.end) for shard in laid) > 0.7 * bed_area and pile

    # This serpent runs from left to right, so each tenth of it lands to the right of the one before,
    # unless its head is put at the far end.
    middles = middles_of_tenths(laid)
    assert middles == sorted(middles)
    middles = middles_of_tenths(check({**serpent, "head": [1691, 157]})[0])
    assert middles == sorted(middles, reverse=True)

    # Two and a half turns of a spiral, 1 mm apart, from the outside in and from the inside out.
    spiral = [cmath.rect(110 - 31 * step / 80, cmath.tau * step / 80) for step in range(201)]
    check_coil(spiral, [15] * 201)
    check_coil(spiral, [15] * 201, head_is_last=True)

    # The same, with turns that touch.
    check_coil(spiral, [15.5] * 201)

    # A ring whose thin tongue all but touches its tail.
    ring = [cmath.rect(100, (cmath.tau - 0.01) * step / 120) for step in range(121)]
    check_coil(ring, [0.1] * 3 + [18] * 118)

    # A coil whose crossing is laid after the neck, and before the top of the coil and then the tail.
    plates = [{**DELFT, "diameter": 280}]
    coil = [(40j, 170 + 100j), (200 + 40j, 260 + 100j), (200 - 100j, 400 - 40j), (200 + 100j, 260 + 300j)]
    check_order({"plates": plates, "outline": "M0 100H400V-100H200V300H260V-40H340V40H0Z"}, coil)

    # The same in two loops, with a round head drawn over the neck, and an eye and a pupil over both.
    head = "M-90 70a60 60 0 0 0 120 0a60 60 0 0 0-120 0 M-25 50h40v40h-40Z M-19 56h28v28h-28Z"
    outline = head + "M-40 100H400V-100H340V40H-40Z M400-100H200V300H260V-40H400Z"
    plates = [{**plates[0], "diameter": 320}]
    check_order({"plates": plates, "outline": outline, "shard_size": 18}, [(-90, -50 + 140j), *coil])

    # Bodies that swell and narrow, with too few shards for them or plenty.
    rng = random.Random(1)
    for _ in range(30):
        widths = [rng.choice([18, 22, 26, 30, 60]) for _ in range(rng.randint(2, 5))]
        check_warning(rng.choice([100, 160, 260]), rng.choice([150, 800, 2000]), widths)

    # Limbs from a stub to the body's length, and from a thread to a few shards wide, at any angle.
    for _ in range(30):
        length, width = rng.choice([20, 200, 450]), rng.choice([4, 8, 10, 12, 14, 60])
        check_limb(length, width, rng.choice([0.1, 20]), rng.choice([0.1, 1, 2]), 1j ** rng.uniform(0, 4))

    # An outline that crosses itself, with hairline and with wide grout, and blows on the very rim.
    plate = {"pattern": "imari", "diameter": 150, "impacts": [[75, 0], [75, 0], [0, -74], [0, 0]]}
    star = "M0-120 70 97-114-37 114-37-70 97Z"
    for grout in [0.1, 9]:
        assert check({"plates": [plate], "outline": star, "grout": grout, "shard_size": 15})[0]

    # The second blow is on the rim, just beside one of the first's cracks, and adds none of its own.
    plate = {"pattern": "jade", "diameter": 150, "impacts": [[54.6, 16.3], [69.8, 20.4]]}
    check({"plates": [plate], "outline": star, "shard_size": 40, "seed": 11312})

    # A pattern that runs far over the rim, on a plate that's struck twice in its middle.
    layers = [
        {"color": "#00f", "band": [80, 200]},
        {"color": "#f00", "dot": [100, 45], "repeat": 3},
        {"color": "#0f0", "path": "M-900-9 H900 V9 H-900", "turn": 20},
    ]
    plate = {"pattern": "spilled", "diameter": 90, "impacts": [[0, 0], [0, 0]]}
    check({"patterns": {"spilled": {"glaze": "#fff", "layers": layers}}, "plates": [plate], "outline": star})

    # The smallest shards, whose line is 0.08 mm wide.
    plate = {**DELFT, "diameter": 40}
    laid = check({"plates": [plate], "outline": "M0 0H70V18H0Z", "shard_size": 2, "grout": 0.5})[0]
    assert laid[0].line.get("stroke-width") == "8"

    # A wall of several thousand shards.
    laid, pile, bed_area = check({**serpent, "shard_size": 9, "grout": 0.8, "seed": -5})
    assert len(laid) > 2000


if __name__ == "__main__":
    main()
