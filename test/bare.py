#!/usr/bin/env python3
# Checks that the built program, $PROGRAM, gives a warning just when it leaves the body bare.
import random
import re
from itertools import accumulate, pairwise

from geometry import area
from picture import Picture


def check_warning(diameter, length, widths):
    """A straight body, of these widths from head to tail, is said to be unfinished just if it is."""
    xs = [length * at // (len(widths) - 1) for at in range(len(widths))]
    corners = [*zip(xs, widths), (length, 0), (0, 0)]
    picture = Picture(
        {
            "plates": [{"pattern": "jade", "diameter": diameter, "impacts": [[9, 4]]}],
            "outline": "M" + " ".join(f"{x} {y}" for x, y in corners),
            "shard_size": 20,
        }
    )
    shards = picture.shards
    laid = sorted(shard.center.real / 100 for shard in shards if shard.center.imag < max(widths) * 100)
    gaps = list(pairwise([0, *laid, length]))
    warnings = [int(percent) for percent in re.findall(r"(\d+)% of the way", picture.summary)]

    # How far it is to the tail is measured by area.
    steps = zip(pairwise(xs), pairwise(widths))
    areas = [0, *accumulate(a + (b - a) * x / (end - start) for (start, end), (a, b) in steps for x in range(end - start))]

    # Eight shards' length of bare body is always reported, and a body with no gap in it never is.
    for start, end in gaps:
        if end - start > 8 * 20:
            assert warnings and min(warnings) < 100 * areas[int(start) + 40] / areas[-1], (start, end, picture.summary)
    if all(end - start < 20 for start, end in gaps):
        assert not warnings or len(laid) == len(shards), picture.summary


def check_limb(length, width, gap, grout, turning):
    """A limb runs beside a wide stretch, with shards to spare. A warning says just whether it's bare."""
    top = 100 + gap
    corners = [0, 500, 500 + 100j, 40 + 100j, 40 + top * 1j, 40 + length + top * 1j]
    corners += [corners[-1] + width * 1j, (top + width) * 1j]
    picture = Picture(
        {
            "plates": [{"pattern": "jade", "diameter": 340, "impacts": [[9, 4]]}],
            "outline": "M" + " ".join(f"{(p * turning).real:.2f} {(p * turning).imag:.2f}" for p in corners),
            "grout": grout,
        }
    )
    shards = picture.shards
    centers = [shard.center / 100 / turning for shard in shards[: picture.laid_count]]
    laid = sorted(center.real for center in centers if center.real > 40 and center.imag > top)
    longest = max(end - start for start, end in pairwise([40, *laid, 40 + length]))

    # The room is what the grout leaves, in shards. Those at a gap's ends reach into it.
    room_per_mm = (width - 2 * grout) / (sum(area(shard.end) for shard in shards) / len(shards) / 100**2)
    is_reported = "The shards that fit ran out" in picture.summary
    if (longest - 25) * room_per_mm > 2:
        assert is_reported, (length, width, gap, grout, turning)
    if longest * room_per_mm < 0.5 or longest < 25:
        assert not is_reported, (length, width, gap, grout, turning)


# Bodies that swell and narrow, with too few shards for them or plenty.
rng = random.Random(1)
for _ in range(30):
    widths = [rng.choice([18, 22, 26, 30, 60]) for _ in range(rng.randint(2, 5))]
    check_warning(rng.choice([100, 160, 260]), rng.choice([150, 800, 2000]), widths)

# Limbs from a stub to the body's length, and from a thread to a few shards wide, at any angle.
for _ in range(30):
    length, width = rng.choice([20, 200, 450]), rng.choice([4, 8, 10, 12, 14, 60])
    check_limb(length, width, rng.choice([0.1, 20]), rng.choice([0.1, 1, 2]), 1j ** rng.uniform(0, 4))
