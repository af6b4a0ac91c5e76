#!/usr/bin/env python3
"""Checks the colors that glaze shows on both sides of each seam.

A pattern that was cut at the seam would still repeat, so this compares it with what should be.
"""
import math
import random

from language import MOTIFS
from viewer import GIRTH, Cloth

TURNS = 2
rng = random.Random(1)


def places_near_seams(height, count):
    for _ in range(count):
        x = rng.randint(0, TURNS) * GIRTH + rng.uniform(-1, 1) * rng.choice([8, 200, GIRTH / 2])
        yield min(abs(x), 2 * TURNS * GIRTH - abs(x)), rng.uniform(3, height - 3)


def color_at(cloth, x, y):
    return cloth.top_mark(x, cloth.bands[0].top + y).color


def check_spots():
    """Spots are round, so README.md is enough to say which coat shows at each place."""
    coats = [
        (color, rng.choice([1, 2, 3, 7]), rng.randint(20, 200), *rng.choices(range(101), k=2))
        for color in ("indigo", "marigold", "crimson")
    ]
    script = "shelve a cream tankard Ann\n" + "".join(
        f"paint Ann with {copies} {color} spots, size {size}, up {up}, turn {turn}\n"
        for color, copies, size, up, turn in coats
    )
    cloth = Cloth(script, TURNS)
    for x, y in places_near_seams(4000, 150):
        expected, is_near_an_edge = "cream", False
        for color, copies, size, up, turn in coats:
            gap = GIRTH / copies
            across = math.remainder(x - gap * (0.5 + turn / 100), gap)
            outside = math.hypot(across, y - 40 * (100 - up)) - 20 * size
            expected = color if outside < 0 else expected
            is_near_an_edge |= -2 < outside < 8  # Glaze spreads by 6 units.
        assert is_near_an_edge or color_at(cloth, x, y) == expected, (script, x, y)


def check_seam_is_nowhere_special(motif, copies):
    """A coat looks the same at the seam as it does when that part is turned to the front."""
    tilt = "" if motif == "waves" else f", tilt {rng.randint(0, 360)}"
    script = f"shelve Ann; paint it with {copies} indigo {motif}, size {rng.randint(40, 150)}{tilt}"
    turn = rng.randint(0, 50)
    cloth, turned = (Cloth(f"{script}, turn {each}", TURNS) for each in (turn, turn + 50))
    colors = set()
    for x, y in places_near_seams(2600, 150):
        # With an odd number of copies, that's half a turn of the mug. Corners are rounded to whole
        # units, so an edge may move by one.
        there = (x + GIRTH / 2) % GIRTH
        color = color_at(cloth, x, y)
        nudges = [(dx, dy) for dx in (0, -2, 2) for dy in (0, -2, 2) if there + dx >= 0]
        nearby = (color_at(turned, there + dx, y + dy) for dx, dy in nudges)
        assert color in nearby, (script, turn, x, y)
        colors.add(color)
    return colors


for _ in range(12):
    check_spots()

for motif in MOTIFS:
    seen = set().union(*(check_seam_is_nowhere_special(motif, copies) for copies in (1, 1, 3, 7)))
    assert seen == {"indigo", "cream"}, motif
