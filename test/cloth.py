#!/usr/bin/env python3
"""Reads the built program's SVG as a viewer would, and checks the lines that it really draws."""
import collections
import pathlib
import random

from language import COLOR_NAMES, MOTIFS
from viewer import GIRTH, Cloth

TURNS = 3
SHOWPIECES = sorted((pathlib.Path(__file__).resolve().parent.parent / "showpieces").glob("*.mugs"))

# Every motif lies across the seam, and every kind of blow lands on it.
SCRIPT = """
title "<Seams> & \u8336"
shelve Ann; shelve cup Bo; shelve tankard Cy
paint Ann with a crimson spiral, turn 50
paint Bo with 3 indigo waves, turn 20
paint Cy with a marigold fan, size 150, turn 40, tilt 50
paint Cy with 7 thin leaves, size 30, turn 50
drop a spoon in Ann, turn 48; rub indigo
paint all with 2 spots, size 60, turn 45
sneeze; rub crimson
open the window on all; rub cream
tap all
"""


def random_script(rng):
    def number(low, high):
        return rng.choice([low, high, rng.randint(low, high), rng.randint(low, high)])

    lines = [f"shelve {rng.choice(['eggcup', 'cup', 'mug', 'tankard'])} Ann"]
    for _ in range(3):
        motif = rng.choice(MOTIFS)
        lines += [
            f"paint Ann with {rng.choice([1, 2, 3, 7, 50])} {rng.choice(COLOR_NAMES)}"
            f" {rng.choice(['thick', 'thick', 'thin'])} {motif}, size {number(1, 200)},"
            f" up {number(0, 100)}, turn {number(0, 100)}"
            + ("" if motif == "waves" else f", tilt {number(0, 360)}"),
            rng.choice(["tap", "open window", "sneeze", f"drop spoon, turn {number(0, 100)}"]),
            rng.choice(["", f"rub {rng.choice(COLOR_NAMES)}"]),
        ]
    return "\n".join(lines)


def cracks_of(cloth, band):
    return [piece for mark in cloth.marks_in(band, "crack") for piece in mark.segments()]


def straddles(line, other):
    (ax, ay), (bx, by) = line
    first, second = ((bx - ax) * (y - ay) - (by - ay) * (x - ax) for x, y in other)
    return first * second < 0


def check_no_crossing(cracks):
    squares = collections.defaultdict(list)
    for crack in cracks:
        (ax, ay), (bx, by) = crack
        for square in {(x // 100, y // 100) for x in (ax, bx) for y in (ay, by)}:
            for other in squares[square]:
                assert not (straddles(crack, other) and straddles(other, crack)), (crack, other)
            squares[square].append(crack)


def check_seams(cracks, at_least):
    """The same cracks pass over each seam, and over the cloth's two cut ends."""
    seams = [
        sorted(
            (ax - seam, ay, bx - seam, by)
            for (ax, ay), (bx, by) in cracks
            if min(ax, bx) < seam <= max(ax, bx)
        )
        for seam in range(0, TURNS * GIRTH + 1, GIRTH)
    ]
    assert len(seams[0]) >= at_least and all(seam == seams[0] for seam in seams), seams


def check_turns(cloth, band):
    """Each turn of the mug shows the same glaze and cracks, in the same colors and layers."""
    assert (band.left, band.right) == (0, TURNS * GIRTH) == (cloth.box.left, cloth.box.right)
    marks = [mark for mark in cloth.marks if mark.clip == band]
    kinds = [mark.kind for mark in marks]
    assert kinds == sorted(kinds, key=["rect", "glaze", "crack"].index), "a layer is out of order"
    clay = marks[0].box  # It runs over every edge, and is cut to the band.
    clay = (*map(max, clay[:2], band[:2]), *map(min, clay[2:], band[2:]))
    assert clay == band, "the clay doesn't fill the band"

    turns = [
        [
            (mark.kind, mark.ink.rgb, mark.width, [(x - seam, y) for x, y in mark.points])
            for mark in marks[1:]
            if mark.box.right > seam and mark.box.left < seam + GIRTH
        ]
        for seam in range(0, TURNS * GIRTH, GIRTH)
    ]
    assert all(turn == turns[0] for turn in turns), "the turns differ"


def check_cloth(cloth, band_count, cracks_per_seam):
    """`band_count` is how many bands the repeat has. The rest are those again."""
    for band in cloth.bands[:band_count]:
        cracks = cracks_of(cloth, band)
        check_no_crossing(cracks)
        check_seams(cracks, cracks_per_seam)
        check_turns(cloth, band)


for seed in (1, 2):
    cloth = Cloth(SCRIPT, TURNS, seed)
    assert cloth.svg == Cloth(SCRIPT, TURNS, seed).svg
    assert cloth.title == "<Seams> & \u8336"
    assert len(cloth.bands) == 3
    assert all(len(cracks_of(cloth, band)) > 1000 * TURNS for band in cloth.bands)
    check_cloth(cloth, band_count=3, cracks_per_seam=3)

assert SHOWPIECES
for path in SHOWPIECES:
    print(path.name)
    script = path.read_text()
    band_count = script.count("\nroll ") or script.count("\nshelve ")
    check_cloth(Cloth(script, TURNS), band_count, cracks_per_seam=0)

for seed in range(16):
    script = random_script(random.Random(seed))
    print(script)
    check_cloth(Cloth(script, TURNS, seed), band_count=1, cracks_per_seam=0)
