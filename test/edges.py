#!/usr/bin/env python3
"""Checks that a dyed crack shows against the colors that it runs along, and not just those beneath."""
import itertools
import math
import random

from viewer import COLORS, GIRTH, Cloth

NAMES = list(COLORS.values())
MOTIFS = ["spots", "fans", "spirals", "leaves", "waves"]
LONG_WAY = 130  # A crack that's beside an edge for this far is following it, and not crossing it.


def dyed_cracks(cloth):
    """Those that are drawn for the second turn, so that there's cloth on both sides of them."""
    marks = cloth.marks_in(cloth.bands[0], "crack")
    return [m for m in marks if m.color != "bare" and GIRTH <= m.points[0][0] < 2 * GIRTH]


def touches_own(cloth, mark, piece):
    """Whether the crack's own color comes right up to either side of this piece."""
    (ax, ay), (bx, by) = piece
    band, reach = cloth.bands[0], mark.width / 2 / math.dist(*piece)
    sides = [
        ((ax + bx) / 2 + way * (by - ay), (ay + by) / 2 - way * (bx - ax)) for way in (reach, -reach)
    ]
    grounds = (cloth.ground(x, y) for x, y in sides if band.top <= y < cloth.foot(band))
    return any(ground.name == mark.color for ground in grounds)


def check_no_crack_merges(script, seed, options):
    """No crack runs on in the plain shade with that very color beside it."""
    cloth = Cloth(script, 3, seed, options)
    for mark in dyed_cracks(cloth):
        if mark.ink.is_deep:
            continue
        merged = 0
        for piece in mark.segments():
            merged = merged + math.dist(*piece) if touches_own(cloth, mark, piece) else 0
            assert merged < LONG_WAY, (script, seed, options, piece)


def random_script(rng):
    """Each coat has a twin of nearly its size, so that cracks in one run along the other's edge."""
    lines = [f"shelve {rng.choice(NAMES)} {rng.choice(['eggcup', 'cup'])} Ann"]
    for _ in range(2):
        coat = f"{rng.choice([1, 2, 3, 6])} {rng.choice(MOTIFS)}, turn {rng.randint(0, 100)}"
        size = rng.choice([rng.randint(12, 40), rng.randint(40, 110)])
        lines += [
            f"paint it with {rng.choice([*NAMES, 'clear'])} {coat}, size {size}",
            rng.choice(["tap", "open window", "drop spoon", "repeat 3 { tap }"]),
            f"rub {rng.choice(NAMES)}",
            f"paint it with thin {rng.choice(NAMES)} {coat}, size {size + rng.randint(-11, 11)}",
        ]
    return "\n".join(lines)


def outline_of(cloth):
    """The cracks round the script's one thick coat, which are the boldest that have its last dye."""
    cracks = [mark for mark in dyed_cracks(cloth) if mark.color != "marigold"]
    boldest = max(mark.width for mark in cracks)
    return [mark for mark in cracks if mark.width == boldest]


def check_outline(script, seed, options=""):
    """An outline is all in one shade, which is the deep one if it touches its own color."""
    cloth = Cloth(script, 3, seed, options)
    outline = outline_of(cloth)
    shades = {mark.ink.is_deep for mark in outline}
    touches = (touches_own(cloth, mark, piece) for mark in outline for piece in mark.segments())
    assert shades == {True} or (shades == {False} and not any(touches)), (script, seed, options)
    return shades.pop()


def check_crossings(seed):
    """Where a crack only crosses an edge, its shade changes at the edge."""
    script = "shelve Ann; open the window; sneeze; rub indigo; paint it with an indigo spot"
    cloth, crossings = Cloth(script, 3, seed), 0
    center = 1.5 * GIRTH, cloth.bands[0].top + 1300
    for mark in dyed_cracks(cloth):
        for piece in mark.segments():
            near, far = sorted(math.dist(center, end) - 1046 for end in piece)  # Past the edge.
            if 12 < near < 60 and far - near > 0.8 * math.dist(*piece) > 20:
                assert not mark.ink.is_deep, (seed, piece)
                crossings += 1
    return crossings


# A coat that goes on a cooler mug has a finer outline.
CHILLS = ["", "repeat 4 { tap }; rub marigold"]

for seed, (motif, chill, size) in enumerate(itertools.product(MOTIFS, CHILLS, [4, 15, 37, 60])):
    dye, options = [("indigo", ""), ("crimson", "--colorway crimson=indigo")][seed % 3 == 0]
    script = f"shelve indigo cup Ann; {chill}; paint it with 4 cream {motif}, size {size}; tap"
    assert check_outline(f"{script}; rub {dye}", seed, options), (script, seed)

# An outline keeps its shade through a notch that the glaze closes, even if that's painted later.
for seed, (motif, chill) in enumerate(itertools.product(["fans, size 37", "spirals, size 9"], CHILLS)):
    script = f"shelve indigo cup Ann; {chill}; paint it with 12 {motif}; tap; rub indigo"
    assert check_outline(f"{script}; paint it with 12 cream {motif}", seed), (script, seed)

# Here the dye's color is a little further outside the outline each time, or further inside it.
TWINS = [("crimson", "cream", range(60, 69)), ("cream", "crimson", range(59, 48, -1))]
for chill, (clay, tint, sizes) in itertools.product(CHILLS, TWINS):
    script = f"shelve {clay} cup Ann; {chill}; paint it with 3 spots, size 60; tap; rub crimson"
    script += f"; paint it with 3 {tint} spots, size "
    assert {check_outline(f"{script}{size}", size) for size in sizes} == {True, False}, script

for seed in [*range(24), 191]:  # In the last, that color is a thread under half a pixel wide.
    rng = random.Random(seed)
    options = "--colorway {}={}".format(*rng.sample(NAMES, 2)) if seed % 2 else ""
    check_no_crack_merges(random_script(rng), seed, options)

assert sum(map(check_crossings, range(4))) > 20
