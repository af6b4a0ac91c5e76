#!/usr/bin/env python3
"""Checks that the cracks round a thick coat keep to one shade, and that it's one that shows."""
import itertools

from language import MOTIFS
from viewer import Cloth

# A coat that goes on a cooler mug has a finer outline.
CHILLS = ["", "repeat 4 { tap }; rub marigold"]


def outline_of(cloth):
    """The cracks round the script's one thick coat, which are its boldest."""
    cracks = cloth.dyed_cracks()
    boldest = max(mark.width for mark in cracks)
    return [mark for mark in cracks if mark.width == boldest]


def check_outline(script, seed, options=""):
    """An outline is all in one shade, and deep if it touches its own color. Returns whether it is."""
    cloth = Cloth(script, 3, seed, options)
    outline = outline_of(cloth)
    shades = {mark.ink.is_deep for mark in outline}
    touches = (cloth.touches_own(mark, piece) for mark in outline for piece in mark.segments())
    assert shades == {True} or (shades == {False} and not any(touches)), (script, seed, options)
    return shades.pop()


for motif, seed in itertools.product(MOTIFS, range(4)):
    # It's deep in the color of its glaze or of the clay, and plain in any other.
    coat = f"4 {motif}, size 60, turn 50"
    for chill, dye in itertools.product(CHILLS, ["crimson", "indigo", "marigold"]):
        script = f"shelve indigo cup Ann; {chill}; paint it with crimson {coat}; tap; rub {dye}"
        assert check_outline(script, seed) == (dye != "marigold"), (script, seed)

    # Here another coat's edge runs along the outline, a little further in each time. A spiral
    # that's much smaller leaves one side of the arm and covers the other, which needs both shades.
    for size in range(59 if motif == "spirals" else 57, 61):
        script = f"shelve indigo cup Ann; paint it with clear {coat}; tap; rub crimson"
        check_outline(f"{script}; paint it with crimson {coat.replace('60', str(size))}", seed)

# It's deep in the clay's color however small the motif is, and if only a colorway makes them alike.
for seed, (motif, chill, size) in enumerate(itertools.product(MOTIFS, CHILLS, [4, 15, 37, 60])):
    dye, options = [("indigo", ""), ("crimson", "--colorway crimson=indigo")][seed % 3 == 0]
    script = f"shelve indigo cup Ann; {chill}; paint it with 4 cream {motif}, size {size}; tap"
    assert check_outline(f"{script}; rub {dye}", seed, options), (script, seed)

# An outline keeps its shade through a notch that the glaze closes, even if that's painted later.
for seed, (motif, chill) in enumerate(itertools.product(["fans, size 37", "spirals, size 9"], CHILLS)):
    script = f"shelve indigo cup Ann; {chill}; paint it with 12 {motif}; tap; rub indigo"
    assert check_outline(f"{script}; paint it with 12 cream {motif}", seed), (script, seed)

# Here the dye's color is a little further outside the outline each time, or further inside it.
TWINS = [("crimson", "cream", range(60, 69)), ("cream", "crimson", range(59, 48, -1))]
for chill, (clay, tint, sizes) in itertools.product(CHILLS, TWINS):
    script = f"shelve {clay} cup Ann; {chill}; paint it with 3 spots, size 60; tap; rub crimson"
    script += f"; paint it with 3 {tint} spots, size "
    assert {check_outline(f"{script}{size}", size) for size in sizes} == {True, False}, script
