#!/usr/bin/env python3
"""Checks how a crack looks when it has no dye."""
import itertools

from viewer import COLORS, GIRTH, Cloth


def shades_of_cracks(cloth):
    """What shows where two pieces meet, on the seam and in a strip well away from it."""
    return {
        cloth.shade(x, y)
        for mark in cloth.marks_in(cloth.bands[0], "crack")
        for x, y in mark.points
        if min(abs(x - GIRTH), abs(x - GIRTH / 2)) < 40 and y < cloth.foot(cloth.bands[0])
    }


def brightness(rgb):
    return sum(share * level for share, level in zip((0.3, 0.59, 0.11), rgb))


shades = shades_of_cracks(Cloth("shelve Ann; paint Ann with 2 waves; tap Ann", 2))
assert len(shades) == 1, f"a crack is darker on the seam: {shades}"

cloth = Cloth("shelve indigo Ann; paint Ann with a cream spot; tap Ann", 2)
assert (0xF8, 0xEE, 0xD6) not in shades_of_cracks(cloth), "a crack is lost in cream glaze"

# On any clay, under any glaze, a hairline has one shade all the way round, which can be seen.
for seed, (clay, glaze) in enumerate(itertools.product(COLORS, [*COLORS, None])):
    coat = f"50 {COLORS.get(glaze, 'clear')} spots, size 200"  # This covers the whole mug.
    script = f"shelve {COLORS[clay]} cup Ann; open the window; sneeze; paint Ann with {coat}"
    shades = shades_of_cracks(Cloth(script, 2, seed))
    assert len(shades) == 1, (script, shades)
    ground = bytes.fromhex((glaze or clay)[1:])
    assert abs(brightness(shades.pop()) - brightness(ground)) > 40, script
