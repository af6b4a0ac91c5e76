#!/usr/bin/env python3
"""Checks how a crack looks when it has no dye."""
from viewer import GIRTH, Cloth


def shades_of_cracks(cloth):
    """What shows where two pieces meet, on the seam and in a strip well away from it."""
    return {
        cloth.shade(x, y)
        for mark in cloth.marks_in(cloth.bands[0], "crack")
        for x, y in mark.points
        if min(abs(x - GIRTH), abs(x - GIRTH / 2)) < 40 and y < cloth.bands[0].bottom
    }


shades = shades_of_cracks(Cloth("shelve Ann; paint Ann with 2 waves; tap Ann", 2))
assert len(shades) == 1, f"a crack is darker on the seam: {shades}"

cloth = Cloth("shelve indigo Ann; paint Ann with a cream spot; tap Ann", 2)
assert (0xF8, 0xEE, 0xD6) not in shades_of_cracks(cloth), "a crack is lost in cream glaze"
