#!/usr/bin/env python3
"""Checks that a dyed crack shows against the clay or glaze that's beneath it."""
from viewer import Cloth

AMA = """
shelve a marigold mug called Ama
paint Ama with a crimson fan
tap Ama; rub crimson
drop a spoon in Ama; rub indigo
"""


def contrast(first, second):
    """The WCAG contrast ratio of two colors."""

    def luminance(rgb):
        levels = (level / 255 for level in rgb)
        linear = (c / 12.92 if c <= 0.04045 else ((c + 0.055) / 1.055) ** 2.4 for c in levels)
        return sum(share * level for share, level in zip((0.2126, 0.7152, 0.0722), linear))

    darker, lighter = sorted(map(luminance, (first, second)))
    return (lighter + 0.05) / (darker + 0.05)


def check_ama():
    cloth = Cloth(AMA, 1)
    top = cloth.bands[0].top
    veins = [
        (mark, x, y)
        for mark in cloth.marks_in(cloth.bands[0], "crack")
        for x, y in mark.points
        if abs(x - 2000) < 600 and abs(y - top - 1200) < 600  # This is well inside the fan.
    ]
    assert {mark.color for mark, _, _ in veins} == {"crimson", "indigo"}
    for mark, x, y in veins:
        assert contrast(mark.ink.rgb, cloth.ground(x, y).rgb) >= 1.3, (mark.color, x, y)


check_ama()
