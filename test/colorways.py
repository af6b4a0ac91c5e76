#!/usr/bin/env python3
"""Compares a colorway with the plain cloth, and with a script whose color words are changed."""
import collections
import itertools
import re

from language import COLOR_NAMES
from viewer import Cloth

# Each color is a clay, a glaze and a dye. One coat is clear, and the last cracks are bare.
SCRIPT = """
shelve an indigo eggcup Ann; shelve marigold eggcup Bo
shelve crimson eggcup Cy; shelve cream cup Di
paint all with a crimson fan, size 120, turn 50; paint all with 2 clear leaves
paint Ann and Bo with 3 cream spots, size 50; paint Cy and Di with a marigold wave, size 30
tap all; rub indigo
drop a spoon in Ann and Di; rub crimson
tap all; rub cream into Ann and Cy; rub marigold
paint all with an indigo spiral, turn 20
open the window on all
"""
ROLLS = "roll Di, turn 30, mirrored; roll Ann and Bo, upturned; roll Cy"
CUTS = [
    (SCRIPT, 1, ""),
    (SCRIPT + ROLLS, 2, ""),
    (SCRIPT, None, "--tile"),
    (SCRIPT + ROLLS, 1, "--girth 320 --width 400"),
]


def marks_of(cloth, colorway):
    """Counts each clay, patch of glaze and piece of crack, with its place and its color."""
    return collections.Counter(
        (mark.clip, mark.kind, mark.width, line, colorway.get(mark.color, mark.color))
        for mark in cloth.marks
        if mark.clip != cloth.box
        for line in mark.segments()
    )


def split(cloth):
    """The SVG's text for the pattern, and for the selvages or the tile's description.

    The first line goes with the selvages, since a longer story makes the whole cloth wider.
    """
    size, rest = cloth.svg.decode().split("\n", 1)
    [maker] = re.findall(r"<desc>.*</desc>|<g><rect (?s:.*)", rest)
    return rest.replace(maker, ""), size + maker


def check(script, turns, options, seed, colorway):
    pairs = ",".join(map("=".join, colorway.items()))
    print(options, seed, pairs, flush=True)
    plain = Cloth(script, turns, seed, options)
    cloth = Cloth(script, turns, seed, f"{options} --colorway {pairs}")
    assert (cloth.size, cloth.box, cloth.bands) == (plain.size, plain.box, plain.bands)
    assert marks_of(cloth, {}) == marks_of(plain, colorway)
    assert {mark.color for mark in plain.marks if mark.kind == "crack"} == {"bare", *COLOR_NAMES}

    # The pattern, with its shades, is what changing the script would give. The words stay.
    changed = re.sub("|".join(colorway), lambda word: colorway[word[0]], script)
    pattern, maker = split(cloth)
    assert pattern == split(Cloth(changed, turns, seed, options))[0]
    assert maker == split(plain)[1]


# Each cut gets one colorway that keeps the colors apart, and then one that prints some alike.
COLORWAYS = [
    {"marigold": "crimson", "crimson": "marigold"},
    {"cream": "indigo", "indigo": "cream", "crimson": "crimson"},
    dict(zip(COLOR_NAMES, COLOR_NAMES[1:] + COLOR_NAMES[:1])),
    dict(zip(COLOR_NAMES, reversed(COLOR_NAMES))),
    {"indigo": "crimson"},
    dict.fromkeys(COLOR_NAMES, "indigo"),
    {"crimson": "cream", "marigold": "crimson"},
    {"cream": "marigold", "crimson": "indigo"},
]
for seed, (cut, colorway) in enumerate(zip(itertools.cycle(CUTS), COLORWAYS)):
    check(*cut, seed, colorway)
