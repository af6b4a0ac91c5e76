#!/usr/bin/env python3
"""Follows each crack from a script's `rub` to the color that it shows in the SVG.

Running a script a line further each time shows which line opened each crack. The crack should then
have the dye of the next rub that names its mug, and keep it.
"""
import random

from language import COLOR_NAMES
from viewer import GIRTH, Cloth

MUGS = ["Ann", "Bo", "Cy"]
SHELF = """
shelve a crimson mug Ann; shelve a cream cup Bo; shelve an indigo eggcup Cy
paint all with 3 marigold spots, turn 50
"""
MISHAPS = ["tap", "open the window on", "drop a spoon in", "sneeze at"]


def random_lines(rng):
    """Yields each line, with the dye that it rubs in, if any, and the mugs that get it."""
    for _ in range(12):
        mugs, dye = rng.sample(MUGS, rng.randrange(3)), rng.choice(COLOR_NAMES)
        roll = rng.random()
        if roll < 0.45:
            yield f"rub {dye} into {' and '.join(mugs)}", dye, mugs or MUGS
        elif roll < 0.55:
            yield f"paint all with a {dye} fan, size 120", None, []
        else:
            yield f"{rng.choice(MISHAPS)} {rng.choice(MUGS)}", None, []


def cracks_of(cloth, band):
    """The mark that draws each piece of crack, on the first turn of the mug."""
    return {
        piece: mark
        for mark in cloth.marks_in(band, "crack")
        for piece in mark.segments()
        if 0 <= piece[0][0] < GIRTH
    }


def check_on_top(cloth, band, dyes, ages, rng):
    """Nothing hides a crack but another of its own color, or an older one."""
    cracks = cracks_of(cloth, band)
    ages_of_marks = {mark: ages[piece] for piece, mark in cracks.items()}
    for piece in rng.sample(sorted(cracks), min(len(cracks), 60)):
        x, y = piece[0]
        if 200 < x < GIRTH - 200 and y < cloth.foot(band):
            top = cloth.top_mark(x, y)
            assert top.kind == "crack", (piece, top.kind)
            assert top.color == dyes[piece] or ages_of_marks[top] < ages[piece], piece


seen = set()
for seed in range(6):
    rng = random.Random(seed)
    script = SHELF
    dyes, ages = {mug: {} for mug in MUGS}, {mug: {} for mug in MUGS}
    for age, (line, dye, rubbed) in enumerate(random_lines(rng)):
        script += line + "\n"
        cloth = Cloth(script, 1, seed)
        for mug, band in zip(MUGS, cloth.bands):
            if mug in rubbed:
                dyes[mug].update({piece: dye for piece, had in dyes[mug].items() if had == "bare"})

            shown = {piece: mark.color for piece, mark in cracks_of(cloth, band).items()}
            if dye is None:
                for piece in shown.keys() - dyes[mug].keys():
                    dyes[mug][piece], ages[mug][piece] = "bare", age
            assert shown == dyes[mug], f"{mug}'s cracks are wrong, with seed {seed}:{script}"

    for mug, band in zip(MUGS, cloth.bands):
        check_on_top(cloth, band, dyes[mug], ages[mug], rng)
        seen.update(dyes[mug].values())

assert seen == {"bare", *COLOR_NAMES}, seen
