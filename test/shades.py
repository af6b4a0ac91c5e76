#!/usr/bin/env python3
"""Checks that a dyed crack shows against the clay or glaze that's beneath it."""
import itertools
import math
import random

from viewer import COLORS, DEEP, GIRTH, Cloth

LEEWAY = 40  # This near a glaze's edge, either shade will do.
NAMES = list(COLORS.values())
MOTIFS = ["spots", "fans", "spirals", "leaves", "waves"]

AMA = """
shelve a marigold mug called Ama
paint Ama with a crimson fan
tap Ama; rub crimson
drop a spoon in Ama; rub indigo
"""


def contrast(first, second):
    """The WCAG contrast ratio of two colors."""

    def luminance(rgb):
        levels = (level / 255 for level in rgb)
        linear = (c / 12.92 if c <= 0.04045 else ((c + 0.055) / 1.055) ** 2.4 for c in levels)
        return sum(share * level for share, level in zip((0.2126, 0.7152, 0.0722), linear))

    darker, lighter = sorted(map(luminance, (first, second)))
    return (lighter + 0.05) / (darker + 0.05)


def check_ama():
    cloth = Cloth(AMA, 1)
    top = cloth.bands[0].top
    veins = [
        (mark, x, y)
        for mark in cloth.marks_in(cloth.bands[0], "crack")
        for x, y in mark.points
        if abs(x - 2000) < 600 and abs(y - top - 1200) < 600  # This is well inside the fan.
    ]
    assert {mark.color for mark, _, _ in veins} == {"crimson", "indigo"}
    for mark, x, y in veins:
        assert contrast(mark.ink.rgb, cloth.ground(x, y).rgb) >= 1.3, (mark.color, x, y)


def check_palette():
    """A deep shade is darker than its dye, and shows on any color that it spills onto."""
    for code, name in DEEP.items():
        deep = bytes.fromhex(code[1:])
        for other, other_name in COLORS.items():
            plain = bytes.fromhex(other[1:])
            assert contrast(deep, plain) >= 1.3, (name, other_name)
            assert name != other_name or all(low < high for low, high in zip(deep, plain))


NEARBY = sorted(
    (
        offset
        for offset in itertools.product(range(-LEEWAY, LEEWAY + 1, 2), repeat=2)
        if math.hypot(*offset) <= LEEWAY
    ),
    key=lambda offset: math.hypot(*offset),
)


def check_shades(script, seed, options=""):
    """A crack is deep just where it's on its own color. Returns the inks that were checked."""
    cloth, rng, seen = Cloth(script, 2, seed, options), random.Random(seed), set()
    band = cloth.bands[0]
    foot = cloth.foot(band)
    places = [
        (mark, *point)
        for mark in cloth.marks_in(band, "crack")
        for point in mark.points
        if GIRTH / 2 <= point[0] < 3 * GIRTH / 2 and point[1] < foot and mark.color != "bare"
    ]
    on_seam = [place for place in places if abs(place[1] - GIRTH) < 40]
    for mark, x, y in on_seam[:30] + rng.sample(places, min(len(places), 150)):
        nearby = ((x + dx, y + dy) for dx, dy in NEARBY if band.top <= y + dy < foot)
        grounds = (cloth.ground(*place) for place in nearby)
        fits = any((ground.name == mark.color) == mark.ink.is_deep for ground in grounds)
        assert fits, (script, seed, mark.color, x, y)
        seen.add((mark.color, mark.ink.is_deep))
    return seen


def random_script(rng):
    """Coats of any kind go on before the cracks, between them and after the last rub."""

    def coat():
        motif = rng.choice(MOTIFS)
        return (
            f"paint it with {rng.choice([1, 1, 2, 3, 7, 50])} {rng.choice([*NAMES, 'clear'])}"
            f" {rng.choice(['thick', 'thin'])} {motif}, size {rng.choice([5, 30, 60, 90, 200])},"
            f" up {rng.randint(0, 100)}, turn {rng.randint(0, 100)}"
            + ("" if motif == "waves" else f", tilt {rng.randint(0, 360)}")
        )

    lines = [f"shelve {rng.choice(NAMES)} {rng.choice(['eggcup', 'cup', 'mug', 'tankard'])} Ann"]
    for _ in range(3):
        mishap = rng.choice(["tap", "open window", "sneeze", "drop spoon"])
        lines += [coat(), mishap, f"rub {rng.choice(NAMES)}"]
    return "\n".join([*lines, coat()])


def check_outline(script, seed):
    """The cracks round the edge of the script's one thick coat are all in one shade."""
    cloth = Cloth(script, 1, seed)
    cracks = cloth.marks_in(cloth.bands[0], "crack")
    boldest = max(mark.width for mark in cracks)
    [is_deep] = {mark.ink.is_deep for mark in cracks if mark.width == boldest}
    return is_deep


def check_outlines(motif, seed):
    print(motif, seed, flush=True)
    coat = f"4 {motif}, size 60, turn 50"
    for chill in ("", "repeat 4 { tap }; rub cream"):
        # A coat that goes on a cooler mug has a finer outline.
        script = f"shelve indigo cup Ann; {chill}; paint it with crimson {coat}; tap; rub "
        assert check_outline(script + "crimson", seed)
        assert check_outline(script + "indigo", seed)
        assert not check_outline(script + "marigold", seed)

    # Here another coat's edge runs along the outline, a little further in each time. A spiral
    # that's much smaller leaves one side of the arm and covers the other, which needs both shades.
    for size in range(59 if motif == "spirals" else 57, 61):
        check_outline(
            f"shelve indigo cup Ann; paint it with clear {coat}; tap; rub crimson\n"
            f"paint it with crimson {coat.replace('60', str(size))}",
            seed,
        )


check_ama()
check_palette()

seen = set()
for seed in range(24):
    seen |= check_shades(random_script(random.Random(seed)), seed)
assert seen == set(itertools.product(NAMES, [False, True])), seen

# A colorway can print a crack and its ground alike, though the script has them differ.
for seed, (named, printed) in enumerate(itertools.permutations(NAMES, 2)):
    check_shades(random_script(random.Random(seed)), seed, f"--colorway {named}={printed}")
assert check_shades(AMA, 1, "--colorway marigold=indigo,crimson=indigo") == {("indigo", True)}

# These waves have narrow gaps between their slopes, which close up as the glaze spreads.
check_shades("shelve cup Ann; tap; sneeze; rub indigo; paint it with 50 indigo waves, size 200", 1)

for motif, seed in itertools.product(MOTIFS, range(4)):
    check_outlines(motif, seed)
