#!/usr/bin/env python3
"""Checks that any dyed crack shows against the color that it lies on, and those that it runs along.

What's asked of an outline as a whole is in shades_of_outlines.py.
"""
import itertools
import math
import random

from language import COLOR_NAMES, MOTIFS
from viewer import COLORS, DEEP, GIRTH, Cloth

LEEWAY = 40  # This near a glaze's edge, either shade will do.
LONG_WAY = 130  # A crack that's beside an edge for this far is following it, and not crossing it.

AMA = """
shelve a marigold mug called Ama
paint Ama with a crimson fan
tap Ama; rub crimson
drop a spoon in Ama; rub indigo
"""


def contrast(first, second):
    """The WCAG contrast ratio of two colors."""

    def luminance(rgb):
        levels = (level / 255 for level in rgb)
        linear = (c / 12.92 if c <= 0.04045 else ((c + 0.055) / 1.055) ** 2.4 for c in levels)
        return sum(share * level for share, level in zip((0.2126, 0.7152, 0.0722), linear))

    darker, lighter = sorted(map(luminance, (first, second)))
    return (lighter + 0.05) / (darker + 0.05)


def check_ama():
    cloth = Cloth(AMA, 1)
    top = cloth.bands[0].top
    veins = [
        (mark, x, y)
        for mark in cloth.marks_in(cloth.bands[0], "crack")
        for x, y in mark.points
        if abs(x - 2000) < 600 and abs(y - top - 1200) < 600  # This is well inside the fan.
    ]
    assert {mark.color for mark, _, _ in veins} == {"crimson", "indigo"}
    for mark, x, y in veins:
        assert contrast(mark.ink.rgb, cloth.ground(x, y).rgb) >= 1.3, (mark.color, x, y)


def check_palette():
    """A deep shade is darker than its dye, and shows on any color that it spills onto."""
    for code, name in DEEP.items():
        deep = bytes.fromhex(code[1:])
        for other, other_name in COLORS.items():
            plain = bytes.fromhex(other[1:])
            assert contrast(deep, plain) >= 1.3, (name, other_name)
            assert name != other_name or all(low < high for low, high in zip(deep, plain))


NEARBY = sorted(
    (
        offset
        for offset in itertools.product(range(-LEEWAY, LEEWAY + 1, 2), repeat=2)
        if math.hypot(*offset) <= LEEWAY
    ),
    key=lambda offset: math.hypot(*offset),
)


def check_shades(script, seed, options=""):
    """A crack is deep just where it's on its own color. Returns the inks that were checked."""
    cloth, rng, seen = Cloth(script, 2, seed, options), random.Random(seed), set()
    band = cloth.bands[0]
    foot = cloth.foot(band)
    places = [
        (mark, *point)
        for mark in cloth.marks_in(band, "crack")
        for point in mark.points
        if GIRTH / 2 <= point[0] < 3 * GIRTH / 2 and point[1] < foot and mark.color != "bare"
    ]
    on_seam = [place for place in places if abs(place[1] - GIRTH) < 40]
    for mark, x, y in on_seam[:30] + rng.sample(places, min(len(places), 150)):
        nearby = ((x + dx, y + dy) for dx, dy in NEARBY if band.top <= y + dy < foot)
        grounds = (cloth.ground(*place) for place in nearby)
        fits = any((ground.name == mark.color) == mark.ink.is_deep for ground in grounds)
        assert fits, (script, seed, mark.color, x, y)
        seen.add((mark.color, mark.ink.is_deep))
    return seen


def random_script(rng):
    """Coats of any kind go on before the cracks, between them and after the last rub."""

    def coat():
        motif = rng.choice(MOTIFS)
        return (
            f"paint it with {rng.choice([1, 1, 2, 3, 7, 50])} {rng.choice([*COLOR_NAMES, 'clear'])}"
            f" {rng.choice(['thick', 'thin'])} {motif}, size {rng.choice([5, 30, 60, 90, 200])},"
            f" up {rng.randint(0, 100)}, turn {rng.randint(0, 100)}"
            + ("" if motif == "waves" else f", tilt {rng.randint(0, 360)}")
        )

    lines = [f"shelve {rng.choice(COLOR_NAMES)} {rng.choice(['eggcup', 'cup', 'mug', 'tankard'])} Ann"]
    for _ in range(3):
        mishap = rng.choice(["tap", "open window", "sneeze", "drop spoon"])
        lines += [coat(), mishap, f"rub {rng.choice(COLOR_NAMES)}"]
    return "\n".join([*lines, coat()])


def check_no_crack_merges(script, seed, options):
    """No crack runs on in the plain shade with that very color beside it."""
    cloth = Cloth(script, 3, seed, options)
    for mark in cloth.dyed_cracks():
        if mark.ink.is_deep:
            continue
        merged = 0
        for piece in mark.segments():
            merged = merged + math.dist(*piece) if cloth.touches_own(mark, piece) else 0
            assert merged < LONG_WAY, (script, seed, options, piece)


def script_with_twin_coats(rng):
    """Each coat has a twin of nearly its size, so that cracks in one run along the other's edge."""
    lines = [f"shelve {rng.choice(COLOR_NAMES)} {rng.choice(['eggcup', 'cup'])} Ann"]
    for _ in range(2):
        coat = f"{rng.choice([1, 2, 3, 6])} {rng.choice(MOTIFS)}, turn {rng.randint(0, 100)}"
        size = rng.choice([rng.randint(12, 40), rng.randint(40, 110)])
        lines += [
            f"paint it with {rng.choice([*COLOR_NAMES, 'clear'])} {coat}, size {size}",
            rng.choice(["tap", "open window", "drop spoon", "repeat 3 { tap }"]),
            f"rub {rng.choice(COLOR_NAMES)}",
            f"paint it with thin {rng.choice(COLOR_NAMES)} {coat}, size {size + rng.randint(-11, 11)}",
        ]
    return "\n".join(lines)


def check_crossings(seed):
    """Where a crack only crosses an edge, its shade changes at the edge."""
    script = "shelve Ann; open the window; sneeze; rub indigo; paint it with an indigo spot"
    cloth, crossings = Cloth(script, 3, seed), 0
    center = 1.5 * GIRTH, cloth.bands[0].top + 1300
    for mark in cloth.dyed_cracks():
        for piece in mark.segments():
            near, far = sorted(math.dist(center, end) - 1046 for end in piece)  # Past the edge.
            if 12 < near < 60 and far - near > 0.8 * math.dist(*piece) > 20:
                assert not mark.ink.is_deep, (seed, piece)
                crossings += 1
    return crossings


check_ama()
check_palette()

seen = set()
for seed in range(24):
    seen |= check_shades(random_script(random.Random(seed)), seed)
assert seen == set(itertools.product(COLOR_NAMES, [False, True])), seen

# A colorway can print a crack and its ground alike, though the script has them differ.
for seed, (named, printed) in enumerate(itertools.permutations(COLOR_NAMES, 2)):
    check_shades(random_script(random.Random(seed)), seed, f"--colorway {named}={printed}")
assert check_shades(AMA, 1, "--colorway marigold=indigo,crimson=indigo") == {("indigo", True)}

# These waves have narrow gaps between their slopes, which close up as the glaze spreads.
check_shades("shelve cup Ann; tap; sneeze; rub indigo; paint it with 50 indigo waves, size 200", 1)

for seed in [*range(24), 191]:  # In the last, that color is a thread under half a pixel wide.
    rng = random.Random(seed)
    options = "--colorway {}={}".format(*rng.sample(COLOR_NAMES, 2)) if seed % 2 else ""
    check_no_crack_merges(script_with_twin_coats(rng), seed, options)

assert sum(map(check_crossings, range(4))) > 20
