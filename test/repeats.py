#!/usr/bin/env python3
"""Compares each rolled band with the same mug's band on the plain cloth, mark for mark."""
import collections
import fractions
import itertools
import random

from viewer import GIRTH, Cloth

# No mug is the same when it's flipped, and their glaze runs over the seam, the rim and the foot.
SHELF = """
shelve an indigo cup called Ann; shelve a marigold eggcup called Bo; shelve eggcup Spare
paint Ann with a crimson fan, size 150, up 20, turn 40, tilt 50
paint Bo with 3 cream leaves, size 120, up 80, turn 45, tilt 30
drop a spoon in Ann, turn 48; rub crimson
"""
LATER = "paint Bo with an indigo spiral, turn 50; tap Bo; rub indigo into Bo; open the window"
NAMES = ["Ann", "Bo"]
HEIGHTS = [1500, 700]
PLAIN = Cloth(SHELF + LATER, 3)

Roll = collections.namedtuple("Roll", "place turn mirrored upturned")


def script_of(rolls):
    lines = [
        f"roll {NAMES[place]}, turn {turn}{' mirrored' * mirrored}{' upturned' * upturned}\n"
        for place, turn, mirrored, upturned in rolls
    ]
    return SHELF + "".join(lines) + LATER


def layers(marks, left, to_band):
    """The lines of each ink that touch the turn that starts at `left`, moved by `to_band`."""
    found = collections.defaultdict(list)
    for mark in marks:
        if mark.kind != "rect" and mark.box.right > left and mark.box.left < left + GIRTH:
            points = [to_band(*point) for point in mark.points]
            found[mark.kind, mark.ink.rgb].append((mark.width, points))
    return {ink: sorted(lines) for ink, lines in found.items()}


def check_marks(cloth, band, roll):
    """Every turn has just the mug's marks, flipped and then slid as the roll says."""
    plain_band, slide = PLAIN.bands[roll.place], roll.turn * GIRTH // 100
    left = GIRTH + (slide if roll.mirrored else -slide) % GIRTH

    def to_band(x, y):
        down = PLAIN.foot(plain_band) - y if roll.upturned else y - plain_band.top
        return left + GIRTH - x if roll.mirrored else x - left, down

    expected = layers([mark for mark in PLAIN.marks if mark.clip == plain_band], left, to_band)
    assert len(expected) >= 4
    marks = [mark for mark in cloth.marks if mark.clip == band]
    for seam in range(0, cloth.box.right, GIRTH):
        assert layers(marks, seam, lambda x, y: (x - seam, y - band.top)) == expected, (roll, seam)


def check_colors(cloth, band, bottom, roll, rng):
    """What shows is that mug, right up to the band's edges and the cloth's ends."""
    for _ in range(30):
        x = rng.choice([0.3, cloth.box.right - 0.3, rng.uniform(0, cloth.box.right)])
        y = rng.choice([band.top + 0.3, bottom - 0.3, rng.uniform(band.top, bottom)])
        around = (x - roll.turn * GIRTH / 100) * (-1 if roll.mirrored else 1) % GIRTH
        down = HEIGHTS[roll.place] - (y - band.top) if roll.upturned else y - band.top
        mark = cloth.top_mark(x, y)
        expected = PLAIN.top_mark(GIRTH + around, PLAIN.bands[roll.place].top + down)
        assert mark.clip == band and mark.ink.rgb == expected.ink.rgb, (roll, x, y)


def check_pattern(cloth, rolls, top, end, rng):
    """The repeat is printed over and over from `top` to `end`, and nothing shows beyond those."""
    for band, roll in zip(cloth.bands, itertools.cycle(rolls)):
        bottom = min(top + HEIGHTS[roll.place], end)
        assert (band.left, band.top, band.right) == (0, top, cloth.box.right) and top < bottom
        assert bottom <= band.bottom <= cloth.box.bottom
        check_marks(cloth, band, roll)
        check_colors(cloth, band, bottom, roll, rng)
        top = bottom

    assert top == end
    for y in (cloth.bands[0].top - 0.3, end + 0.3, cloth.bands[-1].bottom - 0.3):
        if 0 < y < cloth.box.bottom and not cloth.bands[0].top < y < end:
            for x in range(0, cloth.box.right, 500):
                mark = cloth.top_mark(x, y)
                assert mark.clip == cloth.box and mark.color == "cream", "the selvage is stained"


for seed in range(8):
    rng = random.Random(seed)
    rolls = [
        Roll(rng.randrange(2), rng.choice([0, 100, 1, 99, rng.randint(2, 98)]), *flips)
        for flips in rng.sample(list(itertools.product([False, True], repeat=2)), 4)
    ]
    print(rolls, flush=True)
    script, height = script_of(rolls), sum(HEIGHTS[roll.place] for roll in rolls)
    cloth = Cloth(script, 2)
    top = cloth.bands[0].top
    check_pattern(cloth, rolls, top, top + -(-8000 // height) * height, rng)

    # A tile passes the same checks as each turn of the cloth, so tiles make just that pattern.
    tile = Cloth(script, None, options="--tile")
    assert tile.box == (0, 0, GIRTH, height) and not tile.texts
    check_pattern(tile, rolls, 0, height, rng)

    # The lower selvage cuts a bolt at its width, even in the first band, or one that's upturned.
    girth, width = [(2000, 100), (50, 100), (1999, 3000), (333, rng.randint(100, 900))][seed % 4]
    bolt = Cloth(script, 1, options=f"--girth {girth} --width {width}")
    length, across = (fractions.Fraction(side.removesuffix("mm")) for side in bolt.size)
    assert length == girth and across == bolt.box.bottom * length / GIRTH
    top, end = (mark.box for mark in bolt.marks if mark.clip == bolt.box)
    assert abs((end.top - top.bottom) * length / GIRTH - width) <= 0.5
    check_pattern(bolt, rolls, top.bottom, end.top, rng)

# With no roll, the repeat is the whole shelf, whose third mug is left out here.
for options in ("--tile", "--girth 400 --width 500"):
    cloth = Cloth((SHELF + LATER).replace("; shelve eggcup Spare", ""), None, options=options)
    top = cloth.bands[0].top
    end = top + (2200 if options == "--tile" else 5000)
    check_pattern(cloth, [Roll(place, 0, False, False) for place in (0, 1)], top, end, rng)
