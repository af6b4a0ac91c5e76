"""Runs the built program, and reads its SVG as a viewer would. The other scripts import this."""
import collections
import functools
import itertools
import math
import os
import re
import subprocess
import xml.etree.ElementTree as tree

GIRTH = 4000
COLORS = {"#1b2563": "indigo", "#f5a915": "marigold", "#b8172f": "crimson", "#f8eed6": "cream"}
DEEP = {"#060a26": "indigo", "#bd7c08": "marigold", "#820d1f": "crimson", "#b39c68": "cream"}
BARE = "#85807a"

# Anything else might hide or move a mark without this viewer's knowing, so it's refused.
ATTRIBUTES = set("""
    id href x y width height viewBox transform d cx cy r fill stroke stroke-width stroke-opacity
    opacity preserveAspectRatio stroke-linecap stroke-linejoin
    font-family font-size font-weight""".split())

Box = collections.namedtuple("Box", "left top right bottom")
Line = collections.namedtuple("Line", "x y size text")


class Ink:
    """One application of a color. The marks that share it don't darken where they overlap."""

    def __init__(self, code, opacity=1):
        self.name = "bare" if code == BARE or opacity < 1 else (COLORS | DEEP)[code]
        self.is_deep = code in DEEP
        self.rgb, self.opacity = bytes.fromhex(code[1:]), opacity


class Mark:
    """One thing that's painted: a "rect", a "glaze" or a "crack". `clip` is the band it's in."""

    def __init__(self, kind, ink, points, width, clip):
        self.kind, self.ink, self.points, self.width, self.clip = kind, ink, points, width, clip
        self.color = ink.name
        xs, ys = zip(*points)
        edge = width / 2
        self.box = Box(min(xs) - edge, min(ys) - edge, max(xs) + edge, max(ys) + edge)

    def segments(self):
        closing = [] if self.kind == "crack" else self.points[:1]
        return zip(self.points, self.points[1:] + closing)

    def covers(self, x, y):
        if not (is_within(self.box, x, y) and is_within(self.clip, x, y)):
            return False
        low, high = y - self.width / 2, y + self.width / 2
        level = [(a, b) for a, b in self.segments() if not (a[1] < low > b[1] or a[1] > high < b[1])]
        if self.kind != "crack" and sum(winding(x, y, *side) for side in level) != 0:
            return True
        return any(distance(x, y, *side) <= self.width / 2 for side in level)


def is_within(box, x, y):
    return box.left <= x < box.right and box.top <= y < box.bottom


def winding(x, y, start, end):
    (ax, ay), (bx, by) = start, end
    if (ay <= y) == (by <= y) or ax + (bx - ax) * (y - ay) / (by - ay) <= x:
        return 0
    return 1 if ay < by else -1


def distance(x, y, start, end):
    (ax, ay), (dx, dy) = start, (end[0] - start[0], end[1] - start[1])
    share = max(0, min(1, ((x - ax) * dx + (y - ay) * dy) / (dx * dx + dy * dy or 1)))
    return math.hypot(ax + share * dx - x, ay + share * dy - y)


@functools.cache
def lines_of(path):
    assert re.fullmatch(r"(M[-\d ]+(z|l[-\d ]+))+", path), path
    lines = []
    for line in path.split("M")[1:]:
        numbers = list(map(int, re.findall(r"-?\d+", line)))
        xs, ys = numbers[::2], numbers[1::2]
        if "l" in line:
            xs, ys = itertools.accumulate(xs), itertools.accumulate(ys)
        lines.append(list(zip(xs, ys, strict=True)))
    return lines


class Cloth:
    """`marks` are in the order that they're painted, and `bands` go down the cloth."""

    def __init__(self, script, turns, seed=1, options=""):
        command = [os.environ["PROGRAM"], "-", "--seed", str(seed), *options.split()]
        command += ["--turns", str(turns)] if turns else []
        ran = subprocess.run(command, input=script.encode(), stdout=subprocess.PIPE, check=True)
        self.svg = ran.stdout
        self.marks, self.bands, self.texts, self.title = [], [], [], None
        root = tree.fromstring(self.svg)
        self.ids = {element.get("id"): element for element in root.iter()}
        self.box = Box(*map(int, root.get("viewBox").split()))
        self.size = root.get("width"), root.get("height")
        for child in root:
            self.paint(child, 0, 0, {}, self.box)
        self.grounds = [mark for mark in reversed(self.marks) if mark.kind != "crack"]

    def paint(self, element, x, y, inherited, clip, signs=(1, 1)):
        """`x` and `y` are where the element's origin is, and a sign is -1 if that axis is flipped."""
        assert set(element.attrib) <= ATTRIBUTES, element.attrib
        assert float(element.get("opacity", 1)) * 255 > 254.5, "this would change a color"
        tag, style = element.tag.split("}")[1], {**inherited, **element.attrib}
        transform = element.get("transform", "translate(0 0)").replace("translate(", "matrix(1 0 0 1 ")
        move = re.fullmatch(r"matrix\((-?1) 0 0 (-?1) (-?\d+) (-?\d+)\)", transform)
        x, y = x + signs[0] * int(move[3]), y + signs[1] * int(move[4])
        signs = flip_x, flip_y = signs[0] * int(move[1]), signs[1] * int(move[2])
        x, y = x + flip_x * int(element.get("x", 0)), y + flip_y * int(element.get("y", 0))
        right = x + flip_x * int(element.get("width", 0))
        bottom = y + flip_y * int(element.get("height", 0))
        if tag == "svg":
            assert clip == self.box and signs == (1, 1), "a band is inside another"
            clip = Box(x, y, right, bottom)
            self.bands.append(clip)

        if tag in ("svg", "g", "use"):
            for child in [self.ids[element.get("href")[1:]]] if tag == "use" else element:
                self.paint(child, x, y, style, clip, signs)
        elif tag == "rect":
            corners = [(x, y), (right, y), (right, bottom), (x, bottom)]
            self.marks.append(Mark("rect", Ink(style["fill"]), corners, 0, clip))
        elif tag == "path":
            kind = "crack" if style["fill"] == "none" else "glaze"
            assert style["fill"] in ("none", style["stroke"]), "glaze has no outline"
            opacity = float(style.get("stroke-opacity", 1))
            assert opacity > 0
            ink = Ink(style["stroke"], opacity)
            for line in lines_of(element.get("d")):
                points = [(x + flip_x * across, y + flip_y * down) for across, down in line]
                self.marks.append(Mark(kind, ink, points, int(style["stroke-width"]), clip))
        elif tag == "text":
            self.texts.append(Line(x, y, int(style["font-size"]), element.text))
        elif tag == "title":
            self.title = element.text
        else:
            assert tag in ("defs", "circle", "desc"), tag

    def marks_in(self, band, kind):
        return [mark for mark in self.marks if mark.clip == band and mark.kind == kind]

    def dyed_cracks(self):
        """Those of the first band's second turn. With three turns, there's cloth on both sides."""
        cracks = self.marks_in(self.bands[0], "crack")
        return [m for m in cracks if m.color != "bare" and GIRTH <= m.points[0][0] < 2 * GIRTH]

    def touches_own(self, mark, piece):
        """Whether a crack's own color comes right up to either side of this piece of it."""
        (ax, ay), (bx, by) = piece
        band, reach = mark.clip, mark.width / 2 / math.dist(*piece)
        x, y = (ax + bx) / 2, (ay + by) / 2
        sides = [(x + way * (by - ay), y - way * (bx - ax)) for way in (reach, -reach)]
        grounds = (self.ground(x, y) for x, y in sides if band.top <= y < self.foot(band))
        return any(ground.name == mark.color for ground in grounds)

    def foot(self, band):
        """Where the band ends, though it runs on under the next, which has to be there."""
        return self.bands[self.bands.index(band) + 1].top

    def top_mark(self, x, y):
        return next(mark for mark in reversed(self.marks) if mark.covers(x, y))

    def ground(self, x, y):
        """The ink of the clay or glaze that would show at this place if there were no cracks."""
        return next(mark.ink for mark in self.grounds if mark.covers(x, y))

    def shade(self, x, y):
        """The red, green and blue that show at this place."""
        rgb = (255, 255, 255)
        for ink in dict.fromkeys(mark.ink for mark in self.marks if mark.covers(x, y)):
            rgb = tuple(under + ink.opacity * (over - under) for under, over in zip(rgb, ink.rgb))
        return rgb
