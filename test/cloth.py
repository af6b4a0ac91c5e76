#!/usr/bin/env python3
"""Reads the built program's SVG as a viewer would, and checks the lines that it really draws."""
import collections
import os
import re
import subprocess
import xml.etree.ElementTree as tree

GIRTH = 4000
TURNS = 3
SVG = "{http://www.w3.org/2000/svg}"

# Every motif lies across the seam, and every kind of blow lands on it.
SCRIPT = """
title "<Seams> & \u8336"
shelve Ann; shelve cup Bo; shelve tankard Cy
paint Ann with a crimson spiral, turn 50
paint Bo with 3 indigo waves, turn 20
paint Cy with a marigold fan, size 150, turn 40, tilt 50
paint Cy with 7 thin leaves, size 30, turn 50
drop a spoon in Ann, turn 48; rub indigo
paint all with 2 spots, size 60, turn 45
sneeze; rub crimson
open the window on all; rub cream
tap all
"""


def print_cloth(seed):
    command = [os.environ["PROGRAM"], "-", "--turns", str(TURNS), "--seed", str(seed)]
    return subprocess.run(command, input=SCRIPT.encode(), stdout=subprocess.PIPE, check=True).stdout


def segments_of(path, shift):
    for line in path.split("M")[1:]:
        x, y, *steps = map(int, re.findall(r"-?\d+", line))
        x += shift
        for dx, dy in zip(steps[::2], steps[1::2]):
            yield (x, y), (x + dx, y + dy)
            x, y = x + dx, y + dy


def cracks_of(band):
    layers = {layer.get("id"): layer for layer in band.find(SVG + "defs")}
    for stamp in band.findall(SVG + "use"):
        for path in layers[stamp.get("href")[1:]].findall(f"{SVG}g/{SVG}path"):
            yield from segments_of(path.get("d"), int(stamp.get("x")))


def straddles(line, other):
    (ax, ay), (bx, by) = line
    first, second = ((bx - ax) * (y - ay) - (by - ay) * (x - ax) for x, y in other)
    return first * second < 0


def check_no_crossing(cracks):
    squares = collections.defaultdict(list)
    for crack in cracks:
        (ax, ay), (bx, by) = crack
        for square in {(x // 100, y // 100) for x in (ax, bx) for y in (ay, by)}:
            for other in squares[square]:
                assert not (straddles(crack, other) and straddles(other, crack)), (crack, other)
            squares[square].append(crack)


def check_seams(cracks):
    """The same cracks pass over each seam, and over the cloth's two cut ends."""
    seams = [
        sorted(
            (ax - seam, ay, bx - seam, by)
            for (ax, ay), (bx, by) in cracks
            if min(ax, bx) < seam <= max(ax, bx)
        )
        for seam in range(0, TURNS * GIRTH + 1, GIRTH)
    ]
    assert len(seams[0]) >= 3 and all(seam == seams[0] for seam in seams), seams


for seed in (1, 2):
    svg = print_cloth(seed)
    assert svg == print_cloth(seed)
    cloth = tree.fromstring(svg)
    assert cloth.find(SVG + "title").text == "<Seams> & \u8336"
    bands = cloth.findall(f"{SVG}defs/{SVG}svg")
    assert len(bands) == 3
    for band in bands:
        cracks = list(cracks_of(band))
        assert len(cracks) > 1000 * TURNS
        check_no_crossing(cracks)
        check_seams(cracks)
