#!/usr/bin/env python3
"""Has Chromium show tiles and cloths with their joins between two pixels, and looks for hairlines."""
import os
import struct
import subprocess
import zlib

import chromium

SIDE = 600
INDIGO = bytes.fromhex("1b2563")

# Indigo glaze covers these mugs all over, so anything lighter is the clay or the page behind it.
SCRIPT = """
shelve a cream eggcup called Ann; shelve a marigold cup called Bo
paint all with 4 indigo spots, size 200
"""
CUP = "shelve a cream cup called Pip; paint Pip with 4 indigo spots, size 150"
ROLLS = "roll Ann; roll Ann, upturned; roll Bo, mirrored, turn 100; roll Ann, turn 37, mirrored"


def paeth(left, above, corner):
    return min(left, above, corner, key=lambda near: abs(left + above - corner - near))


def rows_of(png):
    width, height, depth, kind = struct.unpack(">IIBB", png[16:26])
    assert (width, height, depth, kind) == (SIDE, SIDE, 8, 2)
    packed, at = b"", 8
    while at < len(png):
        size, name = struct.unpack(">I4s", png[at:at + 8])
        packed += png[at + 8:at + 8 + size] if name == b"IDAT" else b""
        at += size + 12

    raw, stride, above = zlib.decompress(packed), 3 * width + 1, bytes(3 * width + 3)
    for start in range(0, len(raw), stride):
        row, method = bytearray(3) + raw[start + 1:start + stride], raw[start]
        for at in range(3, len(row)):
            near = left, up, _ = row[at - 3], above[at], above[at - 3]
            guess = paeth(*near) if method == 4 else (0, left, up, (left + up) // 2)[method]
            row[at] = (row[at] + guess) % 256
        above = row
        yield bytes(row[3:])


def check_all_indigo(script, options, body):
    print(options, body[:60], flush=True)
    command = [os.environ["PROGRAM"], "-", "-o", "shown.svg", *options.split()]
    subprocess.run(command, input=script.encode(), check=True)
    page = f'<body style="margin:0; background:white; line-height:0; white-space:nowrap">{body}'

    # The window's frame takes some of its height, so the lowest rows aren't the page's.
    rows = list(rows_of(chromium.screenshot(page, SIDE)))[:400]

    # Blending one spot's edge over the next rounds down, so only a lighter pixel is a flaw.
    assert sum(row.count(INDIGO) for row in rows) > len(rows) * SIDE * 0.8
    flawed = [y for y, row in enumerate(rows) if any(map(int.__gt__, row, INDIGO * SIDE))]
    assert not flawed, flawed


def tiles(size):
    return (f'<img src="shown.svg" {size}>' * 5 + "<br>") * 8


check_all_indigo(SCRIPT + ROLLS, "--tile", tiles("width=173"))
check_all_indigo(SCRIPT + ROLLS, "--tile --girth 53", tiles(""))
check_all_indigo(SCRIPT, "--tile", tiles("width=211"))
check_all_indigo(SCRIPT + ROLLS, "", '<img src="shown.svg" width=931 style="margin:-40px -9px">')
check_all_indigo(SCRIPT, "", '<img src="shown.svg" width=931 style="margin:-40px -9px">')
check_all_indigo(CUP, "", '<img src="shown.svg" width=2000 style="margin:-70px -9px">')  # At 125%.
