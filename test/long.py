#!/usr/bin/env python3
"""Runs scripts that take about a second each, or minutes if the time grows with their square."""
import os
import subprocess

COUNT = 400_000
SCRIPTS = {
    "nested repeats": "repeat 1 { tap\n" * COUNT + "}" * COUNT,
    "nested traps": "when it cracks { tap\n" * COUNT + "}" * COUNT + "tap",
    "nested mishaps": "mishap m0 { tap }\n"
    + "".join(f"mishap m{n + 1} {{ m{n} }}\n" for n in range(COUNT))
    + f"m{COUNT}",
    "blocks in a row": "repeat 1 { tap }\n" * COUNT,
    "traps in a row": "when it cracks { tap }\n" * COUNT + "tap",
    "one long line": "tap; " * COUNT,
    "one long sentence": "tap" + " Otto and" * COUNT,
}

for shape, script in SCRIPTS.items():
    print(shape, flush=True)
    source = f"shelve eggcup Otto\n{script}".encode()
    svg = subprocess.check_output([os.environ["PROGRAM"], "-"], input=source, timeout=30)
    assert b"Somebody tapped Otto" in svg and svg.endswith(b"</svg>\n")
