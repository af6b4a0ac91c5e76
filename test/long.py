#!/usr/bin/env python3
"""Runs scripts that take about a second each, or minutes if the time grows with their square."""
import os
import subprocess

COUNT = 400_000
SCRIPTS = {
    "nested repeats": "repeat 1 { tap\n" * COUNT + "}" * COUNT,
}

for shape, script in SCRIPTS.items():
    print(shape, flush=True)
    source = f"shelve eggcup Otto\n{script}".encode()
    svg = subprocess.check_output([os.environ["PROGRAM"], "-"], input=source, timeout=30)
    assert b"Somebody tapped Otto" in svg and svg.endswith(b"</svg>\n")
