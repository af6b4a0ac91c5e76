#!/usr/bin/env python3
"""Tries each way to give a script with each kind of --out. Only the --out decides what happens."""
import os
import pathlib
import pty
import subprocess

PROGRAM = os.environ["PROGRAM"]
HEADING = b"# Tea\n"
TEXT = HEADING + b"shelve tankard Otto\n"

# The operand, then the mode in which standard input has the script open, and how far it has read.
WAYS = [
    (operand, mode, offset)
    for operand in ("tea.mugs", "link", "-", "/dev/stdin")
    for mode in ("rb", "r+b", "a+b")
    for offset in (0, len(HEADING))
]

script, saved = pathlib.Path("tea.mugs"), pathlib.Path("saved.svg")
script.write_bytes(TEXT)
os.symlink(script, "link")
os.symlink("loop", "loop")
os.link(script, "twin")
cloth = subprocess.check_output([PROGRAM, script])


def check(way, out, exit_code):
    operand, mode, offset = way
    with script.open(mode, buffering=0) as stdin:
        stdin.seek(offset)
        ran = subprocess.run([PROGRAM, operand, "-o", out], stdin=stdin, capture_output=True)
    assert script.read_bytes() == TEXT, ("the script was overwritten", way, out)
    assert ran.returncode == exit_code, (ran.returncode, way, out, ran.stderr)


for way in WAYS:
    for out in ("tea.mugs", script.resolve(), "link", "twin"):
        check(way, out, 2)

    for out in (".", "nowhere/out", "tea.mugs/out", "loop", "loop/out", "x" * 300):
        check(way, out, 3)

    saved.write_text("old")
    check(way, saved, 0)
    assert saved.read_bytes() == cloth, way

# A terminal can be both the input and the output, since nothing there is overwritten.
keyboard, terminal = pty.openpty()
os.write(keyboard, TEXT + b"\x04")
command = [PROGRAM, "-", "-o", "/dev/stdout"]
subprocess.run(command, stdin=terminal, stdout=terminal, check=True, timeout=60)
