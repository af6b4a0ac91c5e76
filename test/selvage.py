#!/usr/bin/env python3
"""Checks that the whole of a long story can be read on the selvage, in order."""
import unicodedata

from viewer import Cloth

NAME = "Bartholomew-" + "\u8336" * 28  # This is wider than a line of the shortest cloth.
SCRIPT = f"shelve eggcup {NAME}; repeat 60 times {{ rub indigo; rub crimson }}; tap {NAME}"
STORY = [f"In went {dye}, all round" for dye in ["indigo", "crimson"] * 60]
STORY.append(f"Somebody tapped {NAME}")
LETTER_WIDTH = 0.602  # In DejaVu Sans Mono and Menlo, as a share of the font's size.

for turns in (1, 4):
    cloth = Cloth(SCRIPT, turns)
    above = cloth.bands[-1].bottom
    lines = [line for line in cloth.texts if line.y > above]
    told = "".join(f"[{number}] {event}." for number, event in enumerate(STORY, 1))
    assert "".join(line.text for line in lines).replace(" ", "") == told.replace(" ", "")

    # Each line is below the last, inside the picture and on bare cotton.
    for x, y, size, text in lines:
        assert above <= y - size and y + size / 4 <= cloth.box.bottom, text
        columns = sum(2 if unicodedata.east_asian_width(char) == "W" else 1 for char in text)
        assert 0 <= x and x + columns * size * LETTER_WIDTH <= cloth.box.right, text
        assert cloth.top_mark(x, y - size).color == "cream" == cloth.top_mark(x, y).color, text
        above = y
