#!/usr/bin/env python3
"""Has Chromium lay out the selvages, and checks where it puts their letters."""
import collections
import html
import itertools
import json
import random
import re
import unicodedata

import chromium
from viewer import Cloth

Letter = collections.namedtuple("Letter", "char left right")

MEASURE = """<pre></pre><script>
const letters = line => [...line.textContent.matchAll(/./gu)].map(found => {
  const box = line.getExtentOfChar(found.index);
  return [found[0], box.x, box.x + box.width];
});
const strips = svg => [...svg.querySelectorAll("[font-size]")].map(g => [...g.children].map(letters));
document.querySelector("pre").textContent =
  JSON.stringify([...document.querySelectorAll("body > svg")].map(strips));
</script>"""


def lay_out(cloths):
    """The top and bottom selvage of each cloth, as lines of the letters that can be seen."""
    svgs = "".join(cloth.svg.decode() for cloth in cloths)
    dom = chromium.dom(f'<meta charset="utf-8"><body>{svgs}{MEASURE}')

    def seen(line):
        return [Letter(*each) for each in line if unicodedata.category(each[0]) != "Cf"]

    found = json.loads(html.unescape(re.search("<pre>(.*?)</pre>", dom)[1]))
    return [[list(map(seen, strip)) for strip in strips] for strips in found]


def from_the_left(line):
    return "".join(letter.char for letter in sorted(line, key=lambda each: each.left + each.right))


def check_fright(first, second):
    script = f"""
    shelve a cup called {first}; shelve a cup called {second}
    mishap fright {{ tap it }}
    muffle all; tap {first}; fright at {second}
    """
    [(_, [line])] = lay_out([Cloth(script, 4)])
    told = f"[1] Somebody tapped {first[::-1]}. [2] {second[::-1]} was in for “fright”."
    assert from_the_left(line).startswith(told), from_the_left(line)


# Some end in a sign that has no direction of its own, and the longest are wider than a line.
LEFT_TO_RIGHT = ["Bo", "Ольга!", "茶碗", "Zed" + "🍵" * 30 + "?"]
RIGHT_TO_LEFT = [
    "שרה", "דוד!", "ليلى", "عمر7", "ܡܪܝܡ", "ހށނ", "ߊߡߊ", "𞤀𞤣𞤢", "𐤀𐤁𐤂", "\ufb2aלמ", "נ" + "🍵" * 30 + "-?+",
]


def random_script(rng):
    """Every kind of event, for four mugs and a mishap whose names are left as blanks."""
    lines = [f"shelve eggcup {{{place}}}" for place in range(4)] + ["mishap {4} {{ tap it }}"]
    for _ in range(8):
        verb = rng.choice(["tap", "sneeze", "open window", "drop spoon", "rub indigo", "{4}"])
        mugs = " and ".join(f"{{{place}}}" for place in rng.sample(range(4), rng.randint(1, 3)))
        lines.append(f"repeat {rng.choice([1, 1, 2])} {{{{ {verb} {mugs} }}}}")
    return "\n".join(lines)


def check_story(lines, script, names):
    """It has the words that it would with Latin names. Only a name's own letters may run leftward."""
    latin = "".join(line.text for line in Cloth(script.format(*"VWXYZ"), 1).texts if line.size == 125)
    owners = [
        (char, (at, name) if name in RIGHT_TO_LEFT else None)
        for at, letter in enumerate(latin.replace(" ", ""))
        for name in [dict(zip("VWXYZ", names)).get(letter, letter)]
        for char in name
    ]
    for line in lines:
        letters = [letter for letter in line if letter.char != " "]
        runs = itertools.groupby(owners[:len(letters)], key=lambda each: each[1])
        told = "".join("".join(char for char, _ in run)[::-1 if name else 1] for name, run in runs)
        assert from_the_left(letters) == told, (from_the_left(letters), told)
        del owners[:len(letters)]
    assert not owners


check_fright("שרה", "דוד")
check_fright("ليلى", "عمر")

rng = random.Random(1)
cases = [(random_script(rng), rng.sample(LEFT_TO_RIGHT + RIGHT_TO_LEFT, 5)) for _ in range(24)]
cloths = [Cloth(script.format(*names), 1 + at % 2) for at, (script, names) in enumerate(cases)]
for (_, story), case in zip(lay_out(cloths), cases, strict=True):
    check_story(story, *case)

# Every kind of emoji stays on the cloth, in a title and in a name.
EMOJI = ["❤️", "❤", "🌶", "⛈", "🍵", "7️⃣", "🇬🇭", "👍🏽", "☝🏽", "👨\u200d👩\u200d👧", "🏳️\u200d🌈"]
cases = [(emoji, turns) for emoji in EMOJI for turns in (1, 2)]
names = {emoji: "Bo" + emoji * (38 // len(emoji)) for emoji in EMOJI}
cloths = [
    Cloth(f'title "{emoji * 70} {f"{emoji} " * 30}"; shelve eggcup {names[emoji]}; tap; tap; sneeze', turns)
    for emoji, turns in cases
]
for (emoji, _), cloth, (title, story) in zip(cases, cloths, lay_out(cloths), strict=True):
    assert sum(line.text.count(emoji) for line in cloth.texts if line.size == 190) == 100, emoji
    assert all(0 < each.left <= each.right < cloth.box.right for line in title + story for each in line), emoji
