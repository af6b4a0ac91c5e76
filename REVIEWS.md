# Reviews

## 2027-01-07, after colorways

**Tried.** 6,000 random scripts with settings at their edges, as cloths, tiles and bolts. Each made
good XML, and in a random colorway drew just what the script with changed color words does. Wrong
options, scripts that are empty, cut short or doubled, language words in titles and comments, and
names in other alphabets. Saving through links, over the script, to a full disk and from four runs at
once. 100,000 steps and one more, 90,000 traps, 90,000 nested blocks, and one mug with the heaviest
coats. In Chromium: seams, selvages, narrow motifs and the far end of 1,000 turns.

### Bugs, worst first

**1. Dye of the clay's color can vanish, and take a whole motif with it.**

    shelve an indigo eggcup called Pip
    paint Pip with 6 cream spirals
    tap Pip; rub indigo

- Right: six spirals whose cracks can be seen, as they can with `rub crimson`. NOTES.md's rule 8 says
  that every dyed crack shows, in any colorway.
- Seen, with `--tile`: the third and fourth spirals are gone, cracks and glaze alike, leaving flat
  indigo with dark dashes that stop at nothing. Of the other four, only a thin cream line is left.
  Each of the seeds 1 to 5 loses at least one spiral.
- The same happens with `rub crimson` and `--colorway crimson=indigo`, so a colorway can wipe out a
  motif that the design shows boldly. It also happens on a cup with `4 cream spirals, size 37` or
  `12 cream spots, size 4`.
- README.md allows either shade within four pixels of an edge, but here one of them can't be seen.
  Any cure changes some cloths' bytes, which rules 11 and 13 forbid.

**2. With Hebrew or Arabic names, the selvage can put each disaster on the wrong mug.**

    shelve a cup called שרה
    shelve a cup called דוד
    mishap fright { tap it }
    muffle all
    tap שרה
    fright at דוד

- Right, with the names in Latin letters: `[1] Somebody tapped Sara. [2] David was in for “fright”.`
  That's what happened, and rule 5 says that the selvage reports it in order.
- Seen in Chromium, from left to right: `[1] Somebody tapped David [2] .Sara was in for “fright”.`
  The two names have changed places. ليلى and عمر do the same. The text in the file is in the right
  order, so it has to be looked at in a viewer.

**3. A title with hearts runs off the end of a short cloth.**

    title "❤️❤️❤️❤️❤️❤️❤️❤️ Ama and Kofi ❤️❤️❤️❤️❤️❤️❤️❤️"
    shelve Bo

- Right: the selvage wraps its words and holds them all, as it does for any other long title.
- Seen in Chromium, with `--turns 2`: the first line ends at 838 pixels on a cloth of 800, which cuts
  off most of the word REAL. With a title of 20 hearts and `--turns 1`, it ends at 590 of 400. Each
  heart is U+2764 U+FE0F.

### For the owner to decide

- **Should an outline in the clay's color show?** On an indigo cup with `3 cream spots`, `tap; rub
  indigo` gives outlines that merge with the clay, so the spots just look smaller. A test asks for
  this shade. It's the mild form of bug 1.
- **Should a second `--colorway` be refused, or added to the first?** As NOTES.md says, only the last
  counts. So `--colorway marigold=crimson --colorway crimson=marigold` prints half of the swap with
  no warning, and `--colorway bad --colorway indigo=cream` exits with 0.
- **Should a space in a colorway get a message that names it?** `--colorway marigold=crimson,
  crimson=marigold` exits with 2, but says only "too many arguments for SCRIPT".
- **Should a decimal comma be refused?** `paint Otto with indigo spots, size 12,5` paints five spots
  of size 12, with no warning.
