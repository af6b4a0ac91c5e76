# Reviews

The five bugs below have since been fixed. The owner has settled every question but the one about a
space in a colorway, and README.md gives the answers.

## 2027-01-07, after colorways

**Tried.** 6,000 random scripts with settings at their edges, as cloths, tiles and bolts. Each made
good XML, and in a random colorway drew just what the script with changed color words does. Wrong
options, scripts that are empty, cut short or doubled, language words in titles and comments, and
names in other alphabets. Saving through links, over the script, to a full disk and from four runs at
once. 100,000 steps and one more, 90,000 traps, 90,000 nested blocks, and one mug with the heaviest
coats. In Chromium: seams, selvages, narrow motifs and the far end of 1,000 turns.

### Bugs, worst first

**1. Dye of the clay's color can vanish, and take a whole motif with it.**

    shelve an indigo eggcup called Pip
    paint Pip with 6 cream spirals
    tap Pip; rub indigo

- Right: six spirals whose cracks can be seen, as they can with `rub crimson`. NOTES.md's rule 8 says
  that every dyed crack shows, in any colorway.
- Seen, with `--tile`: the third and fourth spirals are gone, cracks and glaze alike, leaving flat
  indigo with dark dashes that stop at nothing. Of the other four, only a thin cream line is left.
  Each of the seeds 1 to 5 loses at least one spiral.
- The same happens with `rub crimson` and `--colorway crimson=indigo`, so a colorway can wipe out a
  motif that the design shows boldly. It also happens on a cup with `4 cream spirals, size 37` or
  `12 cream spots, size 4`.
- README.md allows either shade within four pixels of an edge, but here one of them can't be seen.
  Any cure changes some cloths' bytes, which rules 11 and 13 forbid.

**2. With Hebrew or Arabic names, the selvage can put each disaster on the wrong mug.**

    shelve a cup called שרה
    shelve a cup called דוד
    mishap fright { tap it }
    muffle all
    tap שרה
    fright at דוד

- Right, with the names in Latin letters: `[1] Somebody tapped Sara. [2] David was in for “fright”.`
  That's what happened, and rule 5 says that the selvage reports it in order.
- Seen in Chromium, from left to right: `[1] Somebody tapped David [2] .Sara was in for “fright”.`
  The two names have changed places. ليلى and عمر do the same. The text in the file is in the right
  order, so it has to be looked at in a viewer.

**3. A title with hearts runs off the end of a short cloth.**

    title "❤️❤️❤️❤️❤️❤️❤️❤️ Ama and Kofi ❤️❤️❤️❤️❤️❤️❤️❤️"
    shelve Bo

- Right: the selvage wraps its words and holds them all, as it does for any other long title.
- Seen in Chromium, with `--turns 2`: the first line ends at 838 pixels on a cloth of 800, which cuts
  off most of the word REAL. With a title of 20 hearts and `--turns 1`, it ends at 590 of 400. Each
  heart is U+2764 U+FE0F.

### For the owner to decide

- **Should an outline in the clay's color show?** On an indigo cup with `3 cream spots`, `tap; rub
  indigo` gives outlines that merge with the clay, so the spots just look smaller. A test asks for
  this shade. It's the mild form of bug 1.
- **Should a second `--colorway` be refused, or added to the first?** As NOTES.md says, only the last
  counts. So `--colorway marigold=crimson --colorway crimson=marigold` prints half of the swap with
  no warning, and `--colorway bad --colorway indigo=cream` exits with 0.
- **Should a space in a colorway get a message that names it?** `--colorway marigold=crimson,
  crimson=marigold` exits with 2, but says only "too many arguments for SCRIPT".
- **Should a decimal comma be refused?** `paint Otto with indigo spots, size 12,5` paints five spots
  of size 12, with no warning.

## 2027-01-07, a second look

The code hasn't changed since the review above, so its bugs stand, and these are numbered after them.

**Tried.** In Chromium, 120 random mugs with coats painted between mishaps. Each one's tile matched
its plain cloth and a rolled band, slid, mirrored or upturned, but for a stray pixel or two in three
mugs. Away from edges, each sampled crack had the right shade for the color drawn beneath it. Also
cloths at other zooms, the selvage's fit at ten girths, bolts of 11 m, each mishap's mark, crowded and
covered motifs, and bold cracks that end on fine ones. Titles with markup, joiners or the wrong
quotes, odd numbers and the largest seed. Pipes, closed streams, odd file names, and a cloth fed back
as a script. Seven taps on a tankard with 50 heavy coats took under 4 s, and the debug and release
builds give the same bytes for each showpiece.

### Bugs, worst first

**4. A cloth made with no options can show pale hairlines between its bands.**

    shelve a cream cup called Pip
    paint Pip with 4 indigo spots, size 150
    tap Pip; rub crimson

- Right: unbroken indigo, since the glaze covers the whole cup. README.md says that a browser is kept
  from drawing a hairline where two bands meet, and rule 9 says that tiles make just the cloth's
  pattern, with no hairline.
- Seen, opening the SVG in Chromium at 125% or 150% (`--force-device-scale-factor=1.25`): a pale line
  runs along the cloth at some of the joins. There's none at 100%. It also shows in an `<img>` that
  scales the cloth, with other mugs whose glaze reaches the rim and the foot.
- Adding `roll Pip`, which should print the same cloth, gets rid of the lines.
- Any cure changes the plain cloth's bytes, which rules 11 and 13 forbid.

**5. A title without quotes can lose its first words, with no warning.**

    title The Sneeze
    shelve Bo

- Right: the potter's "I need one title, in quotes", as for `title Market Day`, or else the whole
  title.
- Seen: it exits with 0, and the selvage reads `SNEEZE · GUARANTEED REAL ACCIDENTS`. `title A Cold
  Spoon` gives the title `Spoon`. So does a tile, where no selvage shows the loss.

### For the owner to decide

- **Should an outline have gaps?** README.md says that every mishap cracks thick glaze round its
  edge. But with `shelve Otto; paint Otto with 6 crimson spots; tap Otto; rub indigo`, two of the
  twelve scallops have no outline. With 12 spots, over half have none, and the edge looks dashed. The
  seed decides which. Thick glaze also gets no outline where it ends at a thin motif painted on it.
- **Should the story say "all round" of a rub that named one mug?** `shelve Otto; tap Otto; rub indigo
  into Otto; shelve Pip; tap Pip` says "In went indigo, all round". That was so at the time, but the
  story doesn't tell of shelving, and Pip's band has no indigo.
- **Should curly quotes count as quotes?** `title “Market Day”` is told that it needs quotes, with no
  word on which kind. `title “Tea”` prints its quotes, and `title “No#5”` prints just `“No`.
