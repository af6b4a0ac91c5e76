# Cloth from Cracking Mugs

This is a language for drawing patterned cloth, in which every line is a crack in cooling glaze. You
write a short script that shelves some hot mugs, paints them, arranges accidents to crack them and
rubs dye into the cracks. The command `mugcloth` then rolls each mug along a length of cloth, and
saves the picture as SVG. The same script and seed always give the same cloth.

Start with [a first script](#a-first-script). After [the language](#the-language) come
[the repeat](#the-repeat), [real sizes](#for-the-printer), [other colors](#colorways),
[finer points](#finer-points) and [the limits](#limits). The last section says
[what's proved, and what's only tested](#whats-proved-and-whats-only-tested).

## A first script

Run every command on this page from the project's top folder. First build the program, which takes
about a minute:

    stet release -o out/mugcloth

This script is in showpieces/first-crack.mugs:

    title "First Crack"

    shelve a marigold tankard called Otto
    shelve an indigo cup called Pip

    paint Otto with a thick crimson spiral, size 90
    paint Pip with 2 thick cream fans, size 70

    open the window            # Otto cracks, and his ping startles Pip
    rub indigo into Otto
    rub crimson into Pip
    drop a cold spoon in Otto  # new cracks stop at the old ones
    rub marigold               # and only they take this dye

Make its cloth, and then open out/first-crack.svg in a browser:

    out/mugcloth showpieces/first-crack.mugs -o out/first-crack.svg

Each mug prints one *band*, which runs along the cloth from left to right. The mug rolls round
several times on the way, and each time is a *turn*. One turn meets the next at the *seam*, where
the pattern joins without a break. The plain strips along the top and the bottom are the *selvages*.
They carry the title, and the *story* of what went wrong. There are five more scripts in
showpieces/.

If a script has a mistake, the potter explains it, and no cloth is made. This one misspells a name:

    printf 'shelve Otto\ntap Oto\n' > out/tea.mugs
    out/mugcloth out/tea.mugs

She answers:

    out/tea.mugs:2:5: The potter rubs her eyes.
        tap Oto
            ^
    "I've looked everywhere for 'Oto'. Did you mean 'Otto'?"

## Running the command

    out/mugcloth showpieces/one-sneeze.mugs --seed 5 --turns 6 > out/sneeze.svg

| Option | What it does |
|-|-|
| `-o FILE` or `--out FILE` | Saves the cloth in that file. Without it, the SVG goes to standard output. |
| `--seed N` | Overrides the script's seed. The seed decides where the cracks fall, so try a few. |
| `--turns N` | Sets the cloth's length, from 1 to 1,000 turns. It's 4 if you leave it out. |

A script that's named `-` is read from standard input. The command exits with 1 for a faulty script,
2 for a wrong option or an unreadable file, and 3 if the cloth couldn't be written. A closed pipe
ends it quietly, with 141.

## The language

A sentence ends at a line break or a `;`, and `#` starts a comment. After the verb, words can come
in any order and any case, except that a new name comes last. Commas and these words are only there
to read well: *a an and at by called cold dye glaze hot in into of on the times with*. A comma
only separates words, so `size 12,5` is size 12 and five copies.

The colors are `indigo`, `marigold`, `crimson` and `cream`. The shelf starts at the window. When a
mug cracks, it makes a *ping*, which can startle the next mug along into cracking too.

| Sentence | What it does |
|-|-|
| `title "Market Day"`, `seed 7` | Name the cloth, and choose its luck. A title has to be in straight double quotes, and may hold curly ones. The seed is 1 if it's left out. |
| `shelve a crimson tankard called Otto` | Puts a hot `eggcup`, `cup`, `mug` or `tankard` at the far end of the shelf. A taller one prints a wider band. Plain `shelve Otto` is a cream mug. |
| `paint Otto with 3 thick marigold spots` | Paints 1 to 50 `spots`, `fans`, `spirals`, `leaves` or `waves` evenly round the mug. That's one *coat*, and it goes over any earlier one. Glaze is `thick` and `clear` unless you say `thin` or a color, which prints as a flat patch. |
| `open the window` | A draft blows long streaks through thin glaze. Its ping can reach four more mugs. |
| `drop a cold spoon in Otto` | Cracks a spider's web, which `up` and `turn` can aim. Its ping can reach three more. |
| `tap Otto` | Just crazes the glaze. Its ping can reach two more. |
| `sneeze at Otto` | Fires his handle down the rest of the shelf, cracking a plume on each mug. He has only one handle, so a second sneeze acts like a tap. |
| `muffle Otto` | From now on, pings don't reach him, and so don't pass him. |
| `rub indigo into Otto` | Dyes the cracks that exist so far and have no dye yet, so a crack keeps its first dye. A crack that's never dyed stays *bare*, and prints as a gray hairline. |
| `mishap fright { tap it; sneeze }` | Names a mishap. Later, `fright at Otto` makes it happen to him. |
| `repeat 3 times { tap Otto }` | Does it again. |
| `when Otto cracks { sneeze }` | Sets a trap, which springs once, the next time that he cracks. |
| `roll Otto, turn 50, mirrored` | Adds a band of him to [the repeat](#the-repeat). |

A coat also takes these settings, as in `paint Otto with fans, size 40, up 25, turn 50, tilt 180`:

| Setting | Range | Default | Meaning |
|-|-|-|-|
| `size` | 1 to 200 | 80 | Its height, as a percentage of the mug's |
| `up` | 0 to 100 | 50 | Where its center is, from the foot to the rim |
| `turn` | 0 to 100 | 0 | How far it's moved round toward the next copy, so 50 is halfway |
| `tilt` | 0 to 360 | 0 | Degrees clockwise. Waves can't tilt |

**Which mugs.** Name one or several, or say `all` or `it`. Inside `mishap` or `when`, `it` is the
mug that it's happening to, and elsewhere it's the one that was shelved last. If you name none,
`rub` dyes them all, and a mishap happens to `it` inside those blocks and to the first mug
elsewhere.

**How glaze cracks.** A draft, a spoon, a tap and a sneeze are all *mishaps*. Each cracks thick
glaze in bold lines, along the brush strokes and round its edge, and leaves fine lines in thin
glaze. The cracks round a coat's edge are its *outline*, which may have gaps. A mishap also cools
the mug, so each generation of cracks is finer and closer than the last. A mug is cold after four
drafts or seven taps, and then nothing cracks it.

A spoon or a handle leaves its best mark on a mug that hasn't cracked yet, and may leave no web or
plume where there's no room between the cracks or the glaze's edges. No crack crosses another, but
two that stop on opposite sides of an older one may look like a crossing.

## The repeat

The cloth prints one set of bands over and over, from top to bottom, and that set is the *repeat*.
If no `roll` happens, it's the whole shelf, just as with `roll all` at the end. Otherwise it has one
band for each mug that's rolled, in order. This script makes a half drop, in which every other row
is slid along by half a turn. Here those rows are mirrored too:

    cat > out/half-drop.mugs <<'END'
    shelve a marigold mug called Ama
    paint Ama with a crimson fan, tilt 20
    tap Ama; rub indigo
    roll Ama
    roll Ama, turn 50, mirrored
    END
    out/mugcloth out/half-drop.mugs -o out/half-drop.svg

`mirrored` swaps a band's left and right, and `upturned` swaps its rim and foot. `turn`, from 0 to
100, then slides it right by that many hundredths of a whole turn.

A `roll` has to name its mugs, and may be inside any braces. A band shows the finished mug, even
with cracks, coats and dye from after its `roll`. A mug that's never rolled isn't printed, but still
takes part in the accidents and the story. Rolls aren't in the story. showpieces/fan-dance.mugs
makes a whole cloth from one fan and one border.

## For the printer

A printer may want one tile to repeat, or a bolt of cloth at its real size. These make one of each:

    out/mugcloth showpieces/fan-dance.mugs --tile --girth 320 -o out/tile.svg
    out/mugcloth showpieces/fan-dance.mugs --girth 320 --width 1160 --turns 3 -o out/bolt.svg

| Option | What it does |
|-|-|
| `--tile` | Gives the repeat just once, one turn long, with no selvage. The seed and the story are in the SVG's description. |
| `--girth MM` | One turn's real length, from 50 to 2,000. The SVG's size is then in millimeters, and everything scales, selvage included. Without it, a turn is 400 pixels. |
| `--width MM` | The pattern's width between the selvages, from 100 to 3,000. The lower selvage cuts it off, even in mid-band. Without it, whole repeats are printed until the pattern is at least two turns wide. |
| `--measure` | Prints the repeat's bands and exact size in place of the SVG. `--tile`, `--turns` and `--width` make no difference to it. |

This measures the half drop that you saved above:

    out/mugcloth out/half-drop.mugs --measure --girth 320

It prints:

    Ama 208 mm
    Ama 208 mm, turn 50, mirrored
    Repeat: 320 x 416 mm

`--width` needs `--girth`. `--tile` can't go with `--turns` or `--width`, and `--measure` can't go
with `--out`.

A drawing program may show that a band's opacity is 99.9%. That changes no color, and keeps a
browser from drawing a hairline where two bands meet.

## Colorways

`--colorway` prints the same cloth in other colors. This puts Fan Dance on a crimson ground:

    out/mugcloth showpieces/fan-dance.mugs --colorway marigold=crimson,crimson=marigold > out/red.svg

It takes one or more pairs, with commas between them and no spaces. `marigold=crimson` prints what
the script calls marigold as crimson. Each side is `indigo`, `marigold`, `crimson` or `cream`, in
any case. The pairs apply all at once, so those two make a swap, and a color that's on no pair's
left prints as itself.

- Clay, glaze and dye all follow the colorway. A mug that's `clear`, or has no color, counts as
  cream. Clear glaze stays clear, and a crack with no dye stays gray.
- Two colors may print alike. A crack that then lies on its own color takes
  [a deep shade](#finer-points), so with just `marigold=crimson`, crimson cracks still show on a
  marigold mug.
- The selvages keep their own colors, and the story keeps the script's words.
- It goes with every other option, and makes no difference to what `--measure` prints.
- If it's given more than once, only the last `--colorway` counts.

An empty or incomplete pair, any other color word (`clear` too) and one color on the left of two
pairs are wrong options, even with `--measure`. So is a space after a comma. Unless the pairs are
in quotes, the shell splits them there, and the message is "too many arguments for SCRIPT".

## Finer points

**Dye on its own color.** An indigo crack on an indigo mug would vanish, so each dye also has a
darker shade, called its *deep* shade. A crack prints in that for either of two reasons:
- It lies on clay or glaze of its own color. What counts is the color beneath it on the finished
  cloth, even from a coat that was painted after the rub.
- It runs along the edge of some glaze, and touches its own color on either side. So on an indigo
  mug, the indigo outline of a cream spot is deep.

Within four pixels of a glaze's edge, any other crack may have either shade. An outline keeps to one
shade as far as it can, so it may hold its shade a pixel or so further from the edge than that.
Colored glaze also spreads a little as it prints, and can fill a very narrow notch in a shape, or
the space between two shapes. An outline keeps its shade there too, though no edge can be seen.

**The selvages.** The title and the story wrap to the cloth's length. An emoji takes the room of two
letters, however many code points it has, and no line breaks inside one. The fit depends on the
viewer's fonts. The story runs from left to right, and each name reads in its own direction. "All
round" in the story means the mugs shelved so far.

## Limits

The potter refuses a script that passes one of these, as she does any faulty script.

| At most | The line that she points at |
|-|-|
| 100 mugs | The `shelve` that's one too many |
| 40 characters in the name of a mug or a mishap | Where it's given that name |
| 50 coats on one mug | The `paint` that would add another |
| 200 bands in the repeat | The `roll` that would add another |
| 100,000 steps | The sentence outside all braces that was under way. A sprung trap belongs to the sentence that sprang it. |

A step is one sentence happening to one mug: `paint`, `rub`, `muffle`, `when`, `roll` or a mishap,
named or not. Each round of a `repeat` is a step too, and `repeat 0` is one step. Sentences inside
braces count each time that they run. Nothing else counts, so pings, a handle's later hits and
blocks that never run are free.

Faults that she finds by reading, which include the first two limits, come before the last three. Of
those three she reports whichever is passed first, and steps on a tie.

**How large they get.** Nothing else limits a script or a cloth.
- A script can be any size, and is read whole before any step is counted. That takes up to about 130
  times its size in memory, so one of 20 MB can need 2.5 GB before the potter speaks.
- A showpiece makes less than 1 MB of SVG. But 100 tankards, each with 50 coats of 50 colored fans,
  make about 1.3 GB at 1,000 turns, or 1.1 GB as a tile, and need about 2.6 GB of memory. Tapping
  each of them once takes about a minute, even for `--measure`. Rolling a mug again adds almost
  nothing.
- At a girth of 2,000, a cloth can be 2 km long, and a repeat 400 m wide.

## What's proved, and what's only tested

The compiler has shown that a *proved* rule holds for every input, whenever the program doesn't
crash. A rule that's *only tested* has been tried on examples, many of them random. These commands
check both kinds:

    stet prove --thorough
    stet test --thorough --scripts

The tests in src/ are beside the code that they check, and those in src/command/ run the whole
command. The scripts in test/ run the built program, and most read its SVG as a viewer would.

The proofs are about parts of the program, and these three gaps apply to several of the rules below:
- It's only tested that each sentence does the right thing to the right mugs, with the right
  settings. So a proof about a rub holds once that rub's color and mugs are known.
- It's only tested that the mugs, the layout and the story reach the SVG. Most tests read its text,
  and the few that see it as a viewer draws it use Chromium alone.
- It's only tested that the limits have the figures on this page, such as 200 bands. The proofs use
  whatever figures the program has.

**A crack stops at an older one.** A mug holds its cracks as short straight pieces. The proofs are
about their center lines, so the round end of a bold crack may show a little past a fine one.
It's proved that:
- No piece crosses or touches an older one, except at the point where it starts, even across the
  seam.
- A crack is one unbroken line from its start, wherever the seam falls, and it goes no further once
  an older one has blocked it. One that grows both ways never starts on an older one.

It's only tested that a mishap cracks a hot mug at all, which routes the cracks take, and that a
blocked crack ends right beside the older one.

**Dye colors the cracks so far.** It's proved that:
- A rub gives its color to every bare crack on the mugs that it's for, and changes no other. A
  mishap leaves its new cracks bare. No sentence moves a crack, loses one or recolors one.
- When a mug's cracks are sorted by dye for drawing, none is lost, doubled or given another dye.

It's only tested that cracks are drawn on top of the glaze.

**Dye shows on its own color.** The program first looks at the colors beneath and beside each piece
of a crack, and then chooses the shades. If it has seen those colors rightly, it's proved that:
- Away from a glaze's edge, a piece is deep if it's on its own color, and otherwise isn't.
- Even beside an edge, a piece is deep if it lies wholly on its own color.
- If a crack or an outline touches its own color while it runs along an edge, it's deep wherever it
  runs along one. If it never leaves the edge, that's all of it.

Finding the colors and the edges is only tested, and so is sorting the pieces into cracks and
outlines. If a crack does leave an edge, it's only tested which parts count as running along it.
It's also only tested that an outline keeps to one shade, and that each deep shade can be seen on
all four colors, with a contrast ratio of at least 1.3.

**Patterns join.** It's only tested that every turn has the same glaze and cracks, that glaze meets
itself round the mug, and that a bare crack is no darker on the seam. One part is proved. A coat or
a crack can hang over the seam into the next turn, and once it's known how far, it's printed for
every turn from which it could show on the cloth.

**The repeat and its size.** It's proved that:
- Rolling a mug adds its band below the others, takes one step, changes no mug and adds nothing to
  the story. It's refused just when there are 200 bands or 100,000 steps already.
- However a band is mirrored and slid, its seam is at the same place in each turn. It still reaches
  both ends of the cloth, provided that it was drawn one turn longer than the cloth before it was
  slid.
- The bands are laid out in order, over and over, with no gap or overlap. They fill just the
  pattern's width, and only its edge cuts one short.
- That width is one repeat for a tile, is within a quarter of a millimeter of a `--width`, and
  otherwise is the fewest whole repeats that make two turns. Sizes in millimeters aren't rounded.

It's only tested that the repeat is the rolled bands, or else just what `roll all` gives, that a
band is drawn with that extra turn, and that it doesn't spill onto another or a selvage. `upturned`
and what `--measure` prints are only tested too. Hairlines between tiles and between bands are
looked for in Chromium alone.

**A colorway changes only colors.** It's proved that:
- Once its pairs have been read, a colorway is refused just when a color is on the left of two. Each
  pair's left color prints as its right, and any other as itself.
- Putting a finished mug in a colorway moves, adds and loses no crack or coat. Its clay, glaze and
  dye follow the colorway, clear glaze stays clear, and a bare crack stays bare.

It's only tested that the option's text is read rightly, that every mug is put in the colorway, that
shades go by the printed colors, and that the bands, the selvages, the story and `--measure` are
unchanged.

**The same script gives the same cloth.** The compiler checks that turning a script into SVG uses no
clock, file or outside chance, so the script, the seed and the options are all that decide the
cloth. A test holds each showpiece to the same bytes.

**Pings, handles, traps and the story.** A mishap at one mug, with the pings or the flying handle
that follow it, is a *chain*. It's proved that:
- A chain runs away from the window, and counts a mug as cracked just if it gained a crack.
  Every mug in it loses heat, or had none and is reported as too cold.
- A sneeze at a mug that still has its handle reaches the end of the shelf.
- A ping only goes from a mug that cracked to one that isn't muffled. The mug that a mishap happens
  to always pings such a neighbor if it cracks, unless its handle flew.
- A mishap springs the traps of just the mugs that gained a crack, and the others go on waiting.
  Each sprung trap is put in line to happen to its mug.
- Each chain is added to the story as it happened, after the earlier events.

It's only tested that `muffle` muffles a mug for good, that `when` sets a trap, and how far a ping
carries. The same goes for whether the sentences in braces do run and in what order, and whether
rubs and named mishaps are in the story. The story's words, their order in a viewer, and the fit of
a long story or title on the selvage are only tested too.

**Faulty scripts.** It's proved that:
- Reading a script never crashes, whatever its bytes, and nor does the potter's explanation, short
  of running out of memory.
- A script that's refused goes to the potter, the command exits with 1, and nothing is saved.
- A name that's accepted has at most 40 characters.
- A step is refused just when 100,000 have been counted. No sentence adds more to the work that's
  waiting, in traps and braces, than it takes in steps.

The rest is only tested:
- Tests check which scripts are refused, what the potter says and on which line. That includes a
  title's quotes, the limits on mugs and coats, what counts as a step, and that a runaway script is
  stopped promptly.
- They check that a script that's been read can be performed and drawn without a crash. Arithmetic,
  indexes and coordinates that aren't proved safe are checked as the program runs.
- They check that what's saved is the cloth, that a failed save leaves the old one alone, and that
  `--out` never overwrites the script.
