# Cloth from Cracking Mugs

A drawing language in which every line is a crack in cooling glaze. A script shelves hot mugs,
paints them and arranges some accidents. `mugcloth` then rolls each mug along a length of cloth, and
writes that as SVG, with the chain of disasters on the selvage.

    stet release -o out/mugcloth
    out/mugcloth showpieces/market-day.mugs -o out/market-day.svg
    out/mugcloth showpieces/one-sneeze.mugs --seed 5 --turns 6 > out/sneeze.svg

Open the SVG in a browser. `--seed` overrides the script's seed, `--turns` sets how many times each
mug rolls (1 to 1,000, and 4 if it's left out), and a script named `-` is read from standard input.
It exits with 1 for a faulty script, 2 for a wrong option or an unreadable file, and 3 if the cloth
couldn't be written. A closed pipe ends it quietly, with 141. For a tile or a real size, see
[For the printer](#for-the-printer), and for other colors, [Colorways](#colorways).

## A first script

    title "First Crack"

    shelve a marigold tankard called Otto
    shelve an indigo cup called Pip

    paint Otto with a thick crimson spiral, size 90
    paint Pip with 2 thick cream fans, size 70

    open the window            # Otto cracks, and his ping startles Pip
    rub indigo into Otto
    rub crimson into Pip
    drop a cold spoon in Otto  # new cracks stop at the old ones
    rub marigold               # and only they take this dye

There are more in showpieces/. If you slip, the potter will tell you:

    tea.mugs:2:5: The potter rubs her eyes.
        tap Oto
            ^
    "I've looked everywhere for 'Oto'. Did you mean 'Otto'?"

## The language

A sentence ends at a line break or a `;`, and `#` starts a comment. After the verb, words can come
in any order and any case, except that a new name comes last. Commas and these words are only there
to read well: *a an and at by called cold dye glaze hot in into of on the times with*. A comma
only separates words, so `size 12,5` is size 12 and five copies.

The colors are `indigo`, `marigold`, `crimson` and `cream`.

| Sentence | What it does |
|-|-|
| `title "Market Day"`, `seed 7` | Name the cloth, and choose its luck. A title has to be in straight double quotes, and may hold curly ones. The seed is 1 if it's left out. |
| `shelve a crimson tankard called Otto` | Puts a hot `eggcup`, `cup`, `mug` or `tankard` at the far end of the shelf. A taller one prints a wider band. Plain `shelve Otto` is a cream mug. |
| `paint Otto with 3 thick marigold spots` | Paints 1 to 50 `spots`, `fans`, `spirals`, `leaves` or `waves` evenly round the mug, over any earlier coat. Glaze is `thick` and `clear` unless you say `thin` or a color, which prints as a flat patch. |
| `open the window` | A draft blows long streaks through thin glaze. Its ping can reach four more mugs. |
| `drop a cold spoon in Otto` | Cracks a spider's web, which `up` and `turn` can aim. Its ping can reach three more. |
| `tap Otto` | Just crazes the glaze. Its ping can reach two more. |
| `sneeze at Otto` | Fires his handle down the rest of the shelf, cracking a plume on each mug. He has only one handle, so a second sneeze acts like a tap. |
| `muffle Otto` | From now on, pings don't reach him, and so don't pass him. |
| `rub indigo into Otto` | Dyes the cracks that exist so far and have no dye yet, so a crack keeps its first dye. A crack that's never dyed is a gray hairline. |
| `mishap fright { tap it; sneeze }` | Names a mishap. Later, `fright at Otto` makes it happen to him. |
| `repeat 3 times { tap Otto }` | Does it again. |
| `when Otto cracks { sneeze }` | Sets a trap, which springs once, the next time that he cracks. |
| `roll Otto, turn 50, mirrored` | Adds a band of him to [the repeat](#the-repeat). |

A coat also takes these settings, as in `paint Otto with fans, size 40, up 25, turn 50, tilt 180`:

| Setting | Range | Default | Meaning |
|-|-|-|-|
| `size` | 1 to 200 | 80 | Its height, as a percentage of the mug's |
| `up` | 0 to 100 | 50 | Where its center is, from the foot to the rim |
| `turn` | 0 to 100 | 0 | How far it's moved round toward the next copy, so 50 is halfway |
| `tilt` | 0 to 360 | 0 | Degrees clockwise. Waves can't tilt |

**Which mugs.** Name one or several, or say `all` or `it`. Inside `mishap` or `when`, `it` is the mug
that it's happening to, and elsewhere it's the one that was shelved last. If you name none, `rub`
dyes them all, and a mishap happens to `it` inside those blocks and to the first mug elsewhere.

**How glaze cracks.** Every mishap cracks thick glaze round its edge and along the brush strokes, in
bold lines, and leaves fine veins in thin glaze. An outline may have gaps. A mishap also cools the
mug, so each generation of cracks is finer and closer than the last. A mug is cold after four drafts
or seven taps, and then nothing cracks it. A spoon or a handle leaves its best mark on a mug that
hasn't cracked yet, and may leave no web or plume where there's no room between the cracks or the
glaze's edges. No crack crosses another, but two that stop on opposite sides of an older one may
look like a crossing.

**Dye on its own color.** Where a dyed crack lies on clay or glaze of its own color, it prints in a
deeper shade. What counts is the color beneath it on the finished cloth, even from a coat that was
painted after the rub. A crack that follows a glaze's edge is deep too, if it touches its own color
on either side, as an outline in the clay's color does. Within four pixels of an edge, any other
crack may have either shade. An outline keeps to its shade a pixel or so further out, and through
a notch or a gap that its glaze has closed.

**The selvages.** The title and the story wrap to the cloth's length. An emoji takes the room of two
letters, however many code points it has, and no line breaks inside one. The fit depends on the
viewer's fonts. The story runs from left to right, and each name reads in its own direction. "All
round" in the story means the mugs shelved so far.

## The repeat

The cloth prints one set of bands over and over, from top to bottom. That repeat is the whole shelf,
just as with `roll all` at the end, unless a `roll` happens. Then it's one band for each mug that's
rolled, in order, so this is a half drop with every other row mirrored:

    roll Ama
    roll Ama, turn 50, mirrored

`mirrored` swaps a band's left and right, and `upturned` swaps its rim and foot. `turn`, from 0 to
100, then slides it right by that many hundredths of a whole turn.

A `roll` has to name its mugs, and may be inside any braces. A band shows the finished mug, even with
cracks, coats and dye from after its `roll`. A mug that's never rolled isn't printed, but still takes
part in the accidents and the story. Rolls aren't in the story. showpieces/fan-dance.mugs makes a
whole cloth from one fan and one border.

## For the printer

    out/mugcloth showpieces/fan-dance.mugs --tile --girth 320 -o out/tile.svg
    out/mugcloth showpieces/fan-dance.mugs --girth 320 --width 1160 --turns 3 -o out/bolt.svg

| Option | What it does |
|-|-|
| `--tile` | Gives the repeat just once, one turn long, with no selvage. The seed and the story are in the SVG's description. |
| `--girth MM` | One turn's real length, from 50 to 2,000. The SVG's size is then in millimeters, and everything scales, selvage included. Without it, a turn is 400 pixels. |
| `--width MM` | The pattern's width between the selvages, from 100 to 3,000. The lower selvage cuts it off, even in mid-band. Without it, whole repeats are printed until the pattern is at least two turns wide. |
| `--measure` | Prints the repeat's bands and exact size in place of the SVG. `--tile`, `--turns` and `--width` make no difference to it. |

With `--measure --girth 320`, the half drop above gives:

    Ama 208 mm
    Ama 208 mm, turn 50, mirrored
    Repeat: 320 x 416 mm

`--width` needs `--girth`. `--tile` can't go with `--turns` or `--width`, nor `--measure` with `--out`.

A drawing program may show that a band's opacity is 99.9%. That changes no color, and keeps a browser
from drawing a hairline where two bands meet.

## Colorways

`--colorway` prints the same cloth in other colors. This puts Fan Dance on a crimson ground:

    out/mugcloth showpieces/fan-dance.mugs --colorway marigold=crimson,crimson=marigold > out/red.svg

It takes one or more pairs, with commas between them and no spaces. `marigold=crimson` prints what
the script calls marigold as crimson. Each side is `indigo`, `marigold`, `crimson` or `cream`, in any
case. The pairs apply all at once, so those two make a swap, and a color that's on no pair's left
prints as itself.

- Clay, glaze and dye all follow the colorway. A mug that's `clear`, or has no color, counts as
  cream. Clear glaze stays clear, and a crack with no dye stays gray.
- Two colors may print alike. A crack that then lies on its own color takes the deeper shade, so with
  just `marigold=crimson`, crimson cracks still show on a marigold mug.
- The selvages keep their own colors, and the story keeps the script's words.
- It goes with every other option, and makes no difference to what `--measure` prints.
- If it's given more than once, only the last `--colorway` counts.

An empty or incomplete pair, any other color word (`clear` too) and one color on the left of two
pairs are wrong options, even with `--measure`. So is a space after a comma. Unless the pairs are
in quotes, the shell splits them there, and the message is "too many arguments for SCRIPT".

## Limits

The potter refuses a script that passes one of these, as she does any faulty script.

| At most | The line that she points at |
|-|-|
| 100 mugs | The `shelve` that's one too many |
| 40 characters in the name of a mug or a mishap | Where it's given that name |
| 50 coats on one mug | The `paint` that would add another |
| 200 bands in the repeat | The `roll` that would add another |
| 100,000 steps | The sentence outside all braces that was under way. A sprung trap belongs to the sentence that sprang it. |

A step is one sentence happening to one mug: `paint`, `rub`, `muffle`, `when`, `roll` or a mishap,
named or not. Each round of a `repeat` is a step too, and `repeat 0` is one step. Sentences inside
braces count each time that they run. Nothing else counts, so pings, a handle's later hits and blocks
that never run are free.

Faults that she finds by reading, which include the first two limits, come before the last three. Of
those three she reports whichever is passed first, and steps on a tie.

**How large they get.** Nothing else limits a script or a cloth.
- A script can be any size, and is read whole before any step is counted. That takes up to about 130
  times its size in memory, so one of 20 MB can need 2.5 GB before the potter speaks.
- A showpiece makes less than 1 MB of SVG. But 100 tankards, each with 50 coats of 50 colored fans,
  make about 1.3 GB at 1,000 turns, or 1.1 GB as a tile, and need about 2.6 GB of memory. Tapping
  each of them once takes about a minute, even for `--measure`. Rolling a mug again adds almost
  nothing.
- At a girth of 2,000, a cloth can be 2 km long, and a repeat 400 m wide.

## What's proved, and what's only tested

Several of the rules below share these gaps:
- It's only tested that each sentence does the right thing to the right mugs, with the right
  settings. So a proof about a rub holds once that rub's color and mugs are known.
- It's only tested that the mugs, the layout and the story reach the SVG. Most tests read its text,
  and the few that see it as a viewer draws it use Chromium alone.
- The limits' figures, such as 200 bands, are only tested. The proofs use whatever the program has.

**A crack stops at an older one.** A mug holds its cracks as short straight pieces. The proofs are
about their center lines, so the round end of a bold crack may show a little past a fine one. Proved:
- No piece crosses or touches an older one, except at the point where it starts, even across the
  seam.
- A crack is one unbroken line from its start, wherever the seam falls, and it goes no further once
  an older one has blocked it. One that grows both ways never starts on an older one.

Only tested: that a mishap cracks a hot mug at all, the routes that cracks take, and that a blocked
crack ends right beside the older one.

**Dye colors the cracks so far.** Proved:
- A rub gives its color to every bare crack on the mugs that it's for, and changes no other. A
  mishap leaves its new cracks bare. No sentence moves a crack, loses one or recolors one.
- When a mug's cracks are sorted by dye for drawing, none is lost, doubled or given another dye.

Only tested: that cracks are drawn on top of the glaze.

**Dye shows on its own color.** Proved, once the colors beneath and beside each piece have been found:
- Away from a glaze's edge, a piece takes the deep shade just if it's on its own color.
- Beside an edge, it's still deep if it lies wholly on its own color.
- A vein or an outline that touches its own color while it follows an edge is deep wherever it
  follows one. If it never gets clear of the edge, that's all of it.

Only tested: finding those colors and the edges, which stretches follow an edge in a crack that does
get clear, that an outline keeps to one shade, and that each deep shade has a contrast of at least
1.3 with all four colors.

**Patterns join.** This is mostly only tested: that every turn has the same glaze and cracks, that
glaze meets itself round the mug, and that a hairline is no darker on the seam. It's proved that
the turns chosen for printing a coat or a crack include every one where it could show, once it's
known how far it hangs over the seam.

**The repeat and its size.** Proved:
- Rolling a mug adds its band below the others, takes one step, changes no mug and adds nothing to
  the story. It's refused just when there are 200 bands or 100,000 steps already.
- However a band is mirrored and slid, its seam is at the same place in each turn, and it reaches
  both ends of the cloth if its mug is drawn with a turn to spare.
- The bands are laid out in order, over and over, with no gap or overlap. They fill just the
  pattern's width, and only its edge cuts one short.
- That width is one repeat for a tile, is within a quarter of a millimeter of a `--width`, and
  otherwise is the fewest whole repeats that make two turns. Sizes in millimeters aren't rounded.

Only tested: that the repeat is the rolled bands or else just what `roll all` gives, the turn to
spare, upturning, what `--measure` prints, and that no band spills onto another or a selvage.
Hairlines between tiles and between bands are looked for in Chromium alone.

**A colorway changes only colors.** Proved:
- Once its pairs have been read, a colorway is refused just when a color is on the left of two. Each
  pair's left color prints as its right, and any other as itself.
- Putting a finished mug in a colorway moves, adds and loses no crack or coat. Its clay, glaze and
  dye follow the colorway, clear glaze stays clear, and a bare crack stays bare.

Only tested: reading the option's text, that every mug is put in the colorway, that shades go by the
printed colors, and that the bands, the selvages, the story and `--measure` are unchanged.

**The same script gives the same cloth.** The compiler checks that turning a script into SVG uses no
clock, file or outside chance, so the script, the seed and the options are all that decide the
cloth. A test holds each showpiece to the same bytes.

**Pings, handles, traps and the story.** Proved:
- A chain of disasters runs away from the window, and counts a mug as cracked just if it gained a
  crack. Every mug in it loses heat, or had none and is reported as too cold.
- A sneeze at a mug that still has its handle reaches the end of the shelf.
- A ping only goes from a mug that cracked to one that isn't muffled. The mug that a mishap happens
  to always pings such a neighbor if it cracks, unless its handle flew.
- A mishap springs the traps of just the mugs that gained a crack, and the others go on waiting.
  Each sprung trap is put in line to happen to its mug.
- Each chain is added to the story as it happened, after the earlier events.

Only tested: that `muffle` muffles a mug for good and `when` sets a trap, how far a ping carries,
that blocks and sprung traps do run and in what order, and that rubs and named mishaps are in the
story. So are the story's words, their order in a viewer, and that all of a long story or title fits
on the selvage.

**Faulty scripts.** Proved:
- Reading a script never crashes, whatever its bytes, and nor does the potter's explanation, short
  of running out of memory.
- A script that's refused goes to the potter, the command exits with 1, and nothing is saved.
- A name that's accepted has at most 40 characters.
- A step is refused just when 100,000 have been counted, and each block or trap that's waiting has
  cost a step.

Only tested:
- Which scripts are refused, what the potter says and on which line. That includes a title's
  quotes, the limits on mugs and coats, what counts as a step, and that a runaway script is stopped
  promptly.
- That a script that's been read can be performed and drawn without a crash. Arithmetic, indexes and
  coordinates that aren't proved safe are checked as the program runs.
- That what's saved is the cloth, that a failed save leaves the old one alone, and that `--out`
  never overwrites the script.
