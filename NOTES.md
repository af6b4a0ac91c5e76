# Notes

## Open questions
None.

## Rules that must always hold
1. A crack stops when it meets an older one. It never crosses it, even at the back of the mug.
2. Dye colors only the cracks that exist so far, and never changes a crack that's already dyed.
3. The pattern joins perfectly where it wraps round a mug, so a crack looks the same on every turn,
   even across the seam.
4. The same script and seed give the same cloth, byte for byte.
5. The selvage, or a tile's description, reports every disaster, in the order that it happened.
   As a viewer draws it, the story runs from left to right and names the right mug, in any alphabet.
6. A faulty script, or one that passes a limit, gets an explanation from the potter, with its line.
   It exits with 1 and saves nothing, so it never spoils a cloth that was saved earlier.
7. Every dyed crack shows against whatever it lies on or runs along, in any colorway.
8. Every band of a mug has that mug's very cracks, glaze and shades, and none spills onto another
   band or a selvage. A cloth with no rolled band prints just as it does with `roll all` at its end.
9. Tiles laid side by side and one below another make just the cloth's pattern, however the bands
   are rolled. There's no gap or hairline between tiles, or between the bands of any cloth.
10. A colorway changes only colors. Every crack, coat and band is just where it was, and the story
    and the selvages are the same.

## Other rules

### Reading a script
- The whole script is read before anything happens, and the potter reports just the first fault.
  Text that she can't read at all, such as an unclosed quotation, comes before any other fault.
- A line ends at LF, CR LF, CR, U+0085, U+2028 or U+2029.
- A name is one word that starts with a letter, and can't be a word of the language. Its characters
  are Unicode code points, as it's written, so a separate accent counts as one.
- A mug or a mishap has to be named above any line that uses it, so no mishap can cause itself.
- `title`, `seed`, `shelve` and `mishap` can't be inside braces, and the first two can come only once.
- Filler words may come before a title's quotes, and aren't part of it, so `title The "Sneeze"` is
  just Sneeze.

### Performing it
- A sentence that names several mugs happens to each in turn, so a mug that's named twice takes two
  steps, and in a `roll` gets two bands. The traps that the sentence sprang then go off, in the order
  that their mugs cracked, before the next sentence.
- A named mishap's step for each mug, and a repeat's for each round, is counted as that begins.
- A ping only travels away from the window, and only from a mug that did crack.
- A handle cracks muffled mugs too, and flies past cold ones. It outruns the pings, so they startle
  nobody.

### Printing the cloth
- Copies of a motif merge where they overlap, and so does one that meets itself round the mug.
- A crack's shade goes by its own mug alone, and not by the band or selvage that's next to it. It
  follows a glaze's edge where it keeps to it for ten pixels or more, or throughout if it never gets
  clear of it, and one that only crosses an edge changes shade there. The cracks that one blow makes
  round one coat count as one outline. If any of them touches its own color, they're all deep
  wherever they run along it, and if none does, they stay plain.
- The selvage counts an event that happens several times running, and grows to hold all the rest.
- A name's direction is that of its first letter. In the story, a name with any right-to-left letter
  is put between Unicode's invisible isolate marks, in a tile's description too.
- An emoji is whatever Unicode lists as one, even a bare ❤. But digits, `#`, `*`, ©, ®, ‼, ⁉ and ™
  are letters, unless U+FE0F or a keycap follows.

### Options
- With `--width`, the pattern's width is rounded to the nearest 4,000th of a turn.
- A tile stretches to fill the box that it's shown in, so rounding to whole pixels leaves no gap.
- `--measure` performs the whole script, so it refuses the same scripts, and the seed can decide
  which traps roll a band. Options that are wrong together are wrong with it too.
- `--out` can't name the script itself, even one that's redirected to standard input.
