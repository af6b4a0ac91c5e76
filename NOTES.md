# Notes

## Open questions
None.

## Rules that must always hold
1. A crack stops when it meets an older one. It never crosses it, even at the back of the mug.
2. Dye colors only the cracks that exist so far, and never changes a crack that's already dyed.
3. The pattern joins perfectly where it wraps round a mug.
4. The same script and seed give the same cloth, byte for byte.
5. The selvage, or a tile's description, reports every disaster, in the order that it happened.
   As a viewer draws it, the story runs from left to right and names the right mug, in any alphabet.
6. A faulty script, or one that passes a limit, gets an explanation from the potter, with its line.
   It exits with 1 and saves nothing, so it never spoils a cloth that was saved earlier.
7. The limits change no crack and no story of a script that's within them.
8. Every dyed crack shows against whatever it lies on or runs along, in any colorway, and looks the
   same on every turn, even across the seam.
9. Tiles laid side by side and one below another make just the cloth's pattern, with no gap or
   hairline, however the bands are rolled. Nor is there one between the bands of any cloth.
10. Every band of a mug has that mug's very cracks, glaze and shades, and none spills onto another
    band or a selvage.
11. A colorway changes only colors. Every crack, coat and band is just where it was, and the story
    and the selvages are the same.
12. A cloth with no rolled band prints just as it does with `roll all` at its end.

## Other rules
- A mug or a mishap has to be named above any line that uses it, so no mishap can cause itself.
- A name is one word that starts with a letter, and can't be a word of the language.
- `title`, `seed`, `shelve` and `mishap` can't be inside braces, and the first two can come only once.
- Filler words may come before a title's quotes, and aren't part of it, so `title The "Sneeze"` is
  just Sneeze.
- A name's characters are Unicode code points, as it's written, so a separate accent counts as one.
- A mug that's named twice in a sentence takes two steps. A named mishap's step for each mug, and a
  repeat's for each round, is counted as that begins.
- The whole script is read before anything happens, and the potter reports just the first fault.
  Text that she can't read at all, such as an unclosed quotation, comes before any other fault.
- In the story, a name reads in the direction of its first letter. One with any right-to-left
  letter is put between Unicode's invisible isolate marks, in a tile's description too.
- A line ends at LF, CR LF, CR, U+0085, U+2028 or U+2029.
- A `clear` mug is bare cotton, which is cream.
- A crack follows a glaze's edge where it keeps to it for ten pixels or more, or throughout if it
  never gets clear of it. One that only crosses an edge changes shade there.
- The outlines that one blow cracks round one coat count as one. If any of them touches its own
  color, they're all deep wherever they run along it. If none does, they stay plain.
- A crack's shade goes by its own mug alone, and not by the band or selvage that's next to it.
- A crack's own color is the one that it prints in. So where a colorway prints its dye and its ground
  alike, it takes the deep shade, though the script gave them different colors.
- A ping only travels away from the window, and only from a mug that did crack.
- A handle cracks muffled mugs too, and flies past cold ones. It outruns the pings, so they startle
  nobody.
- Copies of a motif merge where they overlap, and so does one that meets itself round the mug.
- A sentence that names several mugs happens to each in turn. The traps that it sprang then go off,
  in the order that their mugs cracked, before the next sentence.
- A mug that's named twice in a `roll` gets two bands.
- Without `--width`, a short repeat is printed again, below itself, until the pattern is at least two
  turns wide, which is 800 pixels.
- With `--width`, the pattern's width is rounded to the nearest 4,000th of a turn.
- `--measure` performs the whole script, so it refuses the same scripts, and the seed can decide
  which traps roll a band. Options that are wrong together are wrong with it too.
- A tile stretches to fill the box that it's shown in, so rounding to whole pixels leaves no gap.
- The selvage counts an event that happens several times running, and grows to hold all the rest.
- An emoji is whatever Unicode lists as one, even a bare ❤. But digits, `#`, `*`, ©, ®, ‼, ⁉ and ™
  are letters, unless U+FE0F or a keycap follows.
- `--out` can't name the script itself, even one that's redirected to standard input.
