# Notes

## Open questions
- Does a second dye recolor a crack? The spec doesn't say. Here a crack keeps the first dye that
  reaches it, since otherwise the last rub would wipe out all the others.
- May glaze have a color of its own? Here it may, as a flat patch with no outline, so every *line*
  on the cloth is still a crack. Glaze is clear unless the script names a color.
- May two cracks look like a crossing? Each stops at an older one, but two that follow the same edge
  or brush stroke can stop on opposite sides of it, and look like one line passing under. To see it,
  open the window, rub, paint a spot, tap and rub. A bold crack's round end can also show up to
  3 pixels past a fine one. Keeping such ends apart would change the cloth of existing scripts.
- Must a spoon always leave a web, and a handle a plume? Here a ray with no room is left out, and
  the glaze's edges crack first. So a spoon in the middle of an eggcup's spiral often leaves no
  rays. The blow could go first, but it would then break up the motifs' outlines.
- Should a dye show on clay or glaze of its own color? Here it doesn't, so a later crack can seem to
  stop at nothing. It could be printed a shade darker.
- Should the potter refuse a script that asks too much? Nothing limits `repeat` or nested mishaps.
  A million rounds of two events take 620 MB, so far more can fill memory, with no word from her.
  Time grows with the square of a mug's coats (12 s for 2,000), and of the length of a misspelled
  name (3 s for 20,000 letters).

## Rules that must always hold
1. A crack stops when it meets an older one. It never crosses it, even at the back of the mug.
2. Dye colors only the cracks that exist so far, and never changes a crack that's already dyed.
3. The pattern joins perfectly where it wraps round a mug.
4. The same script and seed give the same cloth, byte for byte.
5. The selvage reports every disaster, in the order that it happened.
6. A faulty script gets an explanation from the potter, with its line. It never crashes the
   command, and never spoils a cloth that was saved earlier.

## Other rules
- A mug or a mishap has to be named above any line that uses it, so no mishap can cause itself.
- A name is one word that starts with a letter, and can't be a word of the language.
- `title`, `seed`, `shelve` and `mishap` can't be inside braces, and the first two can come only once.
- The whole script is checked before anything happens, and the potter reports just the first fault.
  Text that she can't read at all, such as an unclosed quotation, comes before any other fault.
- A line ends at LF, CR LF, CR, U+0085, U+2028 or U+2029.
- A `clear` mug prints as bare cotton, which is cream.
- A ping only travels away from the window, and only from a mug that did crack.
- A handle cracks muffled mugs too, and flies past cold ones. It outruns the pings, so they startle
  nobody.
- Copies of a motif merge where they overlap, and so does one that meets itself round the mug.
- A sentence that names several mugs happens to each in turn. The traps that it sprang then go off,
  in the order that their mugs cracked, before the next sentence.
- A short shelf is printed again, below itself, until the pattern is at least 800 pixels wide.
- The selvage counts an event that happens several times running, and grows to hold all the rest.
- `--out` can't name the script itself, even one that's redirected to standard input.
