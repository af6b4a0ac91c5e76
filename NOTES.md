# Notes

## Open questions
- Does a second dye recolor a crack? The spec doesn't say. Here a crack keeps the first dye that
  reaches it, since otherwise the last rub would wipe out all the others.
- May glaze have a color of its own? Here it may, as a flat patch with no outline, so every *line*
  on the cloth is still a crack. Glaze is clear unless the script names a color.

## Rules that must always hold
1. A crack stops when it meets an older one. It never crosses it, even at the back of the mug.
2. Dye colors only the cracks that exist so far, and never changes a crack that's already dyed.
3. The pattern joins perfectly where it wraps round a mug.
4. The same script and seed give the same cloth, byte for byte.
5. The selvage reports every disaster, in the order that it happened.
6. A faulty script gets an explanation from the potter, with its line. It never crashes the
   command, and never spoils a cloth that was saved earlier.

## Other rules
- A mug or a mishap has to be named above any line that uses it, so no mishap can cause itself.
- A name is one word that starts with a letter, and can't be a word of the language.
- `title`, `seed`, `shelve` and `mishap` can't be inside braces, and the first two can come only once.
- The whole script is checked before anything happens, and the potter reports just the first fault.
- A ping only travels away from the window, and only from a mug that did crack.
- A handle flies past muffled and cold mugs, and outruns the pings, so they startle nobody.
- A sentence that names several mugs happens to each in turn. The traps that it sprang then go off,
  in the order that their mugs cracked, before the next sentence.
- A short shelf is printed again, below itself, until the pattern is at least 800 pixels wide.
- The selvage counts an event that happens several times running, and grows to hold all the rest.
- Nothing limits `repeat`, so a count in the billions runs for as long as it takes, and one whose
  events differ can fill memory with its story.
- `--out` can't name the script itself, even one that's redirected to standard input.
