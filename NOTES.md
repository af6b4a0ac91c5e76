# Notes

## Open questions
- Does a second dye recolor a crack? The spec doesn't say. Here a crack keeps the first dye that
  reaches it, since otherwise the last rub would wipe out all the others.
- May glaze have a color of its own? Here it may, as a flat patch with no outline, so every *line*
  on the cloth is still a crack. Glaze is clear unless the script names a color.

## Rules that must always hold
1. A crack stops when it meets an older one. It never crosses it, even at the back of the mug.
2. Dye colors only the cracks that exist so far, and never changes a crack that's already dyed.
3. The pattern joins perfectly where it wraps round a mug.
4. The same script and seed give the same cloth, byte for byte.
5. The selvage reports every disaster, in the order that it happened.
6. A faulty script gets an explanation from the potter, with its line. It never crashes the
   command, and never spoils a cloth that was saved earlier.
