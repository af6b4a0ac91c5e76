#!/bin/sh
# Runs a long shelf with the heaviest coats until it's cold, and unrolls the longest cloth.
set -e

for n in $(seq 20); do echo "shelve an indigo tankard called Mug$n"; done > large.mugs
cat >> large.mugs <<'SCRIPT'
paint all with 50 marigold fans, size 200, tilt 45
paint all with 50 crimson spirals, size 30
mishap again { sneeze; rub cream; open the window; rub indigo }
repeat 1000 times { again }
SCRIPT

"$PROGRAM" large.mugs --turns 1000 -o large.svg
grep -q 'width="400000"' large.svg
grep -qF '[5000] In went indigo, all round.' large.svg
tail -n 1 large.svg | grep -qx '</svg>'

# The most bands, at the largest real size, and then the most times that a repeat can be printed.
echo 'repeat 10 times { roll all, turn 33, mirrored, upturned }' >> large.mugs
"$PROGRAM" large.mugs --turns 1000 --girth 2000 -o large.svg
grep -q 'width="2000000mm"' large.svg
test "$(grep -c '^<svg y=' large.svg)" = 200

# In this colorway every dyed crack is deep, and only the selvage's test dot is still crimson.
"$PROGRAM" large.mugs --turns 1000 -o large.svg \
  --colorway indigo=marigold,crimson=marigold,cream=marigold
test "$(grep -o '#b8172f' large.svg | wc -l)" = 1
test "$(grep -o 'fill="none" stroke="[^"]*"' large.svg | sort -u)" = 'fill="none" stroke="#bd7c08"'

echo 'shelve eggcup Pip; tap' | "$PROGRAM" - --turns 1000 --girth 50 --width 3000 -o large.svg
test "$(grep -c '^<svg y=' large.svg)" = 343
