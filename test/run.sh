#!/bin/sh
# Tests the output and exit codes of the built program, $PROGRAM. It runs in an empty folder.
set -eu

# Runs a command, saves what it prints in the files out and err, and checks its exit code.
expect_exit() {
  expected_code=$1
  shift
  code=0
  "$@" > out 2> err || code=$?
  if [ "$code" != "$expected_code" ]; then
    echo "$*: expected exit code $expected_code, but got $code: $(cat err)"
    exit 1
  fi
}

expect_text() {
  grep -qF -- "$2" "$1" || { echo "expected '$2' in $1, but got: $(cat "$1")"; exit 1; }
}

printf 'shelve Otto\npaint it with spots\nopen the window\nrub indigo\n' > good.mugs
expect_exit 0 "$PROGRAM" good.mugs -o saved.svg
expect_exit 0 "$PROGRAM" - < good.mugs
expect_text out '</svg>'
cmp saved.svg out

expect_exit 0 "$PROGRAM" - -o redirected.svg < good.mugs
cmp saved.svg redirected.svg
cat good.mugs | expect_exit 0 "$PROGRAM" - -o piped.svg
cmp saved.svg piped.svg

# The script is never overwritten, whether it comes by another name or on standard input.
cp good.mugs kept.mugs
ln -s good.mugs link.svg
expect_exit 2 "$PROGRAM" good.mugs -o link.svg
expect_exit 2 "$PROGRAM" - -o good.mugs < good.mugs
expect_text err 'would overwrite the script'
expect_exit 2 "$PROGRAM" - -o good.mugs 0<> good.mugs
cmp good.mugs kept.mugs

printf 'shelve Otto\nsnezee\n' > bad.mugs
expect_exit 1 "$PROGRAM" bad.mugs
expect_text err "bad.mugs:2:1: The potter"

ln -s loop.svg loop.svg
expect_exit 3 "$PROGRAM" good.mugs -o loop.svg

expect_exit 2 "$PROGRAM" missing
expect_text err 'no such file or folder'

expect_exit 0 "$PROGRAM" --help
expect_text out usage
expect_text out 'marigold=crimson,crimson=marigold'
