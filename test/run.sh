#!/bin/sh
# Tests the output and exit codes of the built program, $PROGRAM. It runs in an empty folder.
set -eu

# Runs a command, saves what it prints in the files out and err, and checks its exit code.
expect_exit() {
  expected_code=$1
  shift
  code=0
  "$@" > out 2> err || code=$?
  if [ "$code" != "$expected_code" ]; then
    echo "$*: expected exit code $expected_code, but got $code: $(cat err)"
    exit 1
  fi
}

expect_text() {
  grep -qF -- "$2" "$1" || { echo "expected '$2' in $1, but got: $(tail -c 2000 "$1")"; exit 1; }
}

printf 'sheet square 20\nfold -10,0 to 10,0\n' > card
expect_exit 0 "$PROGRAM" card --text
expect_text out 'moves 1 of 2 facets'

echo 'fold top 1 at 0,10 to 5,5' >> card
expect_exit 1 "$PROGRAM" card
expect_text err 'line 3: refused: the sheet would tear'

# The plan is never overwritten, however it's read and whatever name the output has for it.
cp card kept
ln -s card linked
for name in card ./card linked; do
  expect_exit 2 "$PROGRAM" card --out "$name"
  expect_exit 2 "$PROGRAM" --out "$name" < card
  expect_text err 'would overwrite the plan'
  cmp card kept
done
expect_exit 1 "$PROGRAM" --out kept < card
expect_text kept '<svg'

expect_exit 2 "$PROGRAM" missing
expect_text err 'no such file or folder'

expect_exit 0 "$PROGRAM" --help
expect_text out usage

# Twelve halvings are about the most that real paper has ever taken.
echo 'sheet polygon 0,0 1024,0 1024,1024 0,1024' > thick
for side in 1024 512 256 128 64 32; do
  printf 'fold %s,0 to 0,0\nfold 0,%s to 0,0\n' "$side" "$side" >> thick
done
echo 'snip 4,4 12,4 12,12 4,12' >> thick
expect_exit 0 "$PROGRAM" thick --out thick.svg
expect_text thick.svg '75% of the sheet is in 4,096'

# At this edge, the outermost layers are wrapped around all the others.
echo 'fold top flap at 0,8 to 4,8' >> thick
expect_exit 0 "$PROGRAM" thick --text
expect_text out 'moves 4,096 of 8,192 facets'
