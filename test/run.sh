#!/bin/sh
# Tests the output and exit codes of the built program, $PROGRAM. It runs in an empty folder.
set -eu

# Runs a command, saves what it prints in the files out and err, and checks its exit code.
expect_exit() {
  expected_code=$1
  shift
  code=0
  "$@" > out 2> err || code=$?
  if [ "$code" != "$expected_code" ]; then
    echo "$*: expected exit code $expected_code, but got $code: $(cat err)"
    exit 1
  fi
}

expect_text() {
  grep -qF -- "$2" "$1" || { echo "expected '$2' in $1, but got: $(tail -c 2000 "$1")"; exit 1; }
}

printf 'sheet square 20\nfold -10,0 to 10,0\n' > card
expect_exit 0 "$PROGRAM" card --text
expect_text out 'moves 1 of 2 facets'

echo 'fold top 1 at 0,10 to 5,5' >> card
expect_exit 1 "$PROGRAM" card
expect_text err 'line 3: refused: the sheet would tear'

# The plan is never overwritten, however it's read and whatever name the output has for it.
cp card kept
ln -s card linked
for name in card ./card linked; do
  expect_exit 2 "$PROGRAM" card --out "$name"
  expect_exit 2 "$PROGRAM" --out "$name" < card
  expect_text err 'would overwrite the plan'
  cmp card kept
done
expect_exit 1 "$PROGRAM" --out kept < card
expect_text kept '<svg'

expect_exit 2 "$PROGRAM" missing
expect_text err 'no such file or folder'

expect_exit 0 "$PROGRAM" --help
expect_text out usage

# Twelve halvings are about the most that real paper has ever taken.
echo 'sheet polygon 0,0 1024,0 1024,1024 0,1024' > thick
for side in 1024 512 256 128 64 32; do
  printf 'fold %s,0 to 0,0\nfold 0,%s to 0,0\n' "$side" "$side" >> thick
done
echo 'snip 4,4 12,4 12,12 4,12' >> thick
expect_exit 0 "$PROGRAM" thick --out thick.svg
expect_text thick.svg '75% of the sheet is in 4,096'

# Marks are followed through all those layers, and a slot leaves thousands of scraps in the folds.
{
  echo 'mark Far at 1021,1021'
  grep -v snip thick
  printf 'mark Top at 2,3\nmark Corner near 17,17 behind\nsnip 7,-1 9,-1 9,17 7,17\n'
} > marked
expect_exit 0 timeout 60 "$PROGRAM" marked --out marked.svg
expect_text marked.svg '>Corner<'
expect_exit 0 "$PROGRAM" marked --text

# Of the equal strips, the leftmost is kept. It runs from 9 to 23, in the layer that never moved.
expect_text out 'Top cut off'
expect_text out 'Corner 16,16'

# The last halving opens with its dog-ear, but the one before it is wrapped in that one.
{
  grep -v snip thick
  echo 'fold top 2048 at 0.5,0.5 along 0,2 2,0'
} > eared
{ cat eared; echo 'open step 12'; } > opened
expect_exit 0 timeout 60 "$PROGRAM" opened --text
expect_text out 'Open the fold of step 12 (moves 4,096 of 6,144 facets)'
{ cat eared; echo 'open step 11'; } > opened
expect_exit 1 timeout 60 "$PROGRAM" opened --text
expect_text err 'line 15: refused: the flap would pass through 2,048 layers'

# A line that just misses the last crease still opens it, and shaves none of the folds beside it.
{ grep -v snip thick; echo 'fold top 2048 at 8,8 along 0,16.03 9,16.03'; } > rough
expect_exit 0 timeout 60 "$PROGRAM" rough --text
expect_text out 'moves 2,048 of 4,096 facets'

# At this edge, the outermost layers are wrapped around all the others.
echo 'fold top flap at 0,8 to 4,8' >> thick
expect_exit 0 "$PROGRAM" thick --text
expect_text out 'moves 4,096 of 8,192 facets'

# Punches 4 mm holes, from a list that gives each distance from the middle and then its angles.
punch() {
  while read -r distance angles; do
    for angle in $angles; do echo "punch $distance@$angle 4"; done
  done
}

# A doily's film is made in good time, and has at most that many bytes. The time is several times
# what it needs, to allow for a slow machine. Its report has that checksum.
expect_doily() {
  expect_exit 0 timeout "$1" "$PROGRAM" doily --out doily.svg
  size=$(wc -c < doily.svg)
  [ "$size" -le "$2" ] || { echo "the doily's film has $size bytes, and not $2"; exit 1; }
  expect_exit 0 timeout "$1" "$PROGRAM" doily --text
  cksum < out > sum
  expect_text sum "$3"
}

cat > doily <<END
title: Punched doily
sheet circle 240
fold 0,-100 to 0,100
fold -100,0 to 100,0
fold 0,100 to 100,0
fold 100@45 to 100@0
END
punch >> doily <<END
86 19.7
93 2.8 8.4 14.1 19.7
100 2.2 6.8 11.2 15.8 20.2
107 2.2 6.8 11.2 15.8 20.2
114 2.2 6.8 11.2 15.8 20.2
END
expect_doily 12 11700000 '1493782423 188505'

punch >> doily <<END
86 2.8 8.4 14.1
79 2.8 8.4 14.1 19.7
72 3.7 11.2 18.7
65 3.7 11.2 18.7
58 3.7 11.2 18.7
51 5.6 16.9
44 5.6 16.9
END
expect_doily 40 28500000 '3059734190 365430'
