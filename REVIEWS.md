# Reviews

## 2027-01-08, at c787567

### What I tried
- 2,000 random plans, compared step by step with a separate model: whole and partial folds at any
  slant, on square, strip and comb sheets, with flips, trims, and 3,800 `open step`s. With exact
  points, no stack differed. Twenty verdicts on whether a fold was closed did, all after a crease had
  been opened by hand. I read four, and found no fault of the program's in them.
- 2,000 plans typed to two places from the corners that `--text` lists, with cuts and marks. None
  crashed, and all but two, which I stopped at a facet too thin to list, ended with one side up.
- Kites and 3,000 short plans, each typed both to two places and exactly. That found bugs 1 to 3.
- Odd text in titles and captions, line endings, the smallest and largest sizes, empty cuts, odd step
  numbers, `--out` onto the plan through links, fans, and a grid of 32 by 32 creases.

### Bugs
The first three start from this kite, folded in half with its flaps outside. Each goes away if 41.42
is typed as 41.4213562 in steps 1 and 2. README.md says that two decimal places are enough.

    sheet polygon 0,100 -100,0 0,-100 100,0
    fold -100,0 to 0,-41.42
    fold 100,0 to 0,-41.42
    fold 20,0 along 0,-50 0,50 behind

The counts are for 21 such kites, with corners from 50 to 150 mm from the center.

**1. After a flap is opened by hand, "Open the fold" shuts it again, and its crease is wrong.**
- Input: the kite, then `fold top flap at 0,-41.42 to -100,0` and `unfold`.
- Right: step 4 opens step 1, so `unfold` opens step 3. Without the `unfold`, the ending opens two
  folds, and step 1's crease is a valley (NOTES.md, rules 6 and 10).
- Seen: exit 0, and step 5, captioned "Open the fold", folds the open flap shut. Without the
  `unfold`, the ending does the same, and takes four steps. The opened sheet then has a valley and a
  mountain on top of each other at step 1's crease, and another valley along the sheet's upper right
  edge. The count of closed folds is wrong in 18 of the 21 kites.

**2. `open step N` is refused as a tear, though the flap is free.**
- Input: the kite, then `open step 2`.
- Right: the flap is the bottom layer, and its crease is straight, so it swings out, as the other
  flap does for `open step 1` (the ticket, and rule 5).
- Seen: exit 1, "the sheet would tear where the flap is joined to a layer that's held down". The
  film paints the whole kite red, and the rip is one dot at its nose. It happens in 11 of the 21
  kites. With `fold -20,0 to 20,0 behind` as step 3, `open step 1` is refused in 9.

**3. The corner of the top flap can't be marked.**
- Input: the kite, then `mark A at 0,-41.42`.
- Right: A goes on the corner of step 1's flap, which is the only flap on that side of the stack.
- Seen: exit 1, "flaps meet there side by side, so no one spot is outermost", in 16 of the 21 kites.
  `--text` lists a fifth facet on top, with 0% of the sheet.

**4. Opening a punched fan from its first pleat takes minutes.**
- Input: 30 pleats with 10 holes, made by this script.

      echo 'sheet polygon -290,0 10,0 10,100 -290,100'
      for i in $(seq 14); do
        echo 'fold -5,15 along 0,0 0,30'; echo 'fold 15,15 along 10,0 10,30'
      done
      echo 'fold -5,15 along 0,0 0,30'
      for y in $(seq 5 9 86); do echo "punch 5,$y 4"; done
      for i in $(seq 29); do echo "open step $i"; done

- Right: a few seconds. Opened last to first, the same fan takes 6 s with its film, and README.md
  gives half a second for 40 pleats with no holes.
- Seen: 139 s, and as long with `--text`. Twenty pleats take 41 s (2.4 s with no `open step`), and
  twelve take 8 s.

### For the owner to decide
NOTES.md gives a rule or an open question for each of these, but each could surprise a teacher.

- **`open step N` on the latest closed fold isn't always `unfold`,** though the ticket says that it
  must be. After the plan below, step 2 is the only fold that looks closed. `open step 2` is refused
  as blocked, and `unfold` shuts step 1 again, as "Take back step 3". An `unfold` met such a step in
  80 of my 2,000 random plans. In some of those `open step N` works, and so moves other paper than
  `unfold` does.

      sheet polygon -60,-60 60,-60 60,100 40,100 40,-40 -40,-40 -40,0 -60,0
      fold top flap at -50,-10 along -60,-20 -40,-20
      fold top flap at 50,90 along 40,0 60,-20
      open step 1

- **A fold that only opened another isn't always refused,** as the ticket and README.md say it is.
  Above, replace `open step 1` with `fold top 1 at -50,-30 along -60,-20 -40,-20`. Then
  `open step 3` exits with 0, and folds the arm shut.
- **A fold that has just been shut can be "not a closed fold".** Step 4 below bends flat paper, and
  opens nothing, but `open step 4` is refused.

      sheet square 200
      fold -100,0 to 100,0
      fold 100,100 to 60,60
      fold top 1 at 65,65 along 60,100 100,60
      fold top 1 at 95,95 along 60,100 100,60

- **A door whose hem sticks out past its crease can't be opened,** though the ticket says that it
  takes along whatever has been folded on it. Try `sheet rectangle 200 100`, `fold -100,0 to 0,0`,
  `fold top 1 at 0,0 to -60,0` and `open step 1`. A shirt's sleeve is folded that way.

## 2027-01-08, a second review, at 6046358

### What I tried
- About 70 frames of films in Chromium, at rest and in mid-swing, with side views, colored paper,
  titles in capitals and a film's second showing. That found bugs 3 to 5.
- 2,000 plans of whole folds and cuts, and some 50 fans and 40 snowflakes, each given both exactly and
  to two places, comparing their opened sheets. That found bugs 1 and 2. Of the random plans, 117
  differed. I read nine, and all had edges that rounding had moved, some by over 0.1 mm.
- 6,000 plans that go by marks, each also turned and moved on the table. None crashed. Apart from
  cuts that kept a different piece, as a tie may, two differed, and I didn't find out why. One counted
  3 or 4 layers in the way, and in the other a snip with no width took scraps.
- 35 heavy plans: doilies that are opened, folded again and marked, fringes, rolls, and an outline of
  1,000 corners. The slowest took 13 s.
- Pipes, `-`, closed input, and outputs that can't be written. None lost the plan.

### Bugs
The first two go away with seven decimal places, as the kite's do above, but these plans only fold
every layer. README.md says that two places are enough. The counts are for 25 strips of 200 to 500 mm,
in 6, 7, 9 or 12 pleats whose width has to be rounded.

**1. A plain fan gets creases that were never made.**
- Input: a strip in six pleats.

      sheet polygon 0,0 200,0 200,100 0,100
      fold 0,0 along 33.33,0 33.33,100
      fold 50,0 along 66.67,0 66.67,100 behind
      fold 80,0 along 100,0 100,100
      fold 120,0 along 133.33,0 133.33,100 behind
      fold 150,0 along 166.67,0 166.67,100

- Right: six facets, with three valleys and two mountains (NOTES.md, rule 6).
- Seen: exit 0, and nine facets. The opened sheet has a valley down its left edge, and a valley and
  two mountains on top of each other at 66.67. There are extra facets in 22 of the 25 fans, or in 14
  if they're folded with `to`.
- A snowflake does it too, in 2 of 21 sizes. This one has 14 facets for 12, and the crease from its
  center to the right is both a valley and a mountain.

      sheet square 140
      fold 0,-70 to 0,70
      fold 70,0 along 0,0 40.41,70
      fold -70,0 along 0,0 -40.41,70 behind
      fold -40.41,70 to 40.41,70

**2. A notch in a fan's folded edge leaves threads of paper across its holes.**
- Input:

      sheet polygon 0,0 400,0 400,100 0,100
      fold 0,0 to 133.33,0
      fold 66.67,0 to 200,0 behind
      fold 133.33,0 to 266.67,0
      fold 200,0 to 333.33,0 behind
      fold 266.67,0 to 400,0
      snip 400,30 367,50 400,70

- Right: two diamond holes, and an open notch at each end (rule 6).
- Seen: exit 0. A thread with a mountain crease on it runs across each diamond, and another closes
  the left notch. Such a notch leaves threads in 1 of the 25 fans, or in 5 if they're folded with
  `along`.

**3. Red paper hides the obstacle, and red or blue paper hides creases.**
- Input: examples/trapped.fold, with the line `colors white red` added.
- Right: the flap that's in the way stands out. SPEC.md asks for "the obstacle highlighted".
- Seen: it's red on red, and can hardly be told from the flap that it blocks.
- Input: `sheet square 200`, `colors crimson white`, `fold -100,0 to 100,0` and
  `fold 0,100 to 0,-100`.
- Right: the opened sheet shows three valleys and a mountain.
- Seen: the mountain is all but invisible. With `royalblue` for the front, the valleys are.

**4. The side view shows one layer passing through another.**
- Input: examples/cup.fold, at step 8, "The layers from the side, before".
- Right: the point that's about to be turned down is the top layer, and stays outside the fold that's
  under it (rule 4).
- Seen: the point is drawn at the level of the bottom layer, and its join to the top one cuts through
  that fold's loop. The first two steps of the ending show the same.

**5. A title in capitals loses its end.**
- Input: any plan with `title: HOMEMADE WONTON WRAP`.
- Right: it's wrapped or shrunk to fit, as other titles are.
- Seen: it runs off the picture in the middle of the last A, in Chromium with the Liberation fonts.
  `SNOWMAN CARD FOR MOM` is cut off too.

### For the owner to decide
- **Most of a round sheet's rim isn't on the paper.** NOTES.md says that a circle has 48 sides, but
  README.md doesn't, and the picture looks round. After `sheet circle 200`, `mark A at 100@72` is
  refused with "there's no paper at that point". So is `fold top 1 at 100@72 to 50@72`, once it's been
  folded in half. A teacher would meet this in dividing a round wrapper into fifths.
