# Reviews

## 2027-01-08, at c787567

### What I tried
- 2,000 random plans, compared step by step with a separate model: whole and partial folds at any
  slant, on square, strip and comb sheets, with flips, trims, and 3,800 `open step`s. With exact
  points, no stack differed. Twenty verdicts on whether a fold was closed did, all after a crease had
  been opened by hand. I read four, and found no fault of the program's in them.
- 2,000 plans typed to two places from the corners that `--text` lists, with cuts and marks. None
  crashed, and all but two, which I stopped at a facet too thin to list, ended with one side up.
- Kites and 3,000 short plans, each typed both to two places and exactly. That found bugs 1 to 3.
- Odd text in titles and captions, line endings, the smallest and largest sizes, empty cuts, odd step
  numbers, `--out` onto the plan through links, fans, and a grid of 32 by 32 creases.

### Bugs
The first three start from this kite, folded in half with its flaps outside. Each goes away if 41.42
is typed as 41.4213562 in steps 1 and 2. README.md says that two decimal places are enough.

    sheet polygon 0,100 -100,0 0,-100 100,0
    fold -100,0 to 0,-41.42
    fold 100,0 to 0,-41.42
    fold 20,0 along 0,-50 0,50 behind

The counts are for 21 such kites, with corners from 50 to 150 mm from the center.

**1. After a flap is opened by hand, "Open the fold" shuts it again, and its crease is wrong.**
- Input: the kite, then `fold top flap at 0,-41.42 to -100,0` and `unfold`.
- Right: step 4 opens step 1, so `unfold` opens step 3. Without the `unfold`, the ending opens two
  folds, and step 1's crease is a valley (NOTES.md, rules 6 and 10).
- Seen: exit 0, and step 5, captioned "Open the fold", folds the open flap shut. Without the
  `unfold`, the ending does the same, and takes four steps. The opened sheet then has a valley and a
  mountain on top of each other at step 1's crease, and another valley along the sheet's upper right
  edge. The count of closed folds is wrong in 18 of the 21 kites.

**2. `open step N` is refused as a tear, though the flap is free.**
- Input: the kite, then `open step 2`.
- Right: the flap is the bottom layer, and its crease is straight, so it swings out, as the other
  flap does for `open step 1` (the ticket, and rule 5).
- Seen: exit 1, "the sheet would tear where the flap is joined to a layer that's held down". The
  film paints the whole kite red, and the rip is one dot at its nose. It happens in 11 of the 21
  kites. With `fold -20,0 to 20,0 behind` as step 3, `open step 1` is refused in 9.

**3. The corner of the top flap can't be marked.**
- Input: the kite, then `mark A at 0,-41.42`.
- Right: A goes on the corner of step 1's flap, which is the only flap on that side of the stack.
- Seen: exit 1, "flaps meet there side by side, so no one spot is outermost", in 16 of the 21 kites.
  `--text` lists a fifth facet on top, with 0% of the sheet.

**4. Opening a punched fan from its first pleat takes minutes.**
- Input: 30 pleats with 10 holes, made by this script.

      echo 'sheet polygon -290,0 10,0 10,100 -290,100'
      for i in $(seq 14); do
        echo 'fold -5,15 along 0,0 0,30'; echo 'fold 15,15 along 10,0 10,30'
      done
      echo 'fold -5,15 along 0,0 0,30'
      for y in $(seq 5 9 86); do echo "punch 5,$y 4"; done
      for i in $(seq 29); do echo "open step $i"; done

- Right: a few seconds. Opened last to first, the same fan takes 6 s with its film, and README.md
  gives half a second for 40 pleats with no holes.
- Seen: 139 s, and as long with `--text`. Twenty pleats take 41 s (2.4 s with no `open step`), and
  twelve take 8 s.

### For the owner to decide
NOTES.md gives a rule or an open question for each of these, but each could surprise a teacher.

- **`open step N` on the latest closed fold isn't always `unfold`,** though the ticket says that it
  must be. After the plan below, step 2 is the only fold that looks closed. `open step 2` is refused
  as blocked, and `unfold` shuts step 1 again, as "Take back step 3". An `unfold` met such a step in
  80 of my 2,000 random plans. In some of those `open step N` works, and so moves other paper than
  `unfold` does.

      sheet polygon -60,-60 60,-60 60,100 40,100 40,-40 -40,-40 -40,0 -60,0
      fold top flap at -50,-10 along -60,-20 -40,-20
      fold top flap at 50,90 along 40,0 60,-20
      open step 1

- **A fold that only opened another isn't always refused,** as the ticket and README.md say it is.
  Above, replace `open step 1` with `fold top 1 at -50,-30 along -60,-20 -40,-20`. Then
  `open step 3` exits with 0, and folds the arm shut.
- **A fold that has just been shut can be "not a closed fold".** Step 4 below bends flat paper, and
  opens nothing, but `open step 4` is refused.

      sheet square 200
      fold -100,0 to 100,0
      fold 100,100 to 60,60
      fold top 1 at 65,65 along 60,100 100,60
      fold top 1 at 95,95 along 60,100 100,60

- **A door whose hem sticks out past its crease can't be opened,** though the ticket says that it
  takes along whatever has been folded on it. Try `sheet rectangle 200 100`, `fold -100,0 to 0,0`,
  `fold top 1 at 0,0 to -60,0` and `open step 1`. A shirt's sleeve is folded that way.
