# Notes

## What must always hold
1. No paper appears or vanishes: the facets and the scraps together are the whole sheet.
2. Folded layers land in exactly the reverse order, each turned over, and the others keep theirs.
3. No fold tears the sheet: layers that are joined anywhere but on the fold line travel together.
4. No layer passes through one that covers it, and the film never shows one doing so, nor a scrap.
5. A fold that can be made isn't refused, and a refusal points at something that's really in the way.
6. The opened sheet shows the creases and the holes that real paper would have.
7. A fold is never refused for a layer that's wrapped inside the flap and free to go with it.
8. No layer travels unless it's lifted, joined to one that travels, or caught. One that's held down
   never does.
9. Nothing ever blocks an unfold, and a plan that isn't refused ends with the sheet flat.
10. A step that the program captions "Open the fold" never bends paper that lay flat.
11. Making a crease and opening it again never changes whether a later fold can be made, except that
    the crease's ends are corners, for points and lines within 0.05 mm and for `near`.
12. A mark never leaves its spot: on the opened sheet, it's where a pencil dot would be.
13. A fold that takes a mark to a point or onto a line puts it there, within 0.1 mm, or is refused.
14. Once placed, a mark that nothing uses never changes a fold or a cut.
15. `open step N` moves no paper but what step N moved.
16. On the latest closed fold, `open step N` leaves the paper exactly as `unfold` would.
17. A hem or a bridge of paper that the plan asks for, 0.2 mm wide or more, is never rounded away.
18. The obstacle and both kinds of crease can be seen on paper of any color.
19. In the side view, no layer crosses another.

## Other rules
These are the ones that neither SPEC.md nor README.md gives.

### Reading a plan
- Numbers go up to 100,000, and a size is at least 0.1. That's so that places within a millionth of a
  millimeter can count as the same.
- Two typed points that are under 0.1 mm apart, or a typed point that near a typed line whose side it
  picks, make the plan unreadable. If any of them is a name, the step or the mark is refused instead.
- A name's letters and digits can be from any alphabet.
- Words after a colon are ignored on a mark's line and on the sheet's.

### Paper and folds
- Paper has no thickness, and a fold is one half turn about one line. So there are no tucks, squashes
  or reverse folds.
- A facet is a connected piece with no crease across it. A crease that's been opened still parts two,
  and reports and the count of layers that a flap would pass through go by facets.
- Valleys and mountains are as seen from the front. A crease that's folded both ways keeps the later.
- A grip is on every layer that comes within 0.05 mm of its point. Where flaps meet there side by
  side, it takes the one toward the fold line, or both if the way to the line runs between them.
- A fold is refused if its line leaves nothing to move or nothing to stay, or if it grips more layers
  than there are.
- A caught layer that's held down is refused as one that the flap would pass through. One that's
  joined to a held layer is refused as a tear, at that layer. If a fold would both tear and pass
  through, only the tear is shown.

### Opening folds
- A closed fold can be opened in its turn if, once the later ones are open, its flap can swing back as
  a `fold` would swing it: about one line, from one side of that line, with nothing in the way, and
  leaving its crease as it was before.
- A `fold` that takes back any closed fold, by moving either of its sides, opens it, and neither then
  counts as closed. That's so even if it bends flat paper, by shutting a layer that had been lifted
  back. It stays a fold of its own if it opens only some of a fold's layers, or two folds at once, and
  then `open step` can shut it again.
- A step that opens a fold, by hand or by number, still does so if another closed fold, later or
  earlier, could then not be opened in its turn. But it counts as a closed fold of its own: for good
  if it's a `fold`, and until the others are free again if it's an `open step`. While it's the latest,
  it's the one that rule 16 means, so `open step N` on the fold that looks latest may be refused, or
  move other paper than `unfold` would.
- `open step N` holds down all the paper that step N didn't move, so a layer that's wrapped in the
  flap blocks it. It's refused for the first of these that applies:
  1. Any part of its crease is open or folded the other way, even by a `fold` that stayed a fold of
     its own. Then it isn't a closed fold.
  2. Its crease has been bent out of line. What rips is all that's off the longest straight part.
  3. Layers cover the flap.
  4. Any of the flap reaches back past the crease, as a wide hem does. In the hand that part would go
     round behind the sheet, but here a flap only ever swings from one side of its line.
- A fold whose flap has been cut off no longer counts as closed. If only its flap is left, undoing it
  turns the paper over. An unfold with nothing closed is refused.
- An unfold, an `open step` or a step of the ending that bends a flat crease is captioned "Take back
  step N", unless the teacher wrote a caption. N counts every step, with the flips and cuts.

### Cuts
- A cut that takes nothing or everything is refused.
- When a cut parts the sheet, the largest piece is kept, and the others are scraps. Pieces that touch
  only at a point have come apart. Of those that are equally large, to a millionth of the sheet, it's
  the one that reaches farthest left on the sheet as first laid out, and then farthest down. If
  those tie too, it's the one whose center of area is farthest left, and then farthest down.

### Rounding
- In a fold or a trim, a point within 0.01 mm of a corner means that corner. If only one of a line's
  two points does, and they're close together, the other moves with it so that the line isn't tilted.
  The line that an `onto` fold aims at runs exactly through any mark that gives it.
- A fold's or a trim's line is put on a corner that it passes within 0.01 mm of. It's put on one within
  0.05 mm if that's a tip of a layer that it parts, or the end of a crease between paper that goes
  and paper that stays. Of several, it takes the nearest, and then the one that turns it least. It's
  only shifted, or else left alone, if the landing would be over 0.1 mm out, or the line over 0.05 mm
  anywhere on the paper.
- A sliver that a fold or a trim doesn't part from the sheet goes with the paper that it's joined to.
  If that leaves nothing to do, the step is refused.
- A snip's point that's within 0.05 mm of a corner or an edge is put on it, and its sides run through
  the corners that they pass that near. If several are that near, it takes the outermost, or at the
  stack's rim, the one that's farthest off the paper.
- In `fold P onto A B about C`, a P that falls just short lands on the line's nearest point to C.
- Layers that cross by no more than 0.05 mm lie side by side, so neither covers or catches the other.

### Marks
- Flaps that meet side by side only refuse a mark if they're different spots of the sheet, so a dart's
  nose can be marked.
- For `near`, corners within 0.01 mm of each other are in one place. Two are equally near if they
  agree to a millionth of a millimeter.
- A mark stays after a cut if it's within 0.01 mm of the kept paper. Where that paper touches itself
  at just the mark's spot, the mark keeps to one side.
- A refused plan lists and shows only the marks that were made before it stopped.

### The film
- It repeats, unless it ends in a refusal. A viewer that can't animate shows its last picture.
- Scraps fall in front of the stack, unless kept paper covers one that has come loose. Then the loose
  ones each slide out at their own depth, and may fade before much of them shows. One fades where it
  lies, all of it, if sliding would take it through a folded edge, or take a folded edge of its own
  through paper that stays.
- A mark is hollow, with its name in italics, if a new mark there would go on another layer. So a
  flap's edge covers it, a flap beside it doesn't, and one that's `behind` a single layer is solid.
- A name moves aside for other names and dots, with a line back to its own. There's room for about 70
  at one place, and after that they overlap.
- The side view leaves room for each fold's loop, so it isn't quite to scale. Edges that are within
  0.1 mm of each other are drawn at one place, so paper that's narrower than that is left out.
- A title or a caption is wrapped and shrunk by a generous guess at each letter's width, since the
  viewer chooses the font.
