# Notes

## Open questions
- When a cut leaves two largest pieces of the same size, which should be kept? Here it depends on how
  the paper was divided before, so an opened crease can change it, and with it whether a later fold
  finds paper. That's an exception to rule 11. This plan keeps the left half, and without its fold and
  unfold it keeps the right. A fixed rule would change which half some of today's plans keep.

      sheet square 200
      fold 100,0 to -100,0
      unfold
      snip -1,-200 1,-200 1,200 -1,200

- Should the ends of an opened crease count as corners, for points and lines within 0.01 mm? They do
  here, since that's how a teacher folds to a crease. So one can shift a line that happens to pass that
  near, and the hair's difference can decide a much later fold. That's the other exception to rule 11.
- Should a covered scrap slide away from the fold that it's tucked into? Every scrap slides down and to
  the right, so one that's inside a closed fold stays hidden but may come out past its folded edge.

## What must always hold
1. No paper appears or vanishes: the facets and the scraps together are the whole sheet.
2. Folded layers land in exactly the reverse order, each turned over, and the others keep theirs.
3. No fold tears the sheet: layers that are joined anywhere but on the fold line travel together.
4. No layer passes through one that covers it, and the film never shows one doing so, nor a scrap.
5. A fold that can be made isn't refused, and a refusal points at something that's really in the way.
6. The opened sheet shows the creases and the holes that real paper would have.
7. A fold is never refused for a layer that's wrapped inside the flap and free to go with it.
8. No layer travels unless it's lifted, joined to one that travels, or caught. One that's held down
   never does.
9. Nothing ever blocks an unfold, and a plan that isn't refused ends with the sheet flat.
10. A step that the program captions "Open the fold" never bends paper that lay flat.
11. Making a crease and opening it again never changes whether a later fold can be made, but for the
    two exceptions above.

## Other rules
- A facet is a connected piece with no crease across it. A crease that's been opened still parts two,
  and reports and the count of layers that a flap would pass through go by facets.
- Paper that lies flat across an opened crease is one layer for being gripped, held down or caught.
- Paper has no thickness, and a fold is one half turn about one line. So there are no tucks, squashes
  or reverse folds.
- Valleys and mountains are as seen from the front. A crease that's folded both ways keeps the later.
- These are refused too: a fold line that leaves nothing to move or nothing to stay, a grip on more
  layers than there are, an unfold with nothing folded, and a cut that takes nothing or everything.
- A caught layer that's held down is refused as one that the flap would pass through. One that's
  joined to a held layer is refused as a tear, at that layer. If a fold would both tear and pass
  through, only the tear is shown.
- When a cut parts the sheet, the largest piece is kept, and the others are scraps. Pieces that touch
  only at a point have come apart.
- Scraps fall in front of the stack, unless kept paper covers one that has come loose. Then the loose
  ones each slide out at their own depth, and may fade before much of them shows.
- A `fold` that takes back any closed fold, by moving either of its sides, opens it, and neither then
  counts as closed. It stays a fold of its own if it opens only some of a fold's layers, or two folds
  at once, or if another closed fold, later or earlier, could then not be opened in its turn.
- A fold can be opened in its turn if its flap can swing back as a `fold` would swing it: about one
  line, from one side of that line, with nothing in the way, and leaving its crease as it was before.
- An unfold or a step of the ending that bends a flat crease is captioned "Take back step N", unless
  the teacher wrote a caption. N counts every step, with the flips and cuts.
- A fold whose flap has been cut off no longer counts as closed. If only its flap is left, undoing it
  turns the paper over.
- In a fold or a trim, a point within 0.01 mm of a corner means that corner. If only one of a line's
  two points does, and they're close together, the other moves with it so that the line isn't tilted.
- A fold's or a trim's line that passes that near some corners is shifted to leave them just behind.
  It's also turned to run through the two that are farthest apart, if that moves the landing by at
  most 0.05 mm, and the line by no more anywhere on the paper.
- A snip's point that's within 0.01 mm of a corner or an edge is put on it, and its sides run through
  the corners that they pass that near. If several are that near, it takes the outermost. A punch
  is left where it's typed.
- A grip is on every layer that comes within 0.05 mm of its point. Where flaps meet there side by
  side, it takes the one toward the fold line, or both if the way to the line runs between them.
- Layers that cross by no more than 0.05 mm lie side by side, so neither covers or catches the other.
- Places within a millionth of a millimeter are the same. To keep that true despite rounding, numbers
  go up to 100,000, and a size, or the gap between a line's two points, is at least 0.1.
- A circle has 48 sides.
- The film repeats, unless it ends in a refusal. A viewer that can't animate shows its last picture.
