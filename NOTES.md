# Notes

## Open questions
- The spec has the command work out which layers must travel together, and also refuse a fold that
  would tear. If everything that's joined came along, nothing could tear. So a plan can ask for
  either. `top flap` takes along whatever is joined to the top layer. `top 2` lifts two layers and
  holds down the ones under them, and tears if a lifted layer is joined to a held one.
- The spec doesn't say which piece is "the sheet" when a snip parts it. The largest is kept, and the
  others are scraps.

## What must always hold
1. No paper appears or vanishes: the facets and the scraps together are the whole sheet.
2. Folded layers land in exactly the reverse order, each turned over, and the others keep theirs.
3. No fold tears the sheet: layers that are joined anywhere but on the fold line travel together.
4. No layer passes through one that covers it.
5. A fold that can be made isn't refused, and a refusal points at something that's really in the way.
6. The opened sheet shows the creases and the holes that real paper would have.

## Other rules
- A facet is a connected piece with no crease across it. A crease that's been opened still parts two.
- Paper has no thickness, and a fold is one half turn about one line. So there are no tucks, squashes
  or reverse folds.
- Valleys and mountains are as seen from the front. A crease that's folded both ways keeps the later.
- These are refused too: a fold line that leaves nothing to move or nothing to stay, a grip on more
  layers than there are, an unfold with nothing folded, and a cut that takes nothing or everything.
- Pieces that touch only at a point have come apart.
- A fold whose flap has been cut off no longer counts as closed. If only its flap is left, undoing it
  turns the paper over.
- In a fold or a trim, a point within 0.01 mm of a corner means that corner. A fold line that passes
  that near some corners is shifted to leave them just behind, if that moves the landing by at most
  0.05 mm.
- Places within a millionth of a millimeter are the same. To keep that true despite rounding, numbers
  go up to 100,000, and a size, or the gap between a line's two points, is at least 0.1.
- A circle has 48 sides.
- The film repeats, unless it ends in a refusal. A viewer that can't animate shows its last picture.
