# Notes

## Open questions
- The spec has the command work out which layers must travel together, and also refuse a fold that
  would tear. If everything that's joined came along, nothing could tear. So a plan can ask for
  either. `top flap` takes along whatever is joined to the top layer. `top 2` lifts two layers and
  holds down the ones under them, and tears if a lifted layer is joined to a held one.
- The spec doesn't say which piece is "the sheet" when a snip parts it. The largest is kept, and the
  others are scraps.

## What must always hold
1. No paper appears or vanishes: the facets and the scraps together are the whole sheet.
2. Folded layers land in exactly the reverse order, each turned over, and the others keep theirs.
3. No fold tears the sheet: layers that are joined anywhere but on the fold line travel together.
4. No layer passes through one that covers it.
5. A fold that can be made isn't refused, and a refusal points at something that's really in the way.
6. The opened sheet shows the creases and the holes that real paper would have.
