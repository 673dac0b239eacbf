// Paper that the plan means to be narrow, which mustn't be taken for rounding.
import ../geometry { point, polar }
import ../testing/plans { follow, retyped }

// In thousandths of a millimeter.
type Narrow = Int where 200 <= it <= 400
type Gap = Int where 0 <= it <= 200

test "a hem of 0.2 mm is folded, whatever is beside its line" (hem: Narrow, gap: Gap, degrees: u8) {
  // The hem is on the right. An opened crease, or a hole's corner, is nearer the edge than its
  // line.
  x = 100.0 - F64(hem) / 1000.0
  lure = x + F64(gap) / 1000.0
  before =
    each("", "fold 0,-50 along {lure},-50 {lure - 30.0},50\nunfold", "snip {lure},0 50,-9 50,9")
  step = each(
    "fold 120,0 along {x},-50 {x},50",
    "fold 100,20 to {2.0 * x - 100.0},20",
    "fold top 1 at 100,20 to {2.0 * x - 100.0},20",
    "fold 0,20 along {x},-50 {x},50 behind",
  )
  text = "sheet polygon -100,-50 100,-50 100,50 -100,50\n{before}\n{step}"
  done = follow(retyped(text, F64(degrees), is_rounded: false))
  expect done.ending is :opened(_, _)

  // One side or the other has been turned over.
  faces = [point(99.95, 20.0), point(x - 0.1, 20.0)].map(spot => {
    at = spot.rotate(polar(1.0, F64(degrees)))
    done.last_stack().first_where(facet => facet.shape.contains(at))?.face
  })

  expect faces[0] != faces[1]
}

test "a bridge of 0.2 mm is kept, beside a folded edge or between two cuts" (
  bridge: Narrow,
  gap: Gap,
  degrees: u8,
) {
  // The sheet's left end is folded in, so that its edge lies in the bridge to draw the cuts on.
  (width, aside) = (F64(bridge) / 1000.0, F64(gap) / 1000.0)
  (edge, other_cut) = each((50.0, ""), (30.0, "snip 30,-9 40,0 30,9"))
  text = """
    sheet polygon -100,-50 100,-50 100,50 -100,50
    fold 100,0 to 0,0
    fold -100,0 to {edge - aside},0 behind
    {other_cut}
    snip {edge - width},-9 20,0 {edge - width},9
    """
  done = follow(retyped(text, F64(degrees), is_rounded: false))
  expect done.ending is :opened(_, _)
  for y in [-8.0, 0.0, 8.0] {
    at = point(edge - width / 2.0, y).rotate(polar(1.0, F64(degrees)))
    expect done.paper.facets.any(facet => facet.shape.contains(at))
  }
}
