// The visible edge of a shape, without the seams between its tiles.
import ./geometry { Point, Segment, distance, tolerance }
import ./shape { Shape }

// The corners around the shape, and around each of its holes.
pub fn loops(region: Shape) -> List<List<Point>> {
  var unused = open_edges(region), found = List<List<Point>>()
  while unused.pop() is some(first) {
    var corners: List<Point> = [first.from], tip = first.to

    // Ends only meet to within rounding, so go on to the nearest, until that's the loop's start.
    while unused.find_min_by(edge => distance(edge.from, tip)) is some(next)
        and distance(unused[next].from, tip) < distance(first.from, tip) {
      corners.push(tip)
      tip = unused.swap_remove(next).to
    }

    turns = turning_corners(corners)
    if turns.size >= 3 { found.push(turns) }
  }

  found
}

// The parts of the tiles' edges that have no tile on their other side.
fn open_edges(region: Shape) -> List<Segment> {
  edges = region.tiles.flat_map(tile => tile.edges())
  var seams = List.filled(edges.size, List<Segment>())
  for stretch in shape.shared_stretches(edges) {
    seams[stretch.first].push(stretch.along)
    seams[stretch.second].push(stretch.along)
  }

  List.filled_by(edges.size, i => without(edges[i], seams[i])).flat_map(parts => parts)
}

fn without(edge: Segment, seams: [Segment]) -> List<Segment> {
  var parts = List<Segment>(), start = 0.0
  for seam in seams.sorted_by(seam => edge.progress(seam.middle())) {
    (a, b) = (edge.progress(seam.from), edge.progress(seam.to))
    if min(a, b) - start > tolerance { parts.push(edge.part(start, min(a, b))) }
    start = max(a, b)
  }

  if edge.length() - start > tolerance { parts.push(edge.part(start, edge.length())) }
  parts
}

// Leaves out the points that are partway along a straight side.
fn turning_corners(corners: [Point]) -> List<Point> {
  var kept = copy corners
  for i in reverse 0..corners.size {
    (before, after) = (kept[(i + kept.size - 1) % kept.size], kept[(i + 1) % kept.size])
    bulge = (kept[i] - before).cross(after - before).abs()
    if bulge <= tolerance * distance(before, after) { _ = kept.remove(i) }
  }

  kept
}
