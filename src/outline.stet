// The visible edge of a shape, without the seams between its tiles.
import ./geometry { Point, Segment, distance, tolerance }
import ./shape { Shape }

// The corners around the shape, and around each of its holes.
pub fn loops(region: Shape) -> List<List<Point>> {
  var unused = Edges(open_edges(region)), found = List<List<Point>>()
  while not unused.ids.is_empty() {
    first = unused.remove(unused.ids.size - 1)
    var corners: List<Point> = [first.from], tip = first.to

    // Ends only meet to within rounding, so go on to the nearest, until that's the loop's start.
    while unused.nearest(tip, distance(first.from, tip)) is some(next) {
      corners.push(tip)
      tip = unused.remove(next).to
    }

    turns = turning_corners(corners)
    if turns.size >= 3 { found.push(turns) }
  }

  found
}

// The corners that point outward, and so not a round hole's.
pub fn tips(region: Shape) -> List<Point> {
  var found = List<Point>()
  for corners in loops(region) {
    for i, at in corners {
      (before, after) =
        (corners[(i + corners.size - 1) % corners.size], corners[(i + 1) % corners.size])
      if (at - before).cross(after - at) > 0.0 { found.push(at) }
    }
  }

  found
}

// Edges that can be looked up by where they start. An id is a position in `all`.
type Edges {
  all: List<Segment>,
  by_x: List<Int>,        // every id, by where its edge starts, from left to right
  ids: List<Int>,         // the edges that are left
  positions: List<Int?>,  // where each id is in `ids`
}

fn Edges.new(take all: List<Segment>) -> Edges {
  ids = List.filled_by(all.size, id => id)
  Edges { by_x: ids.sorted_by(id => all[id].from.x), positions: ids.map(id => some(id)), ids, all }
}

fn Edges.remove(edit self, position: Int) -> Segment {
  @positions[@ids[@ids.size - 1]] = position
  id = @ids.swap_remove(position)
  @positions[id] = none
  @all[id]
}

// The position of the first edge that starts nearest to the point, if that's nearer than `limit`.
fn Edges.nearest(self, at: Point, limit: F64) -> Int? {
  @nearest_within(at, min(limit, 10.0 * tolerance)) else @nearest_within(at, limit)
}

fn Edges.nearest_within(self, at: Point, reach: F64) -> Int? {
  start = @by_x.partition_point(id => @all[id].from.x < at.x - reach)
  var best: (F64, Int)? = none
  for id in @by_x[start..] {
    if @all[id].from.x > at.x + reach { break }

    found = (distance(@all[id].from, at), @positions[id] else continue)
    if found.0 < reach and (best is none or best is some(other) and found < other) { best = found }
  }

  best?.1
}

// The parts of the tiles' edges that have no tile on their other side.
fn open_edges(region: Shape) -> List<Segment> {
  edges = region.tiles.flat_map(tile => tile.edges())
  var seams = List.filled(edges.size, List<Segment>())
  for stretch in shape.shared_stretches(edges) {
    seams[stretch.first].push(stretch.along)
    seams[stretch.second].push(stretch.along)
  }

  List.filled_by(edges.size, i => without(edges[i], seams[i])).flat_map(parts => parts)
}

fn without(edge: Segment, seams: [Segment]) -> List<Segment> {
  var parts = List<Segment>(), start = 0.0
  for seam in seams.sorted_by(seam => edge.progress(seam.middle())) {
    (a, b) = (edge.progress(seam.from), edge.progress(seam.to))
    if min(a, b) - start > tolerance { parts.push(edge.part(start, min(a, b))) }
    start = max(a, b)
  }

  if edge.length() - start > tolerance { parts.push(edge.part(start, edge.length())) }
  parts
}

// Leaves out the points that are partway along a straight side.
fn turning_corners(corners: [Point]) -> List<Point> {
  var kept = copy corners
  for i in reverse 0..corners.size {
    (before, after) = (kept[(i + kept.size - 1) % kept.size], kept[(i + 1) % kept.size])
    bulge = (kept[i] - before).cross(after - before).abs()
    if bulge <= tolerance * distance(before, after) { _ = kept.remove(i) }
  }

  kept
}
