// Convex polygons, which every shape is built from because a line parts one in at most two.
import ./geometry { Bounds, Line, Placement, Point, Segment, distance, point, tolerance }
import ./rounding/margins { hair }

// The corners run counterclockwise, so the inside is beyond the line of every edge.
pub type Tile { pub readonly corners: List<Point> } where corners.size >= 3

// The sides of a closed polygon, without any that are too short to have a direction.
pub fn sides(corners: [Point]) -> List<Segment> {
  List
    .filled_by(corners.size, i => Segment { from: corners[i], to: corners[(i + 1) % corners.size] })
    .filter(side => side.length() > tolerance)
}

// Positive if the corners run counterclockwise.
pub fn signed_area(corners: [Point]) -> F64 {
  var doubled = 0.0
  for i in 2..corners.size {
    doubled += (corners[i - 1] - corners[0]).cross(corners[i] - corners[0])
  }

  doubled / 2.0
}

pub fn Tile.filling(box: Bounds) -> Tile {
  Tile { corners: [box.low, point(box.high.x, box.low.y), box.high, point(box.low.x, box.high.y)] }
}

pub fn Tile.edges(self) -> List<Segment> { sides(@corners) }

pub fn Tile.area(self) -> F64 { signed_area(@corners) }

pub fn Tile.bounds(self) -> Bounds { Bounds.around(@corners) }

pub fn Tile.center(self) -> Point {
  var total = point(0.0, 0.0)
  for corner in @corners { total += corner }
  total / F64(@corners.size)
}

pub fn Tile.placed(self, placement: Placement) -> Tile {
  var corners = @corners.map(corner => placement.apply(corner))
  if placement.is_mirrored() { corners.reverse() }
  Tile { corners }
}

// A point on an edge counts.
pub fn Tile.contains(self, at: Point) -> Bool { @may_meet([at]) }

// It's 0 for a point that's on the tile.
pub fn Tile.distance_to(self, at: Point) -> F64 {
  if @contains(at) { return 0.0 }
  @edges().map(edge => distance(edge.nearest(at), at)).min_by(gap => gap) else F64.infinity()
}

// False if the points are all clear of the tile on one side.
fn Tile.may_meet(self, points: [Point]) -> Bool {
  @bounds().touches(Bounds.around(points)) and @has_points_inside_each_edge(points, -tolerance)
}

// Tiles that only touch, or that cross by a hair, don't overlap.
pub fn Tile.overlaps(self, other: Tile) -> Bool { @overlaps_by(hair, other) }

pub fn Tile.overlaps_by(self, margin: F64, other: Tile) -> Bool {
  @bounds().touches(other.bounds())
    and @has_points_inside_each_edge(other.corners, margin)
    and other.has_points_inside_each_edge(@corners, margin)
}

fn Tile.has_points_inside_each_edge(self, points: [Point], margin: F64) -> Bool {
  @edges().all(edge => {
    line = edge.line()
    points.any(at => line.height(at) > margin)
  })
}

// Returns the part on the near side of the line, and the part beyond it.
pub fn Tile.split(self, line: Line) -> (Tile?, Tile?) {
  if @corners.all(corner => line.height(corner) <= tolerance) { return (self, none) }
  if @corners.all(corner => line.height(corner) >= -tolerance) { return (none, self) }
  (@clipped(line.opposite()), @clipped(line))
}

// The part beyond a line that crosses the tile.
fn Tile.clipped(self, line: Line) -> Tile {
  var corners = List<Point>()
  for i, from in @corners {
    to = @corners[(i + 1) % @corners.size]
    (start, end) = (line.height(from), line.height(to))
    if start >= -tolerance { corners.push(from) }
    if min(start, end) < -tolerance and max(start, end) > tolerance {
      corners.push(from.mix(to, start / (start - end)))
    }
  }

  Tile { corners }
}

// Splits the tile until none of the segments runs through a part.
pub fn Tile.diced(self, segments: [Segment]) -> List<Tile> {
  var parts: List<Tile> = [self]
  for segment in segments {
    for i in 0..parts.size {
      if parts[i].may_meet([segment.from, segment.to])
          and parts[i].split(segment.line()) is (some(near), some(beyond)) {
        parts[i] = near
        parts.push(beyond)
      }
    }
  }

  parts
}
