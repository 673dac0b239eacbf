// Flat regions of any outline, which may have holes or be in several pieces.
import graph { Graph }
import ./geometry { Bounds, Line, Placement, Point, Segment, point }
import ./tile { Tile, sides, signed_area }

// The tiles don't overlap, and the seams between them mean nothing.
pub data Shape { tiles: List<Tile> = [] }

// Two items of a list, by position, and a stretch along which they meet.
pub data Joint { first: Size, second: Size, along: Segment }

// The region that a polygon encloses. It may be concave, or cross itself.
pub fn Shape.inside(polygon: [Point]) -> Shape {
  Shape { tiles: [Tile.filling(Bounds.around(polygon))] }.cut(polygon).1
}

pub fn Shape.is_empty(self) -> Bool { @tiles.is_empty() }

pub fn Shape.area(self) -> F64 { @tiles.sum(tile => tile.area()) }

pub fn Shape.center_of_area(self) -> Point {
  var moment = point(0.0, 0.0)
  for tile in @tiles {
    for i in 2..tile.corners.size {
      (a, b, c) = (tile.corners[0], tile.corners[i - 1], tile.corners[i])
      moment += (a + b + c) / 3.0 * signed_area([a, b, c])
    }
  }

  moment / @area()
}

pub fn Shape.corners(self) -> List<Point> { @tiles.flat_map(tile => tile.corners) }

pub fn Shape.placed(self, placement: Placement) -> Shape {
  Shape { tiles: @tiles.map(tile => tile.placed(placement)) }
}

pub fn Shape.contains(self, at: Point) -> Bool { @tiles.any(tile => tile.contains(at)) }

// It's 0 for a point that's on the shape.
pub fn Shape.distance_to(self, at: Point) -> F64 {
  @tiles.map(tile => tile.distance_to(at)).min_by(gap => gap) else F64.infinity()
}

// The tiles that come that near the point.
pub fn Shape.within(self, reach: F64, of: Point) -> Shape {
  box = Bounds { low: of - point(reach, reach), high: of + point(reach, reach) }
  Shape {
    tiles: @tiles.filter(tile => tile.bounds().touches(box) and tile.distance_to(of) <= reach),
  }
}

pub fn Shape.overlaps(self, other: Shape) -> Bool {
  @tiles.any(mine => other.tiles.any(theirs => mine.overlaps(theirs)))
}

// Returns the part on the near side of the line, and the part beyond it.
pub fn Shape.split(self, line: Line) -> (Shape, Shape) {
  halves = @tiles.map(tile => tile.split(line))
  near = Shape { tiles: halves.filter_map(pair => pair.0) }
  beyond = Shape { tiles: halves.filter_map(pair => pair.1) }
  (near, beyond)
}

// Returns the part outside the polygon, and the part inside it.
pub fn Shape.cut(self, polygon: [Point]) -> (Shape, Shape) {
  blades = sides(polygon)
  if blades.is_empty() { return (self, Shape {}) }

  reach = Bounds.around(polygon)
  var outside = Shape {}, inside = Shape {}
  for tile in @tiles {
    parts: List<Tile> = if tile.bounds().touches(reach) { tile.diced(blades) } else { [] }
    removed = parts.filter(part => encloses(blades, part.center()))
    if removed.is_empty() {
      outside.tiles.push(tile)
    } else {
      outside.tiles += parts.filter(part => not encloses(blades, part.center()))
      inside.tiles += removed
    }
  }

  (outside, inside)
}

// Whether the sides of a polygon wind around the point.
fn encloses(polygon_sides: [Segment], at: Point) -> Bool {
  var windings = 0
  for side in polygon_sides {
    leftward = (side.to - side.from).cross(at - side.from)
    if side.from.y <= at.y < side.to.y and leftward > 0.0 { windings += 1 }
    if side.to.y <= at.y < side.from.y and leftward < 0.0 { windings -= 1 }
  }

  windings != 0
}

// The parts that hold together. Touching at a point isn't enough.
pub fn Shape.pieces(self) -> List<Shape> {
  connected_groups(@tiles.map(tile => Shape { tiles: [tile] }))
    .map(group => Shape { tiles: group.map(i => @tiles[i]) })
}

// Every stretch that two of the segments share, in no useful order.
pub fn shared_stretches(segments: [Segment]) -> List<Joint> {
  // Any point would do, but one that's nearby and has no symmetry tells the most lines apart.
  viewpoint = (segments.first() else return []).from + point(0.37, 0.81)
  boxes = segments.map(segment => segment.bearing(viewpoint))
  geometry.touching_pairs(boxes).filter_map(((first, second)) => {
    Joint { first, second, along: try segments[first].shared_with(segments[second]) }
  })
}

// Sorts stretches by their two segments. That decides which end a crease's dashes start from.
pub fn left_to_right(stretches: [Joint], segments: [Segment]) -> List<Joint> {
  stretches.sorted_by(stretch => {
    one = (segments[stretch.first].left(), stretch.first)
    other = (segments[stretch.second].left(), stretch.second)
    if one < other { (one, other) } else { (other, one) }
  })
}

// The edges of all the shapes' tiles, and the position of the shape that each is from.
data Edges { segments: List<Segment> = [], owners: List<Size> = [] }

fn Edges.of(shapes: [Shape]) -> Edges {
  var edges = Edges {}
  for owner, shape in shapes {
    for tile in shape.tiles { edges.segments += tile.edges() }
    edges.owners.grow_to(edges.segments.size, owner)
  }

  edges
}

fn Edges.between_owners(self, stretch: Joint) -> Joint {
  Joint { ..stretch, first: @owners[stretch.first], second: @owners[stretch.second] }
}

// Every stretch along which two of the shapes meet. They mustn't overlap.
pub fn joints(shapes: [Shape]) -> List<Joint> {
  edges = Edges.of(shapes)
  stretches = shared_stretches(edges.segments)
    .filter(stretch => edges.owners[stretch.first] != edges.owners[stretch.second])
  left_to_right(stretches, edges.segments).map(stretch => edges.between_owners(stretch))
}

// The positions of the shapes, grouped by which ones hold together.
pub fn connected_groups(shapes: [Shape]) -> List<List<Int>> {
  edges = Edges.of(shapes)
  groups(
    shapes.size,
    shared_stretches(edges.segments).map(stretch => edges.between_owners(stretch)),
  )
}

// The positions below `count`, grouped by which ones the joints connect.
pub fn groups(count: Size, connections: [Joint]) -> List<List<Int>> {
  links: List<(Int, Int)> = connections.map(joint => (joint.first, joint.second))
  network = Graph.from_edges(count, links) else panic("a joint is between two of the items")
  network.connected_components().to_lists()
}

// Lays the shapes down in order, and returns the level that each comes to rest at, from 1.
pub fn levels(shapes: [Shape]) -> List<Int> {
  var found = List<Int>()
  for i, upper in shapes {
    var level = 1
    for lower in reverse 0..i {
      if found[lower] >= level and shapes[lower].overlaps(upper) { level = found[lower] + 1 }
    }

    found.push(level)
  }

  found
}
