// Points, lines and rigid motions in the plane. Lengths are in millimeters, and y points up.
import vectors { Vec2 }

// Places closer than this are the same place. Folds at 60 degrees have no exact coordinates, and
// without it an edge that lands on a fold line would be shaved into a sliver.
pub const tolerance = 0.000001

pub type Point = Vec2<F64>

pub fn point(x: F64, y: F64) -> Point { Point { x, y } }

pub fn polar(radius: F64, degrees: F64) -> Point {
  point(degrees.to_radians().cos(), degrees.to_radians().sin()) * radius
}

pub fn distance(a: Point, b: Point) -> F64 { (a - b).length() }

// A line with two sides. `normal` has length 1, and points to the side that's "beyond" the line.
pub data Line { normal: Point, offset: F64 }

// Looking from `from` to `to`, beyond is on the left.
pub fn Line.through(from: Point, to: Point) -> Line {
  normal = (to - from).perpendicular().normalize() else panic("a line needs two points")
  Line { normal, offset: normal.dot(from) }
}

// The line whose reflection takes `from` to `to`. `from` is beyond it.
pub fn Line.between(from: Point, to: Point) -> Line {
  normal = (from - to).normalize() else panic("a line needs two points")
  Line { normal, offset: normal.dot(from.mix(to, 0.5)) }
}

// How far the point is beyond the line. It's negative on the near side.
pub fn Line.height(self, at: Point) -> F64 { @normal.dot(at) - @offset }

pub fn Line.touches(self, at: Point) -> Bool { @height(at).abs() <= tolerance }

// The same line, with its sides swapped.
pub fn Line.opposite(self) -> Line { Line { normal: -@normal, offset: -@offset } }

// The same line, with `at` beyond it.
pub fn Line.facing(self, at: Point) -> Line {
  if @height(at) < 0.0 { @opposite() } else { self }
}

pub fn Line.nearest(self, at: Point) -> Point { at - @normal * @height(at) }

pub fn Line.reflect(self, at: Point) -> Point { at - @normal * (2.0 * @height(at)) }

pub data Segment { from: Point, to: Point }

pub fn Segment.length(self) -> F64 { distance(@from, @to) }

pub fn Segment.middle(self) -> Point { @from.mix(@to, 0.5) }

pub fn Segment.line(self) -> Line { Line.through(@from, @to) }

// How far from the start the point is, measured along the segment.
pub fn Segment.progress(self, at: Point) -> F64 { (at - @from).dot(@to - @from) / @length() }

pub fn Segment.part(self, start: F64, end: F64) -> Segment {
  Segment { from: @from.mix(@to, start / @length()), to: @from.mix(@to, end / @length()) }
}

pub fn Segment.nearest(self, at: Point) -> Point {
  @from.mix(@to, (@progress(at) / @length()).clamp(0.0, 1.0))
}

// The stretch along which the two segments run together, if it's more than a point.
pub fn Segment.shared_with(self, other: Segment) -> Segment? {
  // The longer one is the ruler, since rounding can skew a very short one.
  (long, short) = if @length() >= other.length() { (self, other) } else { (other, self) }
  line = long.line()
  if not line.touches(short.from) or not line.touches(short.to) { return none }

  (a, b) = (long.progress(short.from), long.progress(short.to))
  (start, end) = (max(min(a, b), 0.0), min(max(a, b), long.length()))
  if end - start > tolerance { long.part(start, end) } else { none }
}

pub fn Segment.left(self) -> F64 { min(@from.x, @to.x) }

// A rectangle that touches that of any segment which shares a stretch with this one, and few
// others. Its x is how far the segment's line passes from the viewpoint, which is less sure for a
// short one. Its y is the segment's shadow on a slanted ruler.
pub fn Segment.bearing(self, viewpoint: Point) -> Bounds {
  gap = @line().height(viewpoint).abs()
  doubt = tolerance * (1.0 + 3.0 * distance(@from, viewpoint) / @length())
  (start, end) = (@from.dot(point(0.8, 0.6)), @to.dot(point(0.8, 0.6)))
  Bounds { low: point(gap - doubt, min(start, end)), high: point(gap + doubt, max(start, end)) }
}

// A rigid motion, perhaps with a reflection: where it puts the origin and the two unit vectors.
pub data Placement {
  origin: Point = point(0.0, 0.0),
  x_axis: Point = point(1.0, 0.0),
  y_axis: Point = point(0.0, 1.0),
}

pub fn Placement.apply(self, at: Point) -> Point { @origin + @x_axis * at.x + @y_axis * at.y }

pub fn Placement.apply_to_segment(self, segment: Segment) -> Segment {
  Segment { from: @apply(segment.from), to: @apply(segment.to) }
}

pub fn Placement.apply_to_line(self, line: Line) -> Line {
  normal = @x_axis * line.normal.x + @y_axis * line.normal.y
  Line { normal, offset: line.offset + normal.dot(@origin) }
}

pub fn Placement.is_mirrored(self) -> Bool { @x_axis.cross(@y_axis) < 0.0 }

pub fn Placement.inverse(self) -> Placement {
  Placement {
    origin: -point(@origin.dot(@x_axis), @origin.dot(@y_axis)),
    x_axis: point(@x_axis.x, @y_axis.x),
    y_axis: point(@x_axis.y, @y_axis.y),
  }
}

// This motion, followed by a reflection in the line.
pub fn Placement.reflected(self, line: Line) -> Placement {
  through_origin = Line { ..line, offset: 0.0 }
  Placement {
    origin: line.reflect(@origin),
    x_axis: through_origin.reflect(@x_axis),
    y_axis: through_origin.reflect(@y_axis),
  }
}

// An upright rectangle.
pub data Bounds { low: Point, high: Point }

pub fn Bounds.around(points: [Point]) -> Bounds {
  require not points.is_empty()

  var low = points[0], high = points[0]
  for at in points {
    low = low.min(at)
    high = high.max(at)
  }

  Bounds { low, high }
}

pub fn Bounds.center(self) -> Point { @low.mix(@high, 0.5) }

pub fn Bounds.extent(self) -> Point { @high - @low }

pub fn Bounds.touches(self, other: Bounds) -> Bool {
  gap = @low.max(other.low) - @high.min(other.high)
  gap.x <= tolerance and gap.y <= tolerance
}

// The positions of every two rectangles that touch or overlap, with the lower position first.
pub fn touching_pairs(boxes: [Bounds]) -> List<(Int, Int)> {
  // Whole numbers sort much faster. This order is only right to within the tolerance.
  var by_left_edge = List.filled_by(boxes.size, i => i)
  by_left_edge.sort_by_int(
    i => (boxes[i].low.x / tolerance).floor().to_int() else panic("it's on the table")
  )

  var pairs = List<(Int, Int)>()
  for rank, first in by_left_edge {
    for second in by_left_edge[rank + 1..] {
      if boxes[second].low.x > boxes[first].high.x + 2.0 * tolerance { break }
      if boxes[first].touches(boxes[second]) {
        pairs.push((min(first, second), max(first, second)))
      }
    }
  }

  pairs
}
