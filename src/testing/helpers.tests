// What the other tests share.
import ../geometry { Line, Point, distance, point }

pub type Coordinate = Int where -12 <= it <= 12

// Generated points are on a small grid, so that they often coincide or line up.
pub data GridPoint { x: Coordinate, y: Coordinate }
pub data GridLine { from: GridPoint, to: GridPoint } where from != to

pub fn at(x: Int, y: Int) -> Point { point(F64(x), F64(y)) }

pub fn GridPoint.point(self) -> Point { at(@x, @y) }

pub fn GridLine.line(self) -> Line { Line.through(@from.point(), @to.point()) }

// As a plan has it, with every digit.
pub fn typed(spot: Point) -> Text { "{spot.x},{spot.y}" }

pub fn is_near(a: F64, b: F64) -> Bool { (a - b).abs() < 0.000001 }

pub fn is_same_place(a: Point, b: Point) -> Bool { is_near(distance(a, b), 0.0) }

pub fn rectangle(left: Int, bottom: Int, right: Int, top: Int) -> List<Point> {
  [at(left, bottom), at(right, bottom), at(right, top), at(left, top)]
}
