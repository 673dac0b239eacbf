// Points and lines for tests, and the ways that a plan spells them.
import ../geometry { Line, Point, distance, point }
import ../wording { decimal }

pub type Coordinate = Int where -12 <= it <= 12

// Generated points are on a small grid, so that they often coincide or line up.
pub data GridPoint { x: Coordinate, y: Coordinate }
pub data GridLine { from: GridPoint, to: GridPoint } where from != to

pub fn at(x: Int, y: Int) -> Point { point(F64(x), F64(y)) }

pub fn GridPoint.point(self) -> Point { at(@x, @y) }

pub fn GridLine.line(self) -> Line { Line.through(@from.point(), @to.point()) }

// As a plan has it, with every digit.
pub fn typed(spot: Point) -> Text { "{spot.x},{spot.y}" }

// As the teacher reads it off --text.
pub fn rounded(spot: Point) -> Text { "{decimal(spot.x, 2)},{decimal(spot.y, 2)}" }

// The points as a plan has them, turned about 0,0 so that the x axis runs along `slant`.
pub fn slanted(slant: Point, spots: [(F64, F64)]) -> Text {
  spots.map(((x, y)) => typed(point(x, y).rotate(slant))).join(" ")
}

pub fn is_near(a: F64, b: F64) -> Bool { (a - b).abs() < 0.000001 }

pub fn is_same_place(a: Point, b: Point) -> Bool { is_near(distance(a, b), 0.0) }

pub fn rectangle(left: Int, bottom: Int, right: Int, top: Int) -> List<Point> {
  [at(left, bottom), at(right, bottom), at(right, top), at(left, top)]
}
