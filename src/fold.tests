import ./testing/helpers { at, rectangle }

fn carry(from: Point, to: Point, grip: Grip = :everything) -> Fold {
  Fold { axis: Line.between(from, to), from, grip }
}

// Makes the folds in an 8 by 8 square, and returns the area of each facet that the last one moves.
fn moved(folds: [Fold], notch: List<Point> = []) -> List<F64> {
  var paper = Paper(shape.Shape.inside(rectangle(-4, -4, 4, 4)).cut(notch).0), flap = List<Facet>()
  for i, fold in folds { flap = fold.make(edit paper, i + 1).flap }
  flap.map(facet => facet.shape.area().round_to(3))
}

fn book() -> Fold { carry(at(-4, 0), at(4, 0)) }

test "one page's corner folds alone, but not through the page under it" {
  dog_ear = carry(at(4, 4), at(2, 2), :layers(:top, 1))
  expect moved([book(), dog_ear]) == [2.0]
  expect moved([book(), Fold { ..dog_ear, direction: :behind }]) fails :blocked([_])
  expect moved([book(), Fold { ..dog_ear, grip: :layers(:bottom, 1) }]) fails :blocked([_])
  expect moved([book(), Fold { ..dog_ear, grip: :flap(:bottom), direction: :behind }]) == [2.0]
}

test "at the spine, one page would tear, and a flap takes both" {
  expect moved([book(), carry(at(0, 4), at(2, 2), :layers(:top, 1))]) fails :would_tear([_], [_])
  expect moved([book(), carry(at(0, 4), at(2, 2), :flap(:top))]) == [2.0, 2.0]
}

test "a page turns on the spine" {
  expect moved([book(), carry(at(4, 0), at(-4, 0), :layers(:top, 1))]) == [32.0]
}

test "of four flaps that meet at the center, only the one toward the line is lifted" {
  corners = rectangle(-4, -4, 4, 4).map(corner => carry(corner, at(0, 0)))
  expect moved(corners + [carry(at(0, 0), at(2, 2), :layers(:top, 1))]) == [2.0]
}

test "two doors that meet at the point are one layer" {
  doors = [carry(at(-4, 0), at(0, 0)), carry(at(4, 0), at(0, 0))]
  expect moved(doors + [carry(at(0, 4), at(0, 2), :layers(:top, 2))]) == [4.0, 2.0, 2.0]
  expect moved(doors + [carry(at(0, 4), at(0, 2), :layers(:top, 3))]) fails :too_few_layers(2)
}

test "a notch lets one tab fold without the other" {
  notch = rectangle(-1, 0, 1, 5)
  expect moved([carry(at(3, 4), at(3, 0), :flap(:top))], notch) == [6.0]
  expect moved([carry(at(3, 4), at(3, 0))], notch) == [6.0, 6.0]
}

test "a fold needs paper to lift and paper to leave" {
  expect moved([carry(at(5, 0), at(3, 0))]) fails :line_misses
  expect moved([carry(at(3, 0), at(5, 0))]) fails :line_misses
  expect moved([carry(at(5, 0), at(0, 0), :flap(:top))]) fails :too_few_layers(0)
}
