import ./refusal { Refusal }
import ./testing/helpers { GridPoint, at, is_near, rectangle }

fn square() -> Paper { Paper(Shape.inside(rectangle(-5, -5, 5, 5))) }

fn percents(facets: [Facet]) -> List<Int> { facets.map(facet => facet.share * 100 / whole_sheet) }

test "a hole leaves one facet and one scrap" {
  var paper = square()
  expect percents(paper.snip(:inside(rectangle(0, 0, 2, 2))).scraps()) == [4]
  expect percents(paper.facets) == [96] and percents(paper.scraps) == [4]
}

test "a piece that's cut loose is a scrap" {
  var paper = square()
  expect percents(paper.snip(:inside(rectangle(2, -9, 3, 9))).scraps()) == [10, 20]
  expect percents(paper.facets) == [70]
}

test "a straight cut takes the side that it's told to, even if that's the larger" {
  var paper = square()
  expect percents(paper.snip(:beyond(Line.through(at(0, -4), at(1, -4)))).scraps()) == [90]
}

test "each share matches its piece's area" (cuts: [[GridPoint; 4]; 3]) {
  var paper = square()
  for corners in cuts {
    _ = paper.snip(:inside(corners.map(corner => corner.point())))
  }

  for piece in paper.facets + paper.scraps {
    expect is_near(F64(piece.share) / F64(whole_sheet) * 100.0, piece.shape.area())
  }
}

// Folds all that's to the left of x.
fn Paper.fold_left(edit self, step: Int, x: Int, direction: Direction) {
  axis = Line.through(at(x, 0), at(x, 1))
  _ = @fold(step, axis, direction, Cut.beyond(axis).divide(@facets))
}

fn Paper.layers(self) -> Text {
  @facets.map(facet => "{facet.shape.area()} {facet.face.name}").join(", ")
}

test "folded layers land in reverse order, over or behind the rest" {
  var paper = square()
  paper.fold_left(step: 1, x: -1, direction: :over)
  expect paper.layers() == "60 front, 40 back"

  var other = copy paper
  paper.fold_left(step: 2, x: 0, direction: :over)
  other.fold_left(step: 2, x: 0, direction: :behind)
  expect paper.layers() == "50 front, 30 back, 10 front, 10 back"
  expect other.layers() == "10 front, 10 back, 50 front, 30 back"
}

test "a fold opens behind once the stack has been flipped" {
  var paper = square()
  paper.fold_left(step: 1, x: -1, direction: :over)
  _ = paper.flip(Line.through(at(0, 0), at(0, 1)))
  expect paper.layers() == "40 front, 60 back"
  expect paper.unfold()?.direction == :behind
  expect paper.facets.all(facet => facet.face == :back)
  expect paper.facets[0].on_table().contains(at(5, 5))
  expect paper.unfold() is none
}

test "a snip goes through every layer" {
  var paper = square()
  paper.fold_left(step: 1, x: 0, direction: :over)
  expect percents(paper.snip(:inside(rectangle(1, 1, 2, 3))).scraps()) == [2, 2]
}

fn Paper.fold_beyond(edit self, step: Int, from: Point, to: Point) {
  axis = Line.through(from, to)
  _ = @fold(step, axis, :over, Cut.beyond(axis).divide(@facets))
}

// The left door is 2 wide, and the right one's crease is at x.
fn doors(x: Int) -> Paper {
  var paper = square()
  paper.fold_left(step: 1, x: -3, direction: :over)
  paper.fold_beyond(2, at(x, 1), at(x, 0))
  paper
}

test "the first of two doors opens alone, and then only the second is closed" {
  var paper = doors(2)
  expect paper.open(step: 3, made_by: 1)?.direction == :over
  expect paper.layers() == "50 front, 30 back, 20 front"
  expect paper.open(step: 4, made_by: 1) is none
  expect paper.unfold() is some(motion) and percents(motion.flap) == [30]
  expect paper.unfold() is none
}

test "a door doesn't open through the one that covers it" {
  var paper = doors(1)
  expect paper.open(step: 3, made_by: 1) fails Refusal.blocked([_])
  expect paper == doors(1)
}

test "a fold doesn't open once a corner has been folded across its crease" {
  var paper = square()
  paper.fold_left(step: 1, x: 0, direction: :over)
  paper.fold_beyond(2, at(0, 3), at(2, 5))
  expect paper.open(step: 3, made_by: 1) fails Refusal.would_tear([_], [_])
}
