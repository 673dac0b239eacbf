import ./helpers { GridPoint, at, is_near, rectangle }

fn square() -> Paper { Paper(Shape.inside(rectangle(-5, -5, 5, 5))) }

fn percents(facets: [Facet]) -> List<Int> { facets.map(facet => facet.share * 100 / whole_sheet) }

test "a hole leaves one facet and one scrap" {
  var paper = square()
  expect percents(paper.snip(:inside(rectangle(0, 0, 2, 2)))) == [4]
  expect percents(paper.facets) == [96] and percents(paper.scraps) == [4]
}

test "a piece that's cut loose is a scrap" {
  var paper = square()
  expect percents(paper.snip(:inside(rectangle(2, -9, 3, 9)))) == [10, 20]
  expect percents(paper.facets) == [70]
}

test "a straight cut takes the side that it's told to, even if that's the larger" {
  var paper = square()
  expect percents(paper.snip(:beyond(Line.through(at(0, -4), at(1, -4))))) == [90]
}

test "each share matches its piece's area" (cuts: [[GridPoint; 4]; 3]) {
  var paper = square()
  for corners in cuts {
    _ = paper.snip(:inside(corners.map(corner => corner.point())))
  }

  for piece in paper.facets + paper.scraps {
    expect is_near(F64(piece.share) / F64(whole_sheet) * 100.0, piece.shape.area())
  }
}
