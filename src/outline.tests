import ./geometry { polar }
import ./testing/helpers { GridPoint, is_near, rectangle }
import ./tile { signed_area }

fn square() -> Shape { Shape.inside(rectangle(-8, -8, 8, 8)) }

test "a frame has two loops of four corners, and a notched square one of eight" {
  expect loops(square().cut(rectangle(-1, -1, 1, 1)).0).map(corners => corners.size) == [4, 4]
  expect loops(square().cut(rectangle(-1, -1, 1, 9)).0).map(corners => corners.size) == [8]
}

test "the loops enclose the shape's area" (first: [GridPoint; 5], second: [GridPoint; 4]) {
  var region = square()
  region = region.cut(first.map(corner => corner.point())).0
  region = region.cut(second.map(corner => corner.point())).0
  expect is_near(loops(region).sum(corners => signed_area(corners)), region.area())
}

// Looks through every edge that's left for the one that comes next.
fn plain_loops(region: Shape) -> List<List<Point>> {
  var unused = open_edges(region), found = List<List<Point>>()
  while unused.pop() is some(first) {
    var corners: List<Point> = [first.from], tip = first.to
    while unused.find_min_by(edge => distance(edge.from, tip)) is some(next)
        and distance(unused[next].from, tip) < distance(first.from, tip) {
      corners.push(tip)
      tip = unused.swap_remove(next).to
    }

    found.push(turning_corners(corners))
  }

  found.filter(corners => corners.size >= 3)
}

test "the loops are those of a plain search, in its order, even where holes touch" (
  snips: [[GridPoint; 4]; 2],
  punches: [GridPoint; 5],
) {
  var region = square()
  for corners in snips { region = region.cut(corners.map(corner => corner.point())).0 }
  for center in punches {
    region = region.cut(List.filled_by(12, i => center.point() + polar(1.0, 30.0 * F64(i)))).0
  }

  expect loops(region) == plain_loops(region)
}
