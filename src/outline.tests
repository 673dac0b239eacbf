import ./helpers { GridPoint, is_near, rectangle }
import ./tile { signed_area }

fn square() -> Shape { Shape.inside(rectangle(-8, -8, 8, 8)) }

test "a frame has two loops of four corners, and a notched square one of eight" {
  expect loops(square().cut(rectangle(-1, -1, 1, 1)).0).map(corners => corners.size) == [4, 4]
  expect loops(square().cut(rectangle(-1, -1, 1, 9)).0).map(corners => corners.size) == [8]
}

test "the loops enclose the shape's area" (first: [GridPoint; 5], second: [GridPoint; 4]) {
  var region = square()
  region = region.cut(first.map(corner => corner.point())).0
  region = region.cut(second.map(corner => corner.point())).0
  expect is_near(loops(region).sum(corners => signed_area(corners)), region.area())
}
