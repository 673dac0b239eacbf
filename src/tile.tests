import ./testing/helpers { GridLine, at, is_near }

fn box(left: Int, bottom: Int, right: Int, top: Int) -> Tile {
  Tile.filling(Bounds { low: at(left, bottom), high: at(right, top) })
}

test "a split puts each part on its own side, and loses nothing" (cut: GridLine) {
  line = cut.line()
  (near, beyond) = box(-8, -8, 8, 8).split(line)
  expect is_near((near?.area() else 0.0) + (beyond?.area() else 0.0), 256.0)
  if near is some(part) {
    expect part.corners.all(corner => line.height(corner) <= tolerance)
  }

  if beyond is some(part) {
    expect part.corners.all(corner => line.height(corner) >= -tolerance)
  }
}

test "a line that rounding has pushed off an edge shaves no sliver" {
  line = Line.through(point(0.0, 3.999999999), point(4.0, 4.000000001))
  expect box(0, 0, 4, 4).split(line) is (some(_), none)
}

test "tiles that only touch don't overlap" {
  expect box(0, 0, 4, 4).overlaps(box(0, 0, 4, 4))
  expect box(0, 1, 4, 2).overlaps(box(1, 0, 2, 4))
  expect not box(0, 0, 4, 4).overlaps(box(4, 0, 8, 4))
  expect not box(0, 0, 4, 4).overlaps(box(4, 4, 8, 8))
}

test "a mirrored tile still has its inside" {
  tile = box(1, 0, 3, 2).placed(Placement {}.reflected(Line.through(at(0, 0), at(0, 1))))
  expect tile.area() == 4.0
  expect tile.contains(at(-2, 1)) and tile.contains(at(-3, 0)) and not tile.contains(at(2, 1))
}

test "dicing leaves alone the parts that a segment doesn't reach" {
  across = Segment { from: at(2, -1), to: at(2, 5) }
  from_the_left = Segment { from: at(-1, 2), to: at(1, 2) }
  expect box(0, 0, 4, 4).diced([across, from_the_left]).map(part => part.area()) == [8.0, 4.0, 4.0]
}
