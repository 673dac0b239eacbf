import ./testing/helpers { GridLine, GridPoint, at, is_near, is_same_place }

test "beyond a line is on its left" {
  expect Line.through(at(0, 1), at(5, 1)).height(at(2, 4)) == 3.0
}

test "the line between two points reflects one onto the other" (ends: GridLine) {
  line = Line.between(ends.from.point(), ends.to.point())
  expect line.height(ends.from.point()) > 0.0
  expect is_same_place(line.reflect(ends.from.point()), ends.to.point())
}

test "a placement follows its reflections, and its inverse undoes them" (
  mirrors: [GridLine; 3],
  start: GridPoint,
  ruler: GridLine,
) {
  var placement = Placement {}, moved = start.point()
  for mirror in mirrors {
    placement = placement.reflected(mirror.line())
    moved = mirror.line().reflect(moved)
  }

  expect placement.is_mirrored()
  expect is_same_place(placement.apply(start.point()), moved)
  expect is_same_place(placement.inverse().apply(moved), start.point())
  expect is_near(
    placement.apply_to_line(ruler.line()).height(moved),
    ruler.line().height(start.point()),
  )
}

test "segments share a stretch only if they run together" {
  base = Segment { from: at(0, 0), to: at(8, 0) }
  expect base.shared_with(Segment { from: at(9, 0), to: at(6, 0) })
    == Segment { from: at(6, 0), to: at(8, 0) }
  expect base.shared_with(Segment { from: at(8, 0), to: at(9, 0) }) is none
  expect base.shared_with(Segment { from: at(0, 1), to: at(8, 1) }) is none
  expect base.shared_with(Segment { from: at(0, 0), to: at(8, 1) }) is none
}

test "the sweep finds the same pairs as trying them all" (diagonals: List<GridLine>) {
  boxes = diagonals.first_items(30).map(ends => Bounds.around([ends.from.point(), ends.to.point()]))
  var expected = List<(Int, Int)>()
  for i in 0..boxes.size {
    for j in i + 1..boxes.size {
      if boxes[i].touches(boxes[j]) { expected.push((i, j)) }
    }
  }

  expect touching_pairs(boxes).sorted() == expected
}
