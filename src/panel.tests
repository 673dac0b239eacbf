import ./testing/helpers { rectangle }

fn strips(spans: [(Int, Int)]) -> List<Shape> {
  spans.map(((left, right)) => Shape.inside(rectangle(left, 0, right, 1)))
}

test "a panel's pieces are brought together, unless it's both over and under another" {
  expect gathered([0, 1, 2], strips([(0, 2), (0, 1), (2, 4)]), [0, 1, 0]) == [0, 2, 1]
  expect gathered([0, 1, 2], strips([(0, 2), (3, 4), (2, 4)]), [0, 1, 0]) == [1, 0, 2]
  expect gathered([0, 1, 2], strips([(0, 2), (0, 4), (2, 4)]), [0, 1, 0]) == [0, 1, 2]
}

type Place = Int where 0 <= it < 6

test "gathering keeps the order of any pieces that overlap" (layers: [(Place, Place); 8]) {
  pieces = strips(layers.map(((left, _)) => (left, left + 2)))
  positions = List.filled_by(8, i => i)
  order = gathered(positions, pieces, layers.map(((_, panel)) => Int(panel)))
  expect order.sorted() == positions
  for rank, upper in order {
    expect order[..rank].all(lower => lower < upper or not pieces[lower].overlaps(pieces[upper]))
  }
}
