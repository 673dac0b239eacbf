import ./geometry { Segment }
import ./helpers { at, rectangle }

fn layer(left: Int, right: Int) -> Shape { Shape.inside(rectangle(left, 0, right, 1)) }

fn joint(first: Size, second: Size) -> Joint {
  Joint { first, second, along: Segment { from: at(0, 0), to: at(1, 0) } }
}

test "a lifted layer pulls along a chain of others, in whatever order they're listed" {
  pile = List.filled(4, layer(0, 1))
  expect travelers(pile, [:free, :free, :free, :lifted], [joint(1, 2), joint(2, 3)], :over)
    == [false, true, true, true]
}

test "the joint that rips is the one at the pinned layer" {
  pile = List.filled(3, layer(0, 1))
  expect travelers(pile, [:pinned, :free, :lifted], [joint(0, 1), joint(1, 2)], :over) fails :tear([
    Joint { first: 0, second: 1, .. },
  ])
}

test "a layer is only in the way if it overlaps, on the side that the flap swings to" {
  pile = [layer(0, 4), layer(0, 2), layer(2, 4)]
  expect travelers(pile, [:free, :lifted, :free], [], :over) == [false, true, false]
  expect travelers(pile, [:free, :lifted, :free], [], :behind) fails :cover([0])
  expect travelers(pile, [:lifted, :free, :free], [], :over) fails :cover([1, 2])
}
