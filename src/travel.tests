import ./geometry { Segment }
import ./testing/helpers { at, rectangle }

fn layer(left: Int, right: Int) -> Shape { Shape.inside(rectangle(left, 0, right, 1)) }

fn joint(first: Size, second: Size) -> Joint {
  Joint { first, second, along: Segment { from: at(0, 0), to: at(1, 0) } }
}

// Each layer is a panel of its own.
fn travel(layers: [Shape], holds: [Hold], joints: [Joint], direction: Direction) -> List<Bool> {
  travelers(layers, List.filled_by(layers.size, i => i), holds, joints, direction)
}

test "a lifted layer pulls along a chain of others, in whatever order they're listed" {
  pile = List.filled(4, layer(0, 1))
  expect travel(pile, [:free, :free, :free, :lifted], [joint(1, 2), joint(2, 3)], :over)
    == [false, true, true, true]
}

test "the joint that rips is the one at the pinned layer" {
  pile = List.filled(3, layer(0, 1))
  expect travel(pile, [:pinned, :free, :lifted], [joint(0, 1), joint(1, 2)], :over) fails :tear([
    Joint { first: 0, second: 1, .. },
  ])
}

test "a layer is only in the way if it overlaps, on the side that the flap swings to" {
  pile = [layer(0, 4), layer(0, 2), layer(2, 4)]
  expect travel(pile, [:free, :lifted, :free], [], :over) == [false, true, false]
  expect travel(pile, [:free, :lifted, :free], [], :behind) fails :cover([0])
  expect travel(pile, [:lifted, :free, :free], [], :over) fails :cover([1, 2])
}

test "a layer is caught even if it's under the flap in one place and over it in another" {
  pile = [layer(0, 1), layer(0, 4), layer(3, 4)]
  expect travel(pile, [:free, :free, :lifted], [joint(0, 2)], each(Direction.all))
    == [true, true, true]
}

test "a layer that's listed between two of the flap's isn't caught unless it overlaps both" {
  pile = [layer(0, 1), layer(1, 4), layer(0, 4)]
  expect travel(pile, [:free, :free, :lifted], [joint(0, 2)], :over) == [true, false, true]
  expect travel(pile, [:free, :free, :lifted], [joint(0, 2)], :behind) fails :cover([1])
}

test "a caught layer brings what it's joined to, which catches more" {
  holds = List.filled(6, Hold.free) + [Hold.lifted]
  expect travel(List.filled(7, layer(0, 1)), holds, [joint(1, 3), joint(2, 5), joint(4, 6)], :over)
    == [false, true, true, true, true, true, true]
}

test "a caught layer blocks the flap if it's pinned, and tears if it's joined to a pinned one" {
  pile = List.filled(4, layer(0, 1))
  expect travel(pile, [:free, :free, :pinned, :lifted], [joint(0, 3)], :over) fails :cover([2])
  expect travel(
    pile,
    [:pinned, :free, :free, :lifted],
    [joint(0, 2), joint(1, 3)],
    :over,
  ) fails :tear([Joint { first: 0, second: 2, .. }])
}

test "a covering layer is blamed, and a caught one isn't" {
  pile = List.filled(4, layer(0, 1))
  expect travel(pile, [:free, :free, :lifted, :free], [joint(0, 2)], :over) fails :cover([3])
}

test "a panel is caught as one layer, and held down as one" {
  // Its left half is over the flap, and its right half is under it.
  pile = [layer(0, 1), layer(0, 2), layer(2, 4), layer(3, 4)]
  (panels, joints) = ([0, 1, 1, 3], [joint(0, 3), joint(1, 2)])
  expect travelers(pile, panels, [:free, :free, :free, :lifted], joints, each(Direction.all))
    == [true, true, true, true]
  expect travelers(pile, panels, [:free, :free, :pinned, :lifted], joints, :over) fails :cover([1])
}
