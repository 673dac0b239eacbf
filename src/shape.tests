import random
import ./geometry { polar, tolerance }
import ./testing/helpers { GridPoint, at, is_near, rectangle }

fn square() -> Shape { Shape.inside(rectangle(-8, -8, 8, 8)) }

test "a concave polygon encloses the same region in either direction" {
  corners = [at(0, 0), at(4, 0), at(4, 1), at(1, 1), at(1, 4), at(0, 4)]
  expect Shape.inside(corners).area() == 7.0
  expect Shape.inside(corners.reversed()).area() == 7.0
}

test "a hole leaves one piece, and a cut right across leaves two" {
  (frame, hole) = square().cut(rectangle(-1, -1, 1, 1))
  expect frame.area() == 252.0 and hole.area() == 4.0
  expect frame.pieces().size == 1 and not frame.overlaps(hole)
  expect square().cut(rectangle(-1, -9, 1, 9)).0.pieces().size == 2
}

test "parts that meet at a point are separate pieces" {
  expect Shape.inside([at(0, 0), at(4, 4), at(4, 0), at(0, 4)]).pieces().size == 2
}

test "a line across both arms of a U leaves two pieces beyond it" {
  (base, arms) = square().cut(rectangle(-2, 0, 2, 9)).0.split(Line.through(at(0, 4), at(1, 4)))
  expect base.pieces().size == 1 and arms.pieces().size == 2
  expect joints([base, arms]).sum(joint => joint.along.length()) == 12.0
}

// Counts the turns that the polygon makes around a point, by adding up angles.
fn turns_around(polygon: [Point], center: Point) -> F64 {
  sides(polygon).sum(side => {
    (a, b) = (side.from - center, side.to - center)
    a.cross(b).atan2(a.dot(b)).to_degrees() / 360.0
  })
}

test "any polygon parts a shape into what it winds around and the rest" (
  corners: [GridPoint; 6],
  probe: GridPoint,
) {
  polygon = corners.map(corner => corner.point())
  (outside, inside) = square().cut(polygon)
  expect is_near(outside.area() + inside.area(), 256.0)

  spot = probe.point() * 0.6 + geometry.point(0.0314159, 0.0271828)  // This is on no side.
  expect inside.contains(spot) == (turns_around(polygon, spot).abs() > 0.5)
  expect outside.contains(spot) != inside.contains(spot)
}

test "the stretches that segments share are those that trying every pair finds" (seed: u64) {
  // They're of every length, along a few lines, with their ends about as far off as is allowed.
  var rng = random.new(seed), segments = List<Segment>()
  for _ in 0..4 {
    through = polar([0.0, 10.0, 100_000.0][rng.below(3)], 360.0 * rng.float())
    along = polar(1.0, [0.0, 90.0, 360.0 * rng.float()][rng.below(3)])
    for _ in 0..15 {
      (start, length) = (rng.float(), 10.0.pow(7.5 * rng.float() - 5.5))
      ends = [start, start + length * [1.0, -1.0][rng.below(2)]].map(place => {
        through + along * place + along.perpendicular() * (tolerance * (rng.float() - 0.5) * 1.5)
      })

      segments.push(Segment { from: ends[0], to: ends[1] })
    }
  }

  var expected = List<Joint>()
  for second, other in segments {
    for first, one in segments[..second] {
      if one.shared_with(other) is some(along) { expected.push(Joint { first, second, along }) }
    }
  }

  expect shared_stretches(segments).sorted_by(joint => (joint.second, joint.first)) == expected
}
