import ../geometry { point }
import ../testing/helpers { at }

test "a point means the nearest corner, but only within 0.01 mm" {
  landmarks = [point(0.0, 0.008), point(0.005, 0.0), point(-0.009, 0.0)]
  expect snap(at(0, 0), landmarks) == landmarks[1]
  expect snap(point(0.0151, 0.0), landmarks) == point(0.0151, 0.0)
}

// In ten-thousandths of a millimeter.
type Hair = Int where -99 <= it <= 99

test "a settled line has no sliver of a nearby corner beyond it" (
  hairs: List<(i8, Hair)>,
  lifted: u8,
  degrees: u8,
) {
  slant = geometry.polar(1.0, F64(degrees))
  near = hairs.map(((along, aside)) => point(F64(aside) / 10_000.0, F64(along)).rotate(slant))
  from = point(F64(lifted) + 0.1, 0.0).rotate(slant)
  path = Segment { from, to: -from }
  settled = settle(Line { normal: slant, offset: 0.0 }, path, near, near, on_paper: near)
  expect near.all(corner => settled.height(corner) <= geometry.tolerance)
  expect settled.height(from) > 0.0 and distance(settled.reflect(from), -from) <= 0.1
}
