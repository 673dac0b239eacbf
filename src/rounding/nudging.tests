import ../geometry { point }

// In ten-thousandths of a millimeter.
type Hair = Int where -99 <= it <= 99

test "a settled line has no sliver of a nearby corner beyond it" (
  hairs: List<(i8, Hair)>,
  lifted: u8,
  degrees: u8,
) {
  slant = geometry.polar(1.0, F64(degrees))
  near = hairs.map(((along, aside)) => point(F64(aside) / 10_000.0, F64(along)).rotate(slant))
  from = point(F64(lifted) + 0.1, 0.0).rotate(slant)
  path = Segment { from, to: -from }
  settled = settle(Line { normal: slant, offset: 0.0 }, path, near, near, on_paper: near)
  expect near.all(corner => settled.height(corner) <= geometry.tolerance)
  expect settled.height(from) > 0.0 and distance(settled.reflect(from), -from) <= 0.1
}
