// The flat pieces of a sheet, and how they divide without losing any of it.
import ./geometry { Line, Placement, Point }
import ./shape { Shape }

// Shares of the sheet are whole numbers so that they add up exactly, as areas wouldn't.
pub const whole_sheet = 1_000_000_000_000

pub type Share = Int where 0 <= it <= whole_sheet

pub type Face = front | back

pub table Face.opposite(self) -> Face {
  :front => :back
  :back  => :front
}

// A connected piece of the sheet with no crease across it.
pub data Facet {
  shape: Shape,  // where it is in the opened sheet
  share: Share,
  placement: Placement = Placement {},  // takes it from there to where it lies on the table
  face: Face = :front,                  // the side that's up
  folds: List<Int> = [],                // the steps whose folds have moved it
}

pub fn Facet.on_table(self) -> Shape { @shape.placed(@placement) }

pub fn table_corners(facets: [Facet]) -> List<Point> {
  facets.flat_map(facet => facet.on_table().corners())
}

pub fn Facet.turned_over(self, axis: Line) -> Facet {
  Facet { ..self, placement: @placement.reflected(axis), face: @face.opposite() }
}

pub fn Facet.moved_by(self, step: Int) -> Facet { Facet { ..self, folds: @folds + [step] } }

pub spec fn total_share(facets: [Facet]) -> Int { facets.sum(facet => facet.share) }

// What a fold or a snip does to one facet's shape. Either part may be empty.
pub data Division { stays: Shape, leaves: Shape }

pub data Parted { staying: List<Facet> = [], leaving: List<Facet> = [] }

// All that there is to know of a facet but its share: which paper it is, and how it lies.
pub spec data Lie { shape: Shape, placement: Placement, face: Face }

pub spec fn Facet.lie(self) -> Lie { Lie { shape: @shape, placement: @placement, face: @face } }

pub spec fn lies(facets: [Facet]) -> [Lie] { facets.map(facet => facet.lie()) }

// Each piece of the shape, lying as this facet does.
spec fn Facet.lies_of(self, region: Shape) -> [Lie] {
  region.pieces().map(shape => Lie { shape, placement: @placement, face: @face })
}

spec fn Facet.staying(self, division: Division) -> [Lie] {
  if division.leaves.is_empty() { return [@lie()] }
  if division.stays.is_empty() { [] } else { @lies_of(division.stays) }
}

spec fn Facet.leaving(self, division: Division) -> [Lie] {
  if division.leaves.is_empty() { return [] }
  if division.stays.is_empty() { [@lie()] } else { @lies_of(division.leaves) }
}

// Whether these are just the parts that stay and the parts that leave, each in the stack's order.
pub spec fn is_parted(
  facets: [Facet],
  divisions: [Division],
  staying: [Facet],
  leaving: [Facet],
) -> Bool {
  positions = range_list(0, facets.size)
  facets.size <= divisions.size
    and identical(lies(staying), positions.flat_map(i => facets[i].staying(divisions[i])))
    and identical(lies(leaving), positions.flat_map(i => facets[i].leaving(divisions[i])))
}

// Divides each facet, and keeps the parts in the order of the facets that they came from.
pub fn separate(facets: [Facet], divisions: [Division]) -> Parted {
  require divisions.size == facets.size
  claim total_share(result.staying) + total_share(result.leaving) == total_share(facets)
  claim is_parted(facets, divisions, result.staying, result.leaving)

  var all = Parted {}
  for i, facet in facets {
    invariant total_share(all.staying) + total_share(all.leaving) == total_share(facets[..i])
    invariant is_parted(facets[..i], divisions, all.staying, all.leaving)

    parts = facet.divided(divisions[i])
    all.staying += parts.staying
    all.leaving += parts.leaving
  }

  all
}

fn Facet.divided(self, division: Division) -> Parted {
  claim total_share(result.staying) + total_share(result.leaving) == @share
  claim identical(lies(result.staying), @staying(division))
  claim identical(lies(result.leaving), @leaving(division))

  if division.leaves.is_empty() { return Parted { staying: [self] } }
  if division.stays.is_empty() { return Parted { leaving: [self] } }

  kept = portion(@share, division.stays.area(), division.leaves.area())
  Parted {
    staying: Facet { ..self, shape: division.stays, share: kept }.pieces(),
    leaving: Facet { ..self, shape: division.leaves, share: @share - kept }.pieces(),
  }
}

// A facet for each piece that the shape has fallen into.
fn Facet.pieces(self) -> List<Facet> {
  claim total_share(result) == @share
  claim identical(lies(result), @lies_of(@shape))

  var shapes = @shape.pieces()
  var facets = List<Facet>()
  var share_left = @share
  var area_left = @shape.area()
  last = shapes.pop() else panic("a facet isn't empty")
  for i, shape in shapes {
    invariant identical(lies(facets), @lies_of(@shape)[..i])
    invariant total_share(facets) + share_left == @share

    area_left -= shape.area()
    share = portion(share_left, shape.area(), area_left)
    facets.push(Facet { ..self, shape, share })
    share_left -= share
  }

  facets + [Facet { ..self, shape: last, share: share_left }]
}

// How much of a share goes with `area`, when the rest goes with `other_area`.
fn portion(share: Share, area: F64, other_area: F64) -> Share {
  claim result <= share

  // Rounding can give a speck an area just below zero, which counts as none.
  (F64(share) * area / (area + other_area)).round().to_int_clamped(0, share)
}
