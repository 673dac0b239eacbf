// The sheet as it lies on the table, and all that has been cut from it.
import ./facet { Division, Facet, separate, total_share, whole_sheet }
import ./geometry { Line, Point }
import ./shape { Shape }

pub type Paper {
  // From the bottom up. The order only matters between facets that overlap.
  pub readonly facets: List<Facet>,
  pub readonly scraps: List<Facet> = [],
}
  claim total_share(@facets) + total_share(@scraps) == whole_sheet

pub fn Paper.new(sheet: Shape) -> Paper {
  Paper { facets: [Facet { shape: sheet, share: whole_sheet }] }
}

// The part of the table that scissors clear, through every layer.
pub type Cut = inside(List<Point>) | beyond(Line)

// Returns the new scraps. If the sheet falls apart, all but its largest piece are scraps too.
pub fn Paper.snip(edit self, cut: Cut) -> List<Facet> {
  claim total_share(@facets) + total_share(result) == total_share(old @facets)

  snipped = separate(@facets, @facets.map(facet => cut.divide(facet)))
  shaken = separate(snipped.staying, keep_largest_piece(snipped.staying))
  scraps = snipped.leaving + shaken.leaving
  @facets = shaken.staying
  @scraps += scraps
  scraps
}

fn Cut.divide(self, facet: Facet) -> Division {
  to_sheet = facet.placement.inverse()
  (stays, leaves) = match self {
    :inside(polygon) => facet.shape.cut(polygon.map(corner => to_sheet.apply(corner)))
    :beyond(line) => facet.shape.split(to_sheet.apply_to_line(line))
  }

  Division { stays, leaves }
}

fn keep_largest_piece(facets: [Facet]) -> List<Division> {
  pieces = shape.connected_groups(facets.map(facet => facet.shape))
  var divisions = facets.map(facet => Division { stays: Shape {}, leaves: facet.shape })
  if pieces.max_by(piece => piece.sum(i => facets[i].share)) is some(largest) {
    for i in largest {
      divisions[i] = Division { stays: facets[i].shape, leaves: Shape {} }
    }
  }

  divisions
}
