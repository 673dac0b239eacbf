// Finds which spot of a layer the teacher's rounded mark means.
import ../facet { Facet }
import ../geometry { Point, distance }
import ../pile { Contact }
import ../tile { sides }
import ./margins { hair, mark_reach }
import ./snapping { corners, outlines }

// Puts a place on a corner or an edge that it all but reaches, but never off the layer. The
// layer's own come first, since rounding may have left another's a hair inside them.
pub fn snap_mark(place: Point, layer: Contact, stack: [Facet]) -> Point {
  near = stack.filter(facet => {
    not facet.shape.within(mark_reach, of: facet.placement.inverse().apply(place)).is_empty()
  })

  nearest_on(layer, place, corners([layer.facet]))
    else nearest_on(layer, place, corners(near))
    else nearest_on(layer, place, along_edges([layer.facet], place))
    else nearest_on(layer, place, along_edges(near, place))
    else onto(layer, place)
}

// The layer may fall a hair short of the place. Then this is its corner there, or else its edge.
fn onto(layer: Contact, place: Point) -> Point {
  if layer.near.contains(place) { return place }

  corners([layer.facet]).filter(at => distance(at, place) <= hair).min_by(at => distance(at, place))
    else along_edges([layer.facet], place).min_by(at => distance(at, place))
    else place
}

fn nearest_on(layer: Contact, place: Point, choices: [Point]) -> Point? {
  choices
    .filter(at => distance(at, place) <= mark_reach and layer.near.contains(at))
    .min_by(at => distance(at, place))
}

// The point of each edge that's nearest to the place.
fn along_edges(facets: [Facet], place: Point) -> List<Point> {
  outlines(facets).flat_map(points => sides(points)).map(edge => edge.nearest(place))
}
