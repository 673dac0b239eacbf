// Finds what the teacher's rounded snip means on the paper. A trim's line is in nudging.stet.
import ../facet { Facet }
import ../geometry { Point, Segment, distance, point, tolerance }
import ../tile { sides, signed_area }
import ./margins { hair }
import ./snapping { outlines }

// Lays a cut on the corners and edges that it all but reaches. Left a hair short, it would leave a
// thread of paper. If several are that near, it goes to the outermost, to clear every layer.
pub fn snap_cut(typed: [Point], facets: [Facet]) -> List<Point> {
  loops = outlines(facets)
  (landmarks, edges) = (loops.flat_map(points => points), loops.flat_map(points => sides(points)))
  blades = sides(typed)
  if blades.is_empty() { return copy typed }

  side = if signed_area(typed) > 0.0 { -1.0 } else { 1.0 }
  var cut = List<Point>()
  for i, blade in blades {
    outward = blade.line().normal * side
    away = outward + blades[(i + blades.size - 1) % blades.size].line().normal * side
    start = farthest_out(blade.from, away, landmarks) else blade.from
    cut.push(out_to_edge(blade.from, start, away, edges))
    for corner in passed(blade, outward, landmarks) {
      cut.push(out_to_edge(blade.nearest(corner), corner, outward, edges))
    }
  }

  cut
}

// Takes a point of the cut on from `start`, but never more than a hair from where it was typed.
fn out_to_edge(typed: Point, start: Point, outward: Point, edges: [Segment]) -> Point {
  near = edges.filter(edge => distance(edge.nearest(typed), typed) <= hair)
  var at = farthest_out(typed, outward, near.map(edge => edge.nearest(start))) else start

  // At the stack's rim, it goes past every layer, so that a cut that's flush with it shaves none.
  rims = near.map(edge => edge.line())
  var inward = point(0.0, 0.0)
  for rim in rims { inward += rim.normal }
  if rims.any(rim => rim.normal.dot(inward) <= tolerance) { return at }

  for rim in rims {
    if rim.height(at) > tolerance and distance(rim.nearest(at), typed) <= hair {
      at = rim.nearest(at)
    }
  }

  at
}

// The farthest out of the places that are within a hair of the point.
fn farthest_out(at: Point, outward: Point, places: [Point]) -> Point? {
  places.filter(place => distance(place, at) <= hair).max_by(place => place.dot(outward))
}

// The corners that a blade all but runs through between its ends, in order.
fn passed(blade: Segment, outward: Point, landmarks: [Point]) -> List<Point> {
  near = landmarks.filter(at => {
    hair < blade.progress(at) < blade.length() - hair and distance(blade.nearest(at), at) <= hair
  })

  var found = List<Point>()
  for at in near.sorted_by(at => blade.progress(at)) {
    if edit found.last() is some(last) and distance(last, at) <= hair {
      if at.dot(outward) > last.dot(outward) { last = at }
    } else {
      found.push(at)
    }
  }

  found
}
