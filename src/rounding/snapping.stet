// Finds the corners that the teacher's rounded points mean.
import ../facet { Facet }
import ../geometry { Point, Segment, distance }
import ../outline
import ./margins { hair, snap_distance }

pub fn outlines(facets: [Facet]) -> List<List<Point>> {
  facets.flat_map(facet => outline.loops(facet.on_table()))
}

pub fn corners(facets: [Facet]) -> List<Point> { outlines(facets).flat_map(points => points) }

pub fn snap(typed: Point, landmarks: [Point]) -> Point {
  // A point only moves to a corner within 0.01 mm, and always does if there is one.
  claim if landmarks.any(landmark => distance(landmark, typed) <= 0.01) {
    distance(result, typed) <= 0.01 and any landmark in landmarks { identical(result, landmark) }
  } else {
    identical(result, typed)
  }

  landmarks
      .filter(landmark => distance(landmark, typed) <= snap_distance)
      .min_by(landmark => distance(landmark, typed))
    else typed
}

// Snaps the two points that give a line. If they're close together and only one is at a corner,
// moving just that one would swing the line off course, so the other goes along with it.
pub fn snap_ends(typed: Segment, landmarks: [Point]) -> Segment {
  snapped = Segment { from: snap(typed.from, landmarks), to: snap(typed.to, landmarks) }
  if landmarks.has(snapped.from) and landmarks.has(snapped.to) { return snapped }

  turn = distance(snapped.line().normal, typed.line().normal)
  if landmarks.all(at => turn * distance(at, typed.from) <= hair / 2.0) { return snapped }

  shift = (snapped.from - typed.from) + (snapped.to - typed.to)
  Segment { from: typed.from + shift, to: typed.to + shift }
}
