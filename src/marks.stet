// Named spots of the paper. A mark is kept as a place in the opened sheet, as a pencil dot is, and
// the paper knows nothing of it.
import ./facet { Facet }
import ./geometry { Point, Segment, distance, tolerance }
import ./pile { is_same_spot }
import ./plan { Ends, Marking }
import ./refusal { Refusal }
import ./rounding/margins { mark_reach }
import ./rounding/snapping { corners, snap }
import ./rounding/spots { snap_mark }
import ./shape { Shape }
import ./words { Place, smallest_length }

// Paper can touch itself at a point without being joined there. So `inward` points from `spot`
// into the paper, and says which side the mark is on.
pub type Mark {
  pub readonly name: Text,
  pub readonly steps_before: Int,
  pub readonly spot: Point,
  inward: Point,
}

// The position of the facet that the mark is on. It's none if the mark has been cut off.
pub fn Mark.holder(self, stack: [Facet]) -> Int? {
  near = stack.map(facet => facet.shape.within(mark_reach, of: @spot))
  gaps = near.map(part => part.distance_to(@spot))
  least = try gaps.min_by(gap => gap)
  List
    .filled_by(stack.size, i => i)
    .filter(i => not near[i].is_empty() and gaps[i] <= least + tolerance)
    .max_by(i => @alignment(near[i]))
}

// How nearly the paper runs inward from the spot.
fn Mark.alignment(self, near: Shape) -> F64 {
  arms = near.corners().map(corner => corner - @spot).filter(arm => arm.length() > tolerance)
  arms.map(arm => arm.dot(@inward) / arm.length()).max_by(part => part) else -F64.infinity()
}

// Where it lies on the table.
pub fn Mark.position(self, stack: [Facet]) -> Point? {
  stack[try @holder(stack)].placement.apply(@spot)
}

// Whether other paper lies over the mark, which is at that place.
pub fn Mark.is_covered(self, stack: [Facet], at: Point) -> Bool {
  not pile.outermost(stack, at, :top).any(layer => is_same_spot(layer.spot, @spot))
}

// The paper at one moment, with the marks that have been made on it so far.
pub data Marked { stack: [Facet], marks: [Mark] }

pub fn Marked.named(self, name: Str) -> Mark {
  @marks.first_where(mark => mark.name == name) else panic("the plan's names are checked")
}

pub fn Marked.point(self, place: Place) -> Point {
  claim if place is :typed(at) { succeeds and identical(result, at) }

  // A name means where that mark lies now, and is only refused if it has been cut off.
  claim if place is :named(name) {
    mark = @named(name)
    mark.name == name and match mark.position(@stack) {
      some(at) => succeeds and identical(result, at)
      none => fails Refusal.cut_off(_)
    }
  }

  match place {
    :typed(at) => at
    :named(name) => @named(name).position(@stack) else fail Refusal.cut_off(name)
  }
}

pub fn Marked.segment(self, ends: Ends) -> Segment {
  found = Segment { from: @point(ends.from), to: @point(ends.to) }
  if found.length() < smallest_length - tolerance { fail Refusal.too_close(found.from) }
  found
}

// A line that has the point clearly on one side.
pub fn Marked.segment_beside(self, side: Point, ends: Ends) -> Segment {
  found = @segment(ends)
  if found.line().height(side).abs() < smallest_length - tolerance {
    fail Refusal.on_the_line(side)
  }

  found
}

pub fn Marked.new_mark(self, marking: Marking) -> Mark {
  aimed = match marking.site {
    :at(place) => @point(place)
    :near(place) => nearest_corner(@point(place), corners(@stack))
    :between(fraction, ends) => {
      (path, landmarks) = (@segment(ends), corners(@stack))
      snap(path.from, landmarks).mix(snap(path.to, landmarks), fraction)
    }
  }

  layers = pile.outermost(@stack, aimed, marking.end)
  layer = layers.first() else fail Refusal.no_paper(aimed)
  if layers.any(other => not is_same_spot(other.spot, layer.spot)) {
    fail Refusal.flaps_meet(aimed, layers.map(flap => flap.facet.on_table()))
  }

  at = snap_mark(aimed, layer, @stack)
  tile = layer.near.tiles.min_by(one => one.distance_to(at)) else panic("the layer is at the place")

  // This is off center, so that a symmetrical cut doesn't leave two sides that are as good.
  inside = tile.center().mix(tile.corners[0], 0.137).mix(tile.corners[1], 0.059)
  to_sheet = layer.facet.placement.inverse()
  Mark {
    name: marking.name,
    steps_before: marking.steps_before,
    spot: to_sheet.apply(at),
    inward: to_sheet.apply(inside) - to_sheet.apply(at),
  }
}

fn nearest_corner(at: Point, landmarks: [Point]) -> Point {
  nearest = landmarks.min_by(corner => distance(corner, at)) else panic("paper has corners")
  rival = landmarks.first_where(corner => {
    distance(corner, at) <= distance(nearest, at) + tolerance
      and distance(corner, nearest) > mark_reach
  })

  if rival is some(other) { fail Refusal.corners_tie(nearest, other) }
  nearest
}
