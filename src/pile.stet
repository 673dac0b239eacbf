// The layers at one place on the table, and which of them a pencil could reach.
import ./facet { Facet }
import ./fingers { End }
import ./geometry { Point, distance, tolerance }
import ./rounding/margins { flat_turn, hair }
import ./shape { Shape }

// A facet that's within a hair of the place. `near` has just the tiles that are, on the table, and
// `spot` is where the place is in the opened sheet.
pub data Contact { facet: Facet, near: Shape, spot: Point }

// The layers at the place that nothing covers there, as seen from that end of the stack.
pub fn outermost(stack: [Facet], place: Point, end: End) -> List<Contact> {
  var layers = stack.filter_map(facet => {
    spot = facet.placement.inverse().apply(place)
    near = facet.shape.within(hair, of: spot)
    if near.is_empty() { none } else { Contact { facet, near: near.placed(facet.placement), spot } }
  })

  if end is :top { layers.reverse() }

  var open = List<Int>(), covered = List<Int>()
  for i, layer in layers {
    is_covered = layers[..i].last_where(outer => outer.is_stacked_with(layer)) is not none
    if is_covered { covered.push(i) } else { open.push(i) }
  }

  // A flap's edge covers a place on an opened crease, though it only lies over one side of that.
  open
    .filter(i => not covered.any(other => layers[other].is_flat_with(layers[i])))
    .map(i => layers[i])
}

// Whether the place is the same bit of paper in both, as it is on a crease between two layers.
pub fn is_same_spot(one: Point, other: Point) -> Bool { distance(one, other) <= hair }

// Layers that cross by a hair lie side by side, unless that's as wide as one of them is.
fn Contact.is_stacked_with(self, other: Contact) -> Bool {
  is_centered = @near.tiles.any(tile => other.near.contains(tile.center()))
    or other.near.tiles.any(tile => @near.contains(tile.center()))
  crosses = @near.tiles.any(mine => other.near.tiles.any(one => mine.overlaps_by(tolerance, one)))
  is_centered or (crosses and @facet.on_table().overlaps(other.facet.on_table()))
}

fn Contact.is_flat_with(self, other: Contact) -> Bool {
  turn = distance(@facet.placement.x_axis, other.facet.placement.x_axis)
  @facet.face == other.facet.face and is_same_spot(@spot, other.spot) and turn < flat_turn
}
