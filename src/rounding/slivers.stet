// Parts the stack along a line, without shaving off the slivers that rounding leaves across it.
import ../facet { Division, Facet }
import ../geometry { Line }
import ../shape { Shape }
import ../tile { Tile }
import ./margins { skims }

// What's short of the line in each facet stays, and what's beyond it leaves, but a sliver goes with
// the paper on the other side. `goes` says which facets are going to move. A sliver that joins one
// which isn't has to stay, since the hinge is in it.
pub fn divide(stack: [Facet], line: Line, goes: [Bool]) -> List<Division> {
  lines = stack.map(facet => facet.placement.inverse().apply_to_line(line))
  halves = List.filled_by(stack.size, i => stack[i].shape.split(lines[i]))
  var near = halves.map(pair => pair.0), beyond = halves.map(pair => pair.1)
  for sliver in find(beyond, lines) { hand_over(sliver, edit beyond, edit near) }
  for sliver in find(near, lines) {
    if sliver.all(part => goes[part.facet]) { hand_over(sliver, edit near, edit beyond) }
  }

  List.filled_by(stack.size, i => Division { stays: near[i], leaves: beyond[i] })
}

data Part { facet: Int, tile: Tile }

// A sliver is a piece that would come off if the sheet were cut along the line, and that's all
// within a hair of it. So it can change sides without a tear. `side` has each facet's part on one
// side, and `lines` has where the line crosses each, in the opened sheet.
fn find(side: [Shape], lines: [Line]) -> List<List<Part>> {
  var parts = List<Part>()
  for facet, region in side {
    for tile in region.tiles {
      if tile.corners.any(at => skims(lines[facet], at)) { parts.push(Part { facet, tile }) }
    }
  }

  are_thin = parts.map(part => part.tile.corners.all(at => skims(lines[part.facet], at)))
  if not are_thin.has(true) { return [] }

  shape.connected_groups(parts.map(part => Shape { tiles: [part.tile] }))
    .filter(piece => piece.all(i => are_thin[i]))
    .map(piece => piece.map(i => parts[i]))
}

fn hand_over(sliver: [Part], edit from: [Shape], edit to: [Shape]) {
  for part in sliver {
    from[part.facet].tiles.retain(tile => tile != part.tile)
    to[part.facet].tiles.push(part.tile)
  }
}
