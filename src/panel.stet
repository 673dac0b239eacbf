// A panel is a connected stretch of paper that lies flat. It may be in several pieces, with opened
// creases between them. Lists of panels give a number for each piece, which is its panel's.
import ./facet { Face }
import ./shape { Joint, Shape }

// Whether a panel's pieces have to move as one, if none of the joints is to come apart.
pub spec fn hold_together(panels: [Int], joints: [Joint]) -> Bool {
  every moves: List<Bool> {
    if every joint in joints { moves.get(joint.first) == moves.get(joint.second) } {
      every i, panel in panels { moves.get(i) == moves.get(panel) }
    }
  }
}

// `faces` has the side of each piece that's up.
pub fn find(faces: [Face], joints: [Joint]) -> List<Int> {
  claim result.size == faces.size and hold_together(result, joints)

  // Two pieces that are joined are in one panel just if the crease between them lies flat.
  claim every joint in joints {
    (result.get(joint.first) == result.get(joint.second))
      == (faces.get(joint.first) == faces.get(joint.second))
  }

  var panels = List.filled_by(faces.size, i => i)
  while joints.any(joint => is_split(joint, faces, panels)) {
    // A piece's number is the position of a piece that it's joined to, with the same side up.
    invariant panels.size == faces.size and hold_together(panels, joints)
    invariant every i, panel in panels { faces.get(panel) == faces[i] }

    for joint in joints {
      if is_split(joint, faces, panels) {
        lowest = min(panels[joint.first], panels[joint.second])
        panels[joint.first] = lowest
        panels[joint.second] = lowest
      }
    }
  }

  panels
}

fn is_split(joint: Joint, faces: [Face], panels: [Int]) -> Bool {
  faces[joint.first] == faces[joint.second] and panels[joint.first] != panels[joint.second]
}

// Reorders those of the pieces that are at these positions, still from the bottom up, so that each
// panel's are together. That's the order which they'd have with no creases. A panel that's both
// over and under other paper is left in pieces.
pub fn gathered(positions: [Int], pieces: [Shape], panels: [Int]) -> List<Int> {
  var waiting = positions.group_by(i => panels[i]).values()
  var left = copy positions, order = List<Int>()
  while left.first() is some(lowest) {
    start = order.size
    if waiting.find_where(panel => panel.all(i => is_lowest(i, left, pieces))) is some(whole) {
      order += waiting.remove(whole)
    } else {
      edit panel = waiting.first_where(one => one.has(lowest)) else panic("each piece has a panel")
      order += panel.filter(i => is_lowest(i, left, pieces))
      panel.retain(i => not order[start..].has(i))
    }

    left.retain(i => not order[start..].has(i))
  }

  order
}

// Whether the piece lies over none of the others, which are in order.
fn is_lowest(piece: Int, others: [Int], pieces: [Shape]) -> Bool {
  for other in reverse others[..others.partition_point(i => i < piece)] {
    if pieces[other].overlaps(pieces[piece]) { return false }
  }

  true
}
