// Decides which layers beyond a fold line travel together, and what's in their way.
import ./panel { hold_together }
import ./shape { Joint, Shape }
import ./swing { Direction }

// What the folder's fingers do with a layer.
pub type Hold = lifted | pinned | free

pub type Obstacle =
  | tear(List<Joint>)  // the joints that would rip
  | cover(List<Int>)   // the layers that the flap would pass through

spec fn obeys(moves: [Bool], holds: [Hold]) -> Bool {
  moves.size == holds.size and every i, hold in holds {
    if moves[i] { hold != :pinned } else { hold != :lifted }
  }
}

// Whether these layers could move as the fingers ask, with no joint coming apart.
spec fn is_whole(moves: [Bool], holds: [Hold], joints: [Joint]) -> Bool {
  obeys(moves, holds)
    and every joint in joints { moves.get(joint.first) == moves.get(joint.second) }
}

// Whether part of one layer is above part of the other.
spec fn lies_over(layers: [Shape], upper: Int, lower: Int) -> Bool {
  0 <= lower < upper < layers.size and layers[lower].overlaps(layers[upper])
}

// Whether a layer that moves would meet this one, by swinging that way.
spec fn is_in_path(layer: Int, moves: [Bool], layers: [Shape], direction: Direction) -> Bool {
  any other in 0..moves.size {
    moves[other]
      and if direction is :over {
        lies_over(layers, layer, other)
      } else {
        lies_over(layers, other, layer)
      }
  }
}

// Whether real paper could move just these layers: nothing tears, and none meets a layer that
// stays.
pub spec fn is_possible(
  moves: [Bool],
  layers: [Shape],
  holds: [Hold],
  joints: [Joint],
  direction: Direction,
) -> Bool {
  is_whole(moves, holds, joints) and every i in 0..moves.size {
    if is_in_path(i, moves, layers, direction) { moves[i] }
  }
}

// Whether the layer's panel is over one layer that moves and under another, with none of it pinned.
spec fn is_caught(
  layer: Int,
  moves: [Bool],
  layers: [Shape],
  panels: [Int],
  holds: [Hold],
) -> Bool {
  opaque  // Only `left_caught` needs what's inside, and it slows every other proof down.
  any i, panel in panels {
    panels.get(layer) == panel and is_in_path(i, moves, layers, :over)
  }
    and any i, panel in panels {
      panels.get(layer) == panel and is_in_path(i, moves, layers, :behind)
    }
    and not any i, panel in panels { panels.get(layer) == panel and holds.get(i) == :pinned }
}

// Whether these layers are as the fingers ask, and leave behind none that's joined to them or
// caught between them, unless it's pinned.
spec fn is_complete(
  moves: [Bool],
  layers: [Shape],
  panels: [Int],
  holds: [Hold],
  joints: [Joint],
) -> Bool {
  obeys(moves, holds)
    and every joint in joints {
      moves.get(joint.first) == moves.get(joint.second)
        or holds.get(joint.first) == :pinned
        or holds.get(joint.second) == :pinned
    }
    and every i in 0..moves.size {
      if is_caught(i, moves, layers, panels, holds) { moves[i] }
    }
}

// Whether every layer that's marked is in each complete choice of layers.
spec fn are_forced(
  marked: [Bool],
  layers: [Shape],
  panels: [Int],
  holds: [Hold],
  joints: [Joint],
) -> Bool {
  every moves: List<Bool> {
    if is_complete(moves, layers, panels, holds, joints) {
      every i, is_marked in marked {
        if is_marked { moves.get(i) == true }
      }
    }
  }
}

// Whether these are the lifted layers, all that has to come along, and no others.
pub spec fn is_flap(
  moves: [Bool],
  layers: [Shape],
  panels: [Int],
  holds: [Hold],
  joints: [Joint],
) -> Bool {
  is_complete(moves, layers, panels, holds, joints)
    and are_forced(moves, layers, panels, holds, joints)
}

// Whether the layer on just one side of the joint is held down.
pub spec fn is_pinned_once(joint: Joint, holds: [Hold]) -> Bool {
  (holds.get(joint.first) == :pinned) != (holds.get(joint.second) == :pinned)
}

// Whether these are just the joints between the flap and the rest, and each is at a held layer.
pub spec fn are_ripped(ripped: [Joint], flap: [Bool], holds: [Hold], joints: [Joint]) -> Bool {
  not ripped.is_empty()
    and identical(ripped, joints.filter(joint => flap.get(joint.first) != flap.get(joint.second)))
    and every joint in ripped { is_pinned_once(joint, holds) }
}

// Whether these are just the layers in the flap's path that don't come along.
pub spec fn are_covers(blamed: [Int], flap: [Bool], layers: [Shape], direction: Direction) -> Bool {
  not blamed.is_empty() and every i in 0..layers.size {
    blamed.has(i) == (flap.get(i) == false and is_in_path(i, flap, layers, direction))
  }
}

// Returns whether each layer moves. `layers` is the paper beyond the fold line, from the bottom up,
// and `joints` is where those layers are joined to each other away from that line.
pub fn travelers(
  layers: [Shape],
  panels: [Int],
  holds: [Hold],
  joints: [Joint],
  direction: Direction,
) -> List<Bool> {
  require holds.size == layers.size and panels.size == layers.size
  proved require hold_together(panels, joints)

  // Nothing tears, and a layer moves just if it's lifted, joined to one that moves, or caught.
  claim if succeeds {
    is_whole(result, holds, joints) and is_flap(result, layers, panels, holds, joints)
  }

  // Of two layers that overlap, the one that would have to pass through the other never moves
  // alone.
  claim if succeeds {
    every upper in 0..layers.size {
      every lower in 0..upper {
        if layers[lower].overlaps(layers[upper]) and result[lower] != result[upper] {
          if direction is :over { result[upper] } else { result[lower] }
        }
      }
    }
  }

  // A tear is only reported if the flap would tear, and no other choice of layers makes the fold.
  claim if fails Obstacle.tear(_) {
    any flap: List<Bool> {
      is_flap(flap, layers, panels, holds, joints) and not is_whole(flap, holds, joints)
    } and every moves: List<Bool> { not is_possible(moves, layers, holds, joints, direction) }
  }

  // The joints that are blamed are just those that the flap would rip.
  claim if fails Obstacle.tear(ripped) {
    any flap: List<Bool> {
      is_flap(flap, layers, panels, holds, joints) and are_ripped(ripped, flap, holds, joints)
    }
  }

  // The layers that are blamed are just those in the flap's path that don't come along, once each.
  claim if fails Obstacle.cover(blamed) {
    blamed.all_distinct(i => i) and any flap: List<Bool> {
      is_flap(flap, layers, panels, holds, joints) and are_covers(blamed, flap, layers, direction)
    }
  }

  // Lifting every layer always works.
  claim if holds.all(hold => hold == :lifted) { succeeds }

  pulled = pulled_along(layers, panels, holds, joints)
  ripped = joints.filter(joint => pulled[joint.first] != pulled[joint.second])
  if not ripped.is_empty() { fail Obstacle.tear(ripped) }

  covers = covering(layers, pulled, direction)
  if not covers.is_empty() { fail Obstacle.cover(covers) }
  pulled
}

// Marks the lifted layers, and all that they're joined to or catch, short of a pinned one.
fn pulled_along(layers: [Shape], panels: [Int], holds: [Hold], joints: [Joint]) -> List<Bool> {
  require holds.size == layers.size and panels.size == layers.size
  claim is_flap(result, layers, panels, holds, joints)

  var pulled = holds.map(hold => hold == :lifted)
  loop {
    invariant obeys(pulled, holds) and are_forced(pulled, layers, panels, holds, joints)

    while joints.any(joint => not is_settled(joint, pulled, holds)) {
      for joint in joints {
        if not is_settled(joint, pulled, holds) {
          pulled[joint.first] = true
          pulled[joint.second] = true
        }
      }
    }

    caught = left_caught(layers, panels, holds, pulled)
    if caught.is_empty() { return pulled }
    for i in caught { pulled[i] = true }
  }
}

// False if one side of the joint is pulled, and the other could follow but hasn't yet.
fn is_settled(joint: Joint, pulled: [Bool], holds: [Hold]) -> Bool {
  pulled[joint.first] == pulled[joint.second]
    or holds[joint.first] == :pinned
    or holds[joint.second] == :pinned
}

// A panel that's over one layer that moves and under another is in their way whichever way they
// swing. This returns the layers of such panels that don't move yet, and are free to.
fn left_caught(layers: [Shape], panels: [Int], holds: [Hold], moves: [Bool]) -> List<Int> {
  require layers.size == panels.size == holds.size == moves.size
  claim every i in result { 0 <= i < moves.size }
  claim every i in 0..moves.size {
    result.has(i) == (not moves[i] and is_caught(i, moves, layers, panels, holds))
  }

  held = spread(holds.map(hold => hold == :pinned), panels)
  loose = spread(List.filled_by(moves.size, i => not moves[i] and not held[i]), panels)
  over = in_path(layers, panels, loose, moves, :over)
  caught = in_path(layers, panels, over, moves, :behind)
  List.filled_by(moves.size, i => i).filter(i => not moves[i] and caught[i])
}

// Marks each of the candidates whose panel is in the path of a layer that moves.
fn in_path(
  layers: [Shape],
  panels: [Int],
  candidates: [Bool],
  moves: [Bool],
  direction: Direction,
) -> List<Bool> {
  require panels.size == candidates.size
  claim result.size == panels.size and every layer, is_marked in result {
    is_marked == any i, panel in panels {
      panels[layer] == panel and candidates[i] and is_in_path(i, moves, layers, direction)
    }
  }

  spread(
    List.filled_by(panels.size, i => candidates[i] and blocks_any(layers, i, moves, direction)),
    panels,
  )
}

// Marks every layer of each panel that has a marked one.
fn spread(marks: [Bool], panels: [Int]) -> List<Bool> {
  require marks.size == panels.size
  claim result.size == panels.size and every layer, is_marked in result {
    is_marked == any i, panel in panels { panels[layer] == panel and marks[i] }
  }

  var marked = Set<Int>()
  for i, panel in panels {
    invariant every one: Int {
      marked.has(one) == any j in 0..i { panels[j] == one and marks[j] }
    }

    if marks[i] { marked.add(panel) }
  }

  panels.map(panel => marked.has(panel))
}

// The layers that stay, and are in the way of one that moves.
pub fn covering(layers: [Shape], moves: [Bool], direction: Direction) -> List<Int> {
  List
    .filled_by(layers.size, i => i)
    .filter(still => not moves[still] and blocks_any(layers, still, moves, direction))
}

fn blocks_any(layers: [Shape], still: Int, moves: [Bool], direction: Direction) -> Bool {
  claim result == is_in_path(still, moves, layers, direction)

  for moving in 0..moves.size {
    if moves[moving] and blocks(layers, still, moving, direction) { return true }
  }

  false
}

fn blocks(layers: [Shape], still: Int, moving: Int, direction: Direction) -> Bool {
  (lower, upper) = if direction is :over { (moving, still) } else { (still, moving) }
  lower < upper and layers[lower].overlaps(layers[upper])
}
