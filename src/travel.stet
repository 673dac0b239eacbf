// Decides which layers beyond a fold line travel together, and what's in their way.
import ./shape { Joint, Shape }
import ./swing { Direction }

// What the folder's fingers do with a layer.
pub type Hold = lifted | pinned | free

pub type Obstacle =
  | tear(List<Joint>)  // the joints that would rip
  | cover(List<Int>)   // the layers that the flap would pass through

spec fn obeys(moves: [Bool], holds: [Hold]) -> Bool {
  moves.size == holds.size and every i, hold in holds {
    if moves[i] { hold != :pinned } else { hold != :lifted }
  }
}

// Whether these layers could move as the fingers ask, with no joint coming apart.
spec fn is_whole(moves: [Bool], holds: [Hold], joints: [Joint]) -> Bool {
  obeys(moves, holds)
    and every joint in joints { moves.get(joint.first) == moves.get(joint.second) }
}

// Whether part of one layer is above part of the other.
spec fn lies_over(layers: [Shape], upper: Int, lower: Int) -> Bool {
  0 <= lower < upper < layers.size and layers[lower].overlaps(layers[upper])
}

// Whether a layer that moves would meet this one, by swinging that way.
spec fn is_in_path(layer: Int, moves: [Bool], layers: [Shape], direction: Direction) -> Bool {
  any other in 0..moves.size {
    moves[other]
      and if direction is :over {
        lies_over(layers, layer, other)
      } else {
        lies_over(layers, other, layer)
      }
  }
}

// Whether real paper could move just these layers: nothing tears, and none meets a layer that
// stays.
pub spec fn is_possible(
  moves: [Bool],
  layers: [Shape],
  holds: [Hold],
  joints: [Joint],
  direction: Direction,
) -> Bool {
  is_whole(moves, holds, joints) and every i in 0..moves.size {
    if is_in_path(i, moves, layers, direction) { moves[i] }
  }
}

// Whether these layers are as the fingers ask, and leave behind none that's joined to them or
// caught between them, unless it's pinned.
spec fn is_complete(moves: [Bool], layers: [Shape], holds: [Hold], joints: [Joint]) -> Bool {
  obeys(moves, holds)
    and every joint in joints {
      moves.get(joint.first) == moves.get(joint.second)
        or holds.get(joint.first) == :pinned
        or holds.get(joint.second) == :pinned
    }
    and every i in 0..moves.size {
      if is_in_path(i, moves, layers, :over) and is_in_path(i, moves, layers, :behind) {
        moves[i] or holds[i] == :pinned
      }
    }
}

// Whether every layer that's marked is in each complete choice of layers.
spec fn are_forced(marked: [Bool], layers: [Shape], holds: [Hold], joints: [Joint]) -> Bool {
  every moves: List<Bool> {
    if is_complete(moves, layers, holds, joints) {
      every i, is_marked in marked {
        if is_marked { moves.get(i) == true }
      }
    }
  }
}

// Whether these are the lifted layers, all that has to come along, and no others.
pub spec fn is_flap(moves: [Bool], layers: [Shape], holds: [Hold], joints: [Joint]) -> Bool {
  is_complete(moves, layers, holds, joints) and are_forced(moves, layers, holds, joints)
}

// Whether the layer on just one side of the joint is held down.
pub spec fn is_pinned_once(joint: Joint, holds: [Hold]) -> Bool {
  (holds.get(joint.first) == :pinned) != (holds.get(joint.second) == :pinned)
}

// Whether these are just the joints between the flap and the rest, and each is at a held layer.
pub spec fn are_ripped(ripped: [Joint], flap: [Bool], holds: [Hold], joints: [Joint]) -> Bool {
  not ripped.is_empty()
    and identical(ripped, joints.filter(joint => flap.get(joint.first) != flap.get(joint.second)))
    and every joint in ripped { is_pinned_once(joint, holds) }
}

// Whether these are just the layers in the flap's path that don't come along.
pub spec fn are_covers(blamed: [Int], flap: [Bool], layers: [Shape], direction: Direction) -> Bool {
  not blamed.is_empty() and every i in 0..layers.size {
    blamed.has(i) == (flap.get(i) == false and is_in_path(i, flap, layers, direction))
  }
}

// Returns whether each layer moves. `layers` is the paper beyond the fold line, from the bottom up,
// and `joints` is where those layers are joined to each other away from that line.
pub fn travelers(
  layers: [Shape],
  holds: [Hold],
  joints: [Joint],
  direction: Direction,
) -> List<Bool> {
  require holds.size == layers.size

  // Nothing tears, and a layer moves just if it's lifted, joined to one that moves, or caught.
  claim if succeeds {
    is_whole(result, holds, joints) and is_flap(result, layers, holds, joints)
  }

  // Of two layers that overlap, the one that would have to pass through the other never moves
  // alone.
  claim if succeeds {
    every upper in 0..layers.size {
      every lower in 0..upper {
        if layers[lower].overlaps(layers[upper]) and result[lower] != result[upper] {
          if direction is :over { result[upper] } else { result[lower] }
        }
      }
    }
  }

  // A tear is only reported if the flap would tear, and no other choice of layers makes the fold.
  claim if fails Obstacle.tear(_) {
    any flap: List<Bool> {
      is_flap(flap, layers, holds, joints) and not is_whole(flap, holds, joints)
    } and every moves: List<Bool> { not is_possible(moves, layers, holds, joints, direction) }
  }

  // The joints that are blamed are just those that the flap would rip.
  claim if fails Obstacle.tear(ripped) {
    any flap: List<Bool> {
      is_flap(flap, layers, holds, joints) and are_ripped(ripped, flap, holds, joints)
    }
  }

  // The layers that are blamed are just those in the flap's path that don't come along, once each.
  claim if fails Obstacle.cover(blamed) {
    blamed.all_distinct(i => i) and any flap: List<Bool> {
      is_flap(flap, layers, holds, joints) and are_covers(blamed, flap, layers, direction)
    }
  }

  // Lifting every layer always works.
  claim if holds.all(hold => hold == :lifted) { succeeds }

  pulled = pulled_along(layers, holds, joints)
  ripped = joints.filter(joint => pulled[joint.first] != pulled[joint.second])
  if not ripped.is_empty() { fail Obstacle.tear(ripped) }

  covers = covering(layers, pulled, direction)
  if not covers.is_empty() { fail Obstacle.cover(covers) }
  pulled
}

// Marks the lifted layers, and all that they're joined to or catch, short of a pinned one.
fn pulled_along(layers: [Shape], holds: [Hold], joints: [Joint]) -> List<Bool> {
  require holds.size == layers.size
  claim is_flap(result, layers, holds, joints)

  var pulled = holds.map(hold => hold == :lifted)
  loop {
    invariant obeys(pulled, holds) and are_forced(pulled, layers, holds, joints)

    while joints.any(joint => not is_settled(joint, pulled, holds)) {
      for joint in joints {
        if not is_settled(joint, pulled, holds) {
          pulled[joint.first] = true
          pulled[joint.second] = true
        }
      }
    }

    caught = List
      .filled_by(layers.size, i => i)
      .filter(i => not pulled[i] and holds[i] != :pinned and is_caught(layers, i, pulled))
    if caught.is_empty() { return pulled }
    for i in caught { pulled[i] = true }
  }
}

// False if one side of the joint is pulled, and the other could follow but hasn't yet.
fn is_settled(joint: Joint, pulled: [Bool], holds: [Hold]) -> Bool {
  pulled[joint.first] == pulled[joint.second]
    or holds[joint.first] == :pinned
    or holds[joint.second] == :pinned
}

// A layer that's over one that moves and under another is in their way whichever way they swing.
fn is_caught(layers: [Shape], still: Int, moves: [Bool]) -> Bool {
  blocks_any(layers, still, moves, :over) and blocks_any(layers, still, moves, :behind)
}

// The layers that stay, and are in the way of one that moves.
pub fn covering(layers: [Shape], moves: [Bool], direction: Direction) -> List<Int> {
  List
    .filled_by(layers.size, i => i)
    .filter(still => not moves[still] and blocks_any(layers, still, moves, direction))
}

fn blocks_any(layers: [Shape], still: Int, moves: [Bool], direction: Direction) -> Bool {
  claim result == is_in_path(still, moves, layers, direction)

  for moving in 0..moves.size {
    if moves[moving] and blocks(layers, still, moving, direction) { return true }
  }

  false
}

fn blocks(layers: [Shape], still: Int, moving: Int, direction: Direction) -> Bool {
  (lower, upper) = if direction is :over { (moving, still) } else { (still, moving) }
  lower < upper and layers[lower].overlaps(layers[upper])
}
