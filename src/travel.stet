// Decides which layers beyond a fold line travel together, and what's in their way.
import ./shape { Joint, Shape }
import ./swing { Direction }

// What the folder's fingers do with a layer.
pub type Hold = lifted | pinned | free

pub type Obstacle =
  | tear(List<Joint>)  // the joints that would rip
  | cover(List<Int>)   // the layers that the flap would pass through

spec fn obeys(moves: [Bool], holds: [Hold]) -> Bool {
  moves.size == holds.size and every i, hold in holds {
    if moves[i] { hold != :pinned } else { hold != :lifted }
  }
}

// Whether these layers could move as the fingers ask, with no joint coming apart.
spec fn is_whole(moves: [Bool], holds: [Hold], joints: [Joint]) -> Bool {
  obeys(moves, holds)
    and every joint in joints { moves.get(joint.first) == moves.get(joint.second) }
}

// Whether every layer that's marked moves in each fold that leaves the paper whole.
spec fn are_forced(marked: [Bool], holds: [Hold], joints: [Joint]) -> Bool {
  every moves: List<Bool> {
    if is_whole(moves, holds, joints) {
      every i, is_marked in marked {
        if is_marked { moves.get(i) == true }
      }
    }
  }
}

// Returns whether each layer moves. `layers` is the paper beyond the fold line, from the bottom up,
// and `joints` is where those layers are joined to each other away from that line.
pub fn travelers(
  layers: [Shape],
  holds: [Hold],
  joints: [Joint],
  direction: Direction,
) -> List<Bool> {
  require holds.size == layers.size

  // Nothing tears, and nothing moves that needn't.
  claim if succeeds {
    is_whole(result, holds, joints) and are_forced(result, holds, joints)
  }

  // Of two layers that overlap, the one that would have to pass through the other never moves
  // alone.
  claim if succeeds {
    every upper in 0..layers.size {
      every lower in 0..upper {
        if layers[lower].overlaps(layers[upper]) and result[lower] != result[upper] {
          if direction is :over { result[upper] } else { result[lower] }
        }
      }
    }
  }

  // A tear is only reported if no choice of layers would avoid one.
  claim if fails Obstacle.tear(_) {
    every moves: List<Bool> { not is_whole(moves, holds, joints) }
  }

  // Lifting every layer always works.
  claim if holds.all(hold => hold == :lifted) { succeeds }

  pulled = pulled_along(holds, joints)
  ripped = joints.filter(joint => pulled[joint.first] != pulled[joint.second])
  if not ripped.is_empty() { fail Obstacle.tear(ripped) }

  covers = covering(layers, pulled, direction)
  if not covers.is_empty() { fail Obstacle.cover(covers) }
  pulled
}

// Marks the lifted layers, and all that they're joined to short of a pinned one.
fn pulled_along(holds: [Hold], joints: [Joint]) -> List<Bool> {
  claim obeys(result, holds) and are_forced(result, holds, joints)
  claim every joint in joints { is_settled(joint, result, holds) }

  var pulled = holds.map(hold => hold == :lifted)
  while joints.any(joint => not is_settled(joint, pulled, holds)) {
    for joint in joints {
      if not is_settled(joint, pulled, holds) {
        pulled[joint.first] = true
        pulled[joint.second] = true
      }
    }
  }

  pulled
}

// False if one side of the joint is pulled, and the other could follow but hasn't yet.
fn is_settled(joint: Joint, pulled: [Bool], holds: [Hold]) -> Bool {
  pulled[joint.first] == pulled[joint.second]
    or holds[joint.first] == :pinned
    or holds[joint.second] == :pinned
}

// The layers that stay, and are in the way of one that moves.
fn covering(layers: [Shape], moves: [Bool], direction: Direction) -> List<Int> {
  all = List.filled_by(layers.size, i => i)
  all.filter(still => {
    not moves[still]
      and all.any(moving => moves[moving] and blocks(layers, still, moving, direction))
  })
}

fn blocks(layers: [Shape], still: Int, moving: Int, direction: Direction) -> Bool {
  (lower, upper) = if direction is :over { (moving, still) } else { (still, moving) }
  lower < upper and layers[lower].overlaps(layers[upper])
}
