// Turns what's in a flap's way into a refusal that shows it.
import ./geometry { Segment }
import ./refusal { Refusal }
import ./shape { Joint, Shape }
import ./travel { Hold, Obstacle, is_pinned_once }

// Whether these are the shapes of the layers at those positions, each of them once.
pub spec fn shows(shown: [Shape], layers: [Shape], positions: [Int]) -> Bool {
  positions.all_distinct(i => i)
    and positions.size == shown.size
    and every rank, i in positions { 0 <= i < layers.size and identical(shown[rank], layers[i]) }
}

// Whether these are the joints that rip, and just the held layers that they're at.
pub spec fn shows_tear(
  shown: [Shape],
  creases: [Segment],
  ripped: [Joint],
  layers: [Shape],
  holds: [Hold],
) -> Bool {
  identical(creases, ripped.map(joint => joint.along)) and any held: List<Int> {
    shows(shown, layers, held) and every i in 0..layers.size {
      held.has(i)
        == (holds.get(i) == :pinned
          and any joint in ripped { joint.first == i or joint.second == i })
    }
  }
}

pub fn explain(obstacle: Obstacle, layers: [Shape], holds: [Hold]) -> Refusal {
  claim if obstacle is :cover(covers) {
    result is :blocked(shown) and if covers.all_distinct(i => i) { shows(shown, layers, covers) }
  }

  claim if obstacle is :tear(ripped) {
    result is :would_tear(shown, creases)
      and if every joint in ripped { is_pinned_once(joint, holds) } {
        shows_tear(shown, creases, ripped, layers, holds)
      }
  }

  match obstacle {
    :cover(covers) => :blocked(covers.map(i => layers[i]))
    :tear(joints) => {
      pinned: List<Int> =
        joints.map(joint => if holds[joint.first] is :pinned { joint.first } else { joint.second })
      held: List<Int> = Set.of(pinned).keys()
      shown = held.map(i => layers[i])

      // These show the prover that `held` is the list that the claim asks for.
      prove shows(shown, layers, held)
      prove every i in held {
        any joint in joints {
          i == if holds[joint.first] is :pinned { joint.first } else { joint.second }
        }
      }

      :would_tear(shown, joints.map(joint => joint.along))
    }
  }
}
