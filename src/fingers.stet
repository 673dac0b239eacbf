// Works out which layers the fingers lift, and which they hold down.
import ./geometry { Line, Point }
import ./panel
import ./refusal { Refusal }
import ./rounding/margins { hair }
import ./shape { Shape }
import ./travel { Hold }

pub type End = top | bottom

// Which layers are lifted.
pub type Grip =
  | everything               // all that's beyond the line
  | layers(End, count: Int)  // that many of those at the point, with the others there held down
  | flap(End)                // the outermost one at the point, and all that has to come with it

// How far in from the point the fingers reach. It picks one of several flaps whose tips meet there.
const finger_reach = 2.0

// What the fingers do with each of the layers beyond the axis, when they pick the paper up at
// `from`.
pub fn Grip.holds(self, from: Point, axis: Line, layers: [Shape], panels: [Int]) -> List<Hold> {
  claim if succeeds { result.size == layers.size }
  claim if fails why { why is :too_few_layers(_) }
  claim if self is :everything { succeeds and result.all(hold => hold == :lifted) }
  claim if succeeds and self is not :layers(_, _) {
    every hold in result { hold != :pinned }
  }

  (end, count, others) = match self {
    :everything => return List.filled(layers.size, Hold.lifted)
    :layers(end, count) => (end, count, Hold.pinned)
    :flap(end) => (end, 1, Hold.free)
  }

  touched = touched_at(from, layers, panels)
  pile = pinched(touched.map(one => one.whole), end, fingertip: from - axis.normal * finger_reach)
  if pile.size < count { fail Refusal.too_few_layers(pile.size) }

  var holds = List.filled(layers.size, Hold.free)
  for depth, level in pile {
    for i in level.flat_map(one => touched[one].at_point) {
      holds[i] = if depth < count { :lifted } else { others }
    }
  }

  holds
}

// A panel at the grip's point, and the positions of those of its layers that reach there.
data Touched { whole: Shape, at_point: List<Int> }

// From the bottom up. The fingers can't feel an opened crease, so they go by whole panels.
fn touched_at(from: Point, layers: [Shape], panels: [Int]) -> List<Touched> {
  is_at_point = layers.map(layer => layer.distance_to(from) <= hair)
  members = List.filled_by(layers.size, i => i).group_by(i => panels[i])
  reaching = members.values().filter(one => one.any(i => is_at_point[i])).flat_map(one => one)
  order = panel.gathered(reaching.sorted(), layers, panels)
  order.filter(i => is_at_point[i]).group_by(i => panels[i]).map((number, at_point) => {
    Touched { whole: Shape { tiles: members[number].flat_map(i => layers[i].tiles) }, at_point }
  })
}

// The positions of the layers that are between the fingers, level by level from that end. They're
// all at the point. Of those that lie side by side there, the fingers take the nearest to where
// they reach, or all that tie, and then only what's stacked with those.
fn pinched(layers: [Shape], end: End, fingertip: Point) -> List<List<Int>> {
  var touched = List.filled_by(layers.size, i => i)
  if end is :top { touched.reverse() }

  var levels = List<List<Int>>()
  for rank, level in shape.levels(touched.map(i => layers[i])) {
    if level > levels.size { levels.push([]) }
    levels[level - 1].push(touched[rank])
  }

  var pile = List<List<Int>>()
  for level in levels {
    stacked = level.filter(i => {
      outer = pile.last() else return true
      outer.any(other => layers[other].overlaps(layers[i]))
    })

    gap = stacked.map(i => layers[i].distance_to(fingertip)).min_by(one => one) else continue
    pile.push(stacked.filter(i => layers[i].distance_to(fingertip) <= gap + hair))
  }

  pile
}
