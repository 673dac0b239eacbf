// Works out what a fold that's asked for does to each facet.
import ./facet { Division, Facet, is_parted, table_corners }
import ./geometry { Line, Point, Segment }
import ./outline
import ./panel
import ./paper { Paper }
import ./refusal { Refusal }
import ./rounding/margins { hair, skims }
import ./rounding/slivers
import ./shape { Joint, Shape }
import ./swing { Direction, Swing }
import ./tile { Tile }
import ./travel { Hold, Obstacle, are_covers, are_ripped, is_flap, is_pinned_once, is_possible }

pub type End = top | bottom

// Which layers are lifted.
pub type Grip =
  | everything               // all that's beyond the line
  | layers(End, count: Int)  // that many of those at the point, with the others there held down
  | flap(End)                // the outermost one at the point, and all that has to come with it

// `from` is beyond the axis, and is where the paper is picked up.
pub data Fold { axis: Line, from: Point, grip: Grip = :everything, direction: Direction = :over }

// How far in from the point the fingers reach. It picks one of several flaps whose tips meet there.
const reach = 2.0

// A connected part of a facet that's beyond the fold line. It moves whole or not at all.
data Layer { facet: Size, in_sheet: Shape, on_table: Shape }

// The stack, cut along the fold line: what's short of it in each facet, and the layers beyond it.
data Split { near: List<Shape> = [], layers: List<Layer> = [] }

// The tiles of one facet's layers that move, or of those that don't.
spec fn tiles_of(facet: Int, layers: [Layer], moves: [Bool], is_moving: Bool) -> [Tile] {
  last = layers.last() else return []
  earlier = tiles_of(facet, layers[..layers.size - 1], moves, is_moving)
  is_one = last.facet == facet and moves.get(layers.size - 1) == is_moving
  if is_one { earlier + last.in_sheet.tiles } else { earlier }
}

// Whether just the layers that move leave each facet, and all the rest of it stays.
spec fn are_divided(near: [Shape], layers: [Layer], moves: [Bool], divisions: [Division]) -> Bool {
  divisions.size == near.size and every i, division in divisions {
    identical(division.leaves.tiles, tiles_of(i, layers, moves, true))
      and identical(division.stays.tiles, near[i].tiles + tiles_of(i, layers, moves, false))
  }
}

pub fn Fold.make(self, edit paper: Paper) -> Swing {
  claim if fails { identical(paper, old paper) }

  // The layers that are chosen swing as asked, and nothing else does.
  claim if succeeds {
    stack = (old paper).facets
    split = @split(stack)
    moves = @choose(stack, split.layers)
    any divisions: List<Division> {
      are_divided(split.near, split.layers, moves, divisions)
        and is_parted(stack, divisions, result.still, result.flap)
    }
  }

  claim if succeeds {
    identical(result.axis, @axis)
      and result.direction == @direction
      and identical(paper.facets, result.landed())
  }

  // It's only refused if the layers can't be chosen, or if nothing would move or nothing stay.
  claim if fails why {
    stack = (old paper).facets
    split = @split(stack)
    if @choose(stack, split.layers) fails reason {
      identical(why, reason)
    } else {
      moves = @choose(stack, split.layers)
      why is :line_misses
        and (split.layers.is_empty() or every i, near in split.near {
          near.is_empty() and tiles_of(i, split.layers, moves, false).is_empty()
        })
    }
  }

  // A fold of every layer is only refused if its line misses, and only a held layer makes a tear.
  claim if @grip is :everything and fails why { why is :line_misses }
  claim if fails Refusal.would_tear(_, _) { @grip is :layers(_, _) }

  split = @split(paper.facets)
  divisions = split.divide(@choose(paper.facets, split.layers))
  if split.layers.is_empty() or divisions.all(division => division.stays.is_empty()) {
    fail Refusal.line_misses
  }

  paper.fold(@axis, @direction, divisions)
}

// Whether the layers are in the stack's order, and each lies where its facet does.
spec fn Split.lies_in(self, facets: [Facet]) -> Bool {
  every upper, layer in @layers {
    layer.facet < facets.size
      and identical(layer.on_table, layer.in_sheet.placed(facets[layer.facet].placement))
      and every lower in 0..upper { @layers[lower].facet <= layer.facet }
  }
}

fn Fold.split(self, facets: [Facet]) -> Split {
  claim result.near.size == facets.size and result.lies_in(facets)

  goes = if @grip is :everything or not @is_rough(facets) {
    List.filled(facets.size, true)
  } else {
    @rehearse(facets) else List.filled(facets.size, false)
  }

  Split.of(facets, slivers.divide(facets, @axis, goes))
}

// Whether the line misses any corner by less than a hair.
fn Fold.is_rough(self, facets: [Facet]) -> Bool {
  table_corners(facets).any(at => skims(@axis, at) and not @axis.touches(at))
}

// Which facets would move if the line were a hair further on, clear of all that it skims. It's none
// if that fold would be refused.
fn Fold.rehearse(self, facets: [Facet]) -> List<Bool>? {
  clear = Fold { ..self, axis: Line { ..@axis, offset: @axis.offset + hair } }
  var goes = List.filled(facets.size, false)
  layers = Split.of(facets, slivers.divide(facets, clear.axis, goes)).layers
  moves = clear.choose(facets, layers) catch _ { return none }
  for i, layer in layers {
    if moves[i] { goes[layer.facet] = true }
  }

  goes
}

// The corners where paper that would move meets paper that would stay. If the line skims one, it
// has to run exactly through it, or it would leave a sliver there that can't be moved without a
// tear.
pub fn Fold.hinge_points(self, facets: [Facet]) -> List<Point> {
  if not @is_rough(facets) { return [] }

  // If the fold is going to be refused, it mustn't be for missing a crease.
  rehearsed = @rehearse(facets)
  is_refused = rehearsed is none
  goes = rehearsed else List.filled(facets.size, true)
  stays = List.filled_by(facets.size, i => {
    is_refused or not goes[i] or facets[i].on_table().corners().any(at => @axis.height(at) < -hair)
  })

  var points = List<Point>()
  for i, facet in facets {
    if goes[i] and stays[i] { points += outline.tips(facet.on_table()) }
  }

  for Joint { first, second, along } in shape.joints(facets.map(facet => facet.shape)) {
    if (goes[first] and stays[second]) or (goes[second] and stays[first]) {
      points += [along.from, along.to].map(end => facets[first].placement.apply(end))
    }
  }

  points
}

fn Split.of(facets: [Facet], halves: [Division]) -> Split {
  claim result.near.size == facets.size and result.lies_in(facets)

  var split = Split {}
  for i, facet in facets {
    split.near.push(halves[i].stays)
    for piece in halves[i].leaves.pieces() {
      split.layers.push(Layer {
        facet: i,
        in_sheet: piece,
        on_table: piece.placed(facet.placement),
      })
    }
  }

  split
}

fn Split.divide(self, moves: [Bool]) -> List<Division> {
  claim are_divided(@near, @layers, moves, result)

  var divisions = @near.map(near => Division { stays: near, leaves: Shape {} })
  for i, layer in @layers {
    invariant are_divided(@near, @layers[..i], moves, divisions)

    edit part = if moves[i] { divisions[layer.facet].leaves } else { divisions[layer.facet].stays }
    part.tiles += layer.in_sheet.tiles
  }

  divisions
}

// Whether these are the shapes of the layers at those positions, each of them once.
spec fn shows(shown: [Shape], layers: [Shape], positions: [Int]) -> Bool {
  positions.all_distinct(i => i)
    and positions.size == shown.size
    and every rank, i in positions { 0 <= i < layers.size and identical(shown[rank], layers[i]) }
}

// Whether these are the joints that rip, and just the held layers that they're at.
spec fn shows_tear(
  shown: [Shape],
  creases: [Segment],
  ripped: [Joint],
  layers: [Shape],
  holds: [Hold],
) -> Bool {
  identical(creases, ripped.map(joint => joint.along)) and any held: List<Int> {
    shows(shown, layers, held) and every i in 0..layers.size {
      held.has(i)
        == (holds.get(i) == :pinned
          and any joint in ripped { joint.first == i or joint.second == i })
    }
  }
}

// Returns whether each layer moves.
fn Fold.choose(self, facets: [Facet], layers: [Layer]) -> List<Bool> {
  claim if succeeds {
    shapes = layers.map(layer => layer.on_table)
    joints = @joints(facets, layers)
    panels = panels_of(facets, layers, joints)
    holds = @holds(shapes, panels)
    is_flap(result, shapes, panels, holds, joints)
      and is_possible(result, shapes, holds, joints, @direction)
  }

  claim if fails why { why is :would_tear(_, _) | :blocked(_) | :too_few_layers(_) }

  // A tear shows just the joints between the flap and the rest, and the held layers at them.
  claim if fails Refusal.would_tear(shown, creases) {
    shapes = layers.map(layer => layer.on_table)
    joints = @joints(facets, layers)
    panels = panels_of(facets, layers, joints)
    holds = @holds(shapes, panels)
    any flap: List<Bool> {
      is_flap(flap, shapes, panels, holds, joints) and any ripped: List<Joint> {
        are_ripped(ripped, flap, holds, joints)
          and shows_tear(shown, creases, ripped, shapes, holds)
      }
    }
  }

  // A blocked fold shows just the layers in the flap's path that don't come along.
  claim if fails Refusal.blocked(shown) {
    shapes = layers.map(layer => layer.on_table)
    joints = @joints(facets, layers)
    panels = panels_of(facets, layers, joints)
    holds = @holds(shapes, panels)
    any flap: List<Bool> {
      is_flap(flap, shapes, panels, holds, joints) and any blamed: List<Int> {
        are_covers(blamed, flap, shapes, @direction) and shows(shown, shapes, blamed)
      }
    }
  }

  shapes = layers.map(layer => layer.on_table)
  joints = @joints(facets, layers)
  panels = panels_of(facets, layers, joints)
  holds = @holds(shapes, panels)
  travel.travelers(shapes, panels, holds, joints, @direction) catch obstacle {
    refusal = explain(obstacle, shapes, holds)

    // This shows the prover that the obstacle's joints are the ones that the claim asks for.
    prove if obstacle is :tear(ripped) {
      refusal is :would_tear(shown, creases) and shows_tear(shown, creases, ripped, shapes, holds)
    }

    fail refusal
  }
}

// Where the layers are joined to each other, on the table. A crease on the fold line doesn't count.
// It's a hinge, which lets one side go without the other.
fn Fold.joints(self, facets: [Facet], layers: [Layer]) -> List<Joint> {
  shape.joints(layers.map(layer => layer.in_sheet))
    .map(joint => {
      placement = facets[layers[joint.first].facet].placement
      Joint { ..joint, along: placement.apply_to_segment(joint.along) }
    })
    .filter(joint => not @axis.touches(joint.along.from) or not @axis.touches(joint.along.to))
}

fn panels_of(facets: [Facet], layers: [Layer], joints: [Joint]) -> List<Int> {
  panel.find(layers.map(layer => facets[layer.facet].face), joints)
}

fn Fold.holds(self, layers: [Shape], panels: [Int]) -> List<Hold> {
  claim if succeeds { result.size == layers.size }
  claim if fails why { why is :too_few_layers(_) }
  claim if @grip is :everything { succeeds and result.all(hold => hold == :lifted) }
  claim if succeeds and @grip is not :layers(_, _) {
    every hold in result { hold != :pinned }
  }

  (end, count, others) = match @grip {
    :everything => return List.filled(layers.size, Hold.lifted)
    :layers(end, count) => (end, count, Hold.pinned)
    :flap(end) => (end, 1, Hold.free)
  }

  touched = @touched(layers, panels)
  pile = @pinched(touched.map(one => one.whole), end)
  if pile.size < count { fail Refusal.too_few_layers(pile.size) }

  var holds = List.filled(layers.size, Hold.free)
  for depth, level in pile {
    for i in level.flat_map(one => touched[one].at_point) {
      holds[i] = if depth < count { :lifted } else { others }
    }
  }

  holds
}

// A panel at the grip's point, and the positions of those of its layers that reach there.
data Touched { whole: Shape, at_point: List<Int> }

// From the bottom up. The fingers can't feel an opened crease, so they go by whole panels.
fn Fold.touched(self, layers: [Shape], panels: [Int]) -> List<Touched> {
  is_at_point = layers.map(layer => layer.distance_to(@from) <= hair)
  members = List.filled_by(layers.size, i => i).group_by(i => panels[i])
  reaching = members.values().filter(one => one.any(i => is_at_point[i])).flat_map(one => one)
  order = panel.gathered(reaching.sorted(), layers, panels)
  order.filter(i => is_at_point[i]).group_by(i => panels[i]).map((number, at_point) => {
    Touched { whole: Shape { tiles: members[number].flat_map(i => layers[i].tiles) }, at_point }
  })
}

// The positions of the layers that are between the fingers, level by level from that end. They're
// all at the point. Of those that lie side by side there, the fingers take the nearest to where
// they reach, or all that tie, and then only what's stacked with those.
fn Fold.pinched(self, layers: [Shape], end: End) -> List<List<Int>> {
  var touched = List.filled_by(layers.size, i => i)
  if end is :top { touched.reverse() }

  var levels = List<List<Int>>()
  for rank, level in shape.levels(touched.map(i => layers[i])) {
    if level > levels.size { levels.push([]) }
    levels[level - 1].push(touched[rank])
  }

  fingertip = @from - @axis.normal * reach
  var pile = List<List<Int>>()
  for level in levels {
    stacked = level.filter(i => {
      outer = pile.last() else return true
      outer.any(other => layers[other].overlaps(layers[i]))
    })

    gap = stacked.map(i => layers[i].distance_to(fingertip)).min_by(one => one) else continue
    pile.push(stacked.filter(i => layers[i].distance_to(fingertip) <= gap + hair))
  }

  pile
}

fn explain(obstacle: Obstacle, layers: [Shape], holds: [Hold]) -> Refusal {
  claim if obstacle is :cover(covers) {
    result is :blocked(shown) and if covers.all_distinct(i => i) { shows(shown, layers, covers) }
  }

  claim if obstacle is :tear(ripped) {
    result is :would_tear(shown, creases)
      and if every joint in ripped { is_pinned_once(joint, holds) } {
        shows_tear(shown, creases, ripped, layers, holds)
      }
  }

  match obstacle {
    :cover(covers) => :blocked(covers.map(i => layers[i]))
    :tear(joints) => {
      pinned: List<Int> =
        joints.map(joint => if holds[joint.first] is :pinned { joint.first } else { joint.second })
      held: List<Int> = Set.of(pinned).keys()
      shown = held.map(i => layers[i])

      // These show the prover that `held` is the list that the claim asks for.
      prove shows(shown, layers, held)
      prove every i in held {
        any joint in joints {
          i == if holds[joint.first] is :pinned { joint.first } else { joint.second }
        }
      }

      :would_tear(shown, joints.map(joint => joint.along))
    }
  }
}
