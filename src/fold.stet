// Works out what a fold that's asked for does to each facet.
import ./facet { Division, Facet }
import ./geometry { Line, Point, Segment }
import ./paper { Paper }
import ./refusal { Refusal }
import ./shape { Joint, Shape }
import ./swing { Direction, Swing }
import ./travel { Hold, Obstacle }

pub type End = top | bottom

// Which layers are lifted.
pub type Grip =
  | everything               // all that's beyond the line
  | layers(End, count: Int)  // that many of those at the point, with the others there held down
  | flap(End)                // the outermost one at the point, and all that has to come with it

// `from` is beyond the axis, and is where the paper is picked up.
pub data Fold { axis: Line, from: Point, grip: Grip = :everything, direction: Direction = :over }

// How far in from the point the fingers reach. It picks one of several flaps whose tips meet there.
const reach = 0.01

// A connected part of a facet that's beyond the fold line. It moves whole or not at all.
data Layer { facet: Size, in_sheet: Shape, on_table: Shape }

pub fn Fold.make(self, edit paper: Paper) -> Swing {
  claim if fails { identical(paper, old paper) }

  divisions = @divide(paper.facets)
  paper.fold(@axis, @direction, divisions)
}

fn Fold.divide(self, facets: [Facet]) -> List<Division> {
  var divisions = List<Division>(), layers = List<Layer>()
  for i, facet in facets {
    (near, beyond) = facet.shape.split(facet.placement.inverse().apply_to_line(@axis))
    divisions.push(Division { stays: near, leaves: Shape {} })
    for piece in beyond.pieces() {
      layers.push(Layer { facet: i, in_sheet: piece, on_table: piece.placed(facet.placement) })
    }
  }

  moves = @choose(facets, layers)
  for i, layer in layers {
    edit part = if moves[i] { divisions[layer.facet].leaves } else { divisions[layer.facet].stays }
    part.tiles += layer.in_sheet.tiles
  }

  if layers.is_empty() or divisions.all(division => division.stays.is_empty()) {
    fail Refusal.line_misses
  }

  divisions
}

// Returns whether each layer moves.
fn Fold.choose(self, facets: [Facet], layers: [Layer]) -> List<Bool> {
  shapes = layers.map(layer => layer.on_table)
  holds = @holds(shapes)

  // A crease on the fold line is a hinge, which lets one side go without the other.
  joints = shape.joints(layers.map(layer => layer.in_sheet))
    .map(joint => {
      placement = facets[layers[joint.first].facet].placement
      Joint { ..joint, along: placement.apply_to_segment(joint.along) }
    })
    .filter(joint => not @axis.touches(joint.along.from) or not @axis.touches(joint.along.to))

  travel.travelers(shapes, holds, joints, @direction) catch obstacle {
    fail explain(obstacle, shapes, holds)
  }
}

fn Fold.holds(self, layers: [Shape]) -> List<Hold> {
  (end, count, others) = match @grip {
    :everything => return List.filled(layers.size, Hold.lifted)
    :layers(end, count) => (end, count, Hold.pinned)
    :flap(end) => (end, 1, Hold.free)
  }

  var pile = @pinched(layers)
  if end is :top { pile.reverse() }
  depths = shape.levels(pile.map(i => layers[i]))
  thickness = depths.max() else 0
  if thickness < count { fail Refusal.too_few_layers(thickness) }

  var holds = List.filled(layers.size, Hold.free)
  for rank, i in pile {
    holds[i] = if depths[rank] <= count { :lifted } else { others }
  }

  holds
}

// The positions of the layers that are between the fingers, from the bottom up.
fn Fold.pinched(self, layers: [Shape]) -> List<Int> {
  touched = List.filled_by(layers.size, i => i).filter(i => layers[i].contains(@from))
  reached = touched.filter(i => layers[i].contains(@from - @axis.normal * reach))
  if reached.is_empty() { touched } else { reached }
}

fn explain(obstacle: Obstacle, layers: [Shape], holds: [Hold]) -> Refusal {
  match obstacle {
    :cover(covers) => :blocked(covers.map(i => layers[i]))
    :tear(joints) => {
      pinned =
        joints.map(joint => if holds[joint.first] is :pinned { joint.first } else { joint.second })
      :would_tear(Set.of(pinned).map(i => layers[i]), joints.map(joint => joint.along))
    }
  }
}
