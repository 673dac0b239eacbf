// Works out what a fold that's asked for does to each facet.
import ./blame { explain, shows, shows_tear }
import ./facet { Division, Facet, is_parted }
import ./fingers { Grip }
import ./geometry { Line, Point }
import ./panel
import ./paper { Paper }
import ./refusal { Refusal }
import ./rounding/nudging
import ./shape { Joint, Shape }
import ./split { Layer, Split, are_divided, tiles_of }
import ./swing { Direction, Swing }
import ./travel { Hold, are_covers, are_ripped, is_flap, is_possible }

// `from` is beyond the axis, and is where the paper is picked up.
pub data Fold { axis: Line, from: Point, grip: Grip = :everything, direction: Direction = :over }

// `step` is the number of the step that makes it.
pub fn Fold.make(self, edit paper: Paper, step: Int) -> Swing {
  claim if fails { identical(paper, old paper) }

  // The layers that are chosen swing as asked, and nothing else does.
  claim if succeeds {
    stack = (old paper).facets
    split = @split(stack)
    moves = @choose(stack, split.layers)
    any divisions: List<Division> {
      are_divided(split.near, split.layers, moves, divisions)
        and is_parted(stack, divisions, result.still, result.flap)
    }
  }

  claim if succeeds {
    identical(result.axis, @axis)
      and result.direction == @direction
      and identical(paper.facets, result.landed())
  }

  // It's only refused if the layers can't be chosen, or if nothing would move or nothing stay.
  claim if fails why {
    stack = (old paper).facets
    split = @split(stack)
    if @choose(stack, split.layers) fails reason {
      identical(why, reason)
    } else {
      moves = @choose(stack, split.layers)
      why is :line_misses
        and (split.layers.is_empty() or every i, near in split.near {
          near.is_empty() and tiles_of(i, split.layers, moves, false).is_empty()
        })
    }
  }

  // A fold of every layer is only refused if its line misses, and only a held layer makes a tear.
  claim if @grip is :everything and fails why { why is :line_misses }
  claim if fails Refusal.would_tear(_, _) { @grip is :layers(_, _) }

  split = @split(paper.facets)
  divisions = split.divide(@choose(paper.facets, split.layers))
  if split.layers.is_empty() or divisions.all(division => division.stays.is_empty()) {
    fail Refusal.line_misses
  }

  paper.fold(step, @axis, @direction, divisions)
}

fn Fold.split(self, facets: [Facet]) -> Split {
  claim result.near.size == facets.size and result.lies_in(facets)

  Split.of(facets, nudging.divide(self, facets))
}

// What a fold has to go by, for each of the layers beyond its line: where it is on the table, which
// panel it's in and what the fingers do with it. `joints` is where those layers are joined.
data Grasp { shapes: List<Shape>, panels: List<Int>, holds: List<Hold>, joints: List<Joint> }

fn Fold.grasp(self, facets: [Facet], layers: [Layer]) -> Grasp {
  shapes = layers.map(layer => layer.on_table)
  joints = @joints(facets, layers)
  panels = panel.find(layers.map(layer => facets[layer.facet].face), joints)
  holds = @grip.holds(@from, @axis, shapes, panels)
  Grasp { shapes, panels, holds, joints }
}

// Returns whether each layer moves.
pub fn Fold.choose(self, facets: [Facet], layers: [Layer]) -> List<Bool> {
  claim if succeeds {
    Grasp { shapes, panels, holds, joints } = @grasp(facets, layers)
    is_flap(result, shapes, panels, holds, joints)
      and is_possible(result, shapes, holds, joints, @direction)
  }

  claim if fails why { why is :would_tear(_, _) | :blocked(_) | :too_few_layers(_) }

  // A tear shows just the joints between the flap and the rest, and the held layers at them.
  claim if fails Refusal.would_tear(shown, creases) {
    Grasp { shapes, panels, holds, joints } = @grasp(facets, layers)
    any flap: List<Bool> {
      is_flap(flap, shapes, panels, holds, joints) and any ripped: List<Joint> {
        are_ripped(ripped, flap, holds, joints)
          and shows_tear(shown, creases, ripped, shapes, holds)
      }
    }
  }

  // A blocked fold shows just the layers in the flap's path that don't come along.
  claim if fails Refusal.blocked(shown) {
    Grasp { shapes, panels, holds, joints } = @grasp(facets, layers)
    any flap: List<Bool> {
      is_flap(flap, shapes, panels, holds, joints) and any blamed: List<Int> {
        are_covers(blamed, flap, shapes, @direction) and shows(shown, shapes, blamed)
      }
    }
  }

  Grasp { shapes, panels, holds, joints } = @grasp(facets, layers)
  travel.travelers(shapes, panels, holds, joints, @direction) catch obstacle {
    refusal = explain(obstacle, shapes, holds)

    // This shows the prover that the obstacle's joints are the ones that the claim asks for.
    prove if obstacle is :tear(ripped) {
      refusal is :would_tear(shown, creases) and shows_tear(shown, creases, ripped, shapes, holds)
    }

    fail refusal
  }
}

// Where the layers are joined to each other, on the table. A crease on the fold line doesn't count.
// It's a hinge, which lets one side go without the other.
fn Fold.joints(self, facets: [Facet], layers: [Layer]) -> List<Joint> {
  shape.joints(layers.map(layer => layer.in_sheet))
    .map(joint => {
      placement = facets[layers[joint.first].facet].placement
      Joint { ..joint, along: placement.apply_to_segment(joint.along) }
    })
    .filter(joint => not @axis.touches(joint.along.from) or not @axis.touches(joint.along.to))
}
