// Where a closed fold lies now, and whether its flap can swing back. In each function `ready` has
// the same facets as `stack`, as they'd lie if it were that fold's turn to be opened.
//
// `find` and `is_clear` answer yes or no, to decide which folds still count as closed.
// `find_or_refuse` answers for `open step`, and has to show the teacher what's wrong. They go by
// the same hinges, covers and overhangs, and these differences are meant:
// - `find` needs all the hinges to agree, so any of them gives the line. `find_or_refuse` takes the
//   longest straight part of the crease, so that it can blame the rest.
// - Only `find_or_refuse` looks for a crease that's been folded the other way, since it has to call
//   that fold open and not blocked. For the others, such a flap just doesn't swing that way.
// - `is_clear` takes whole facets for layers, which is quicker. `find_or_refuse` takes their pieces
//   beyond the line, so that it counts and shows the layers that a blocked `fold` would.
import ./closed_folds { ClosedFold }
import ./facet { Facet }
import ./geometry { Line, Segment, distance, tolerance }
import ./refusal { Refusal }
import ./rounding/margins { hair }
import ./shape { Joint, Shape }
import ./travel

// It's none if parts of the fold's crease have been moved apart, or bent another way.
pub fn find(fold: ClosedFold, stack: [Facet], ready: [Facet]) -> ClosedFold? {
  hinges = try hinges_of(fold, stack, ready)

  // If only its flap is left, it has no crease, and turning the paper over about any line undoes
  // it.
  first = hinges.first() else return fold

  // Either side would do, to within rounding. This is the lower.
  found = if first.held < first.moved { first.by_held } else { first.by_moved }
  are_agreed = hinges.all(
    hinge => is_same_swing(hinge.by_held, found) and is_same_swing(hinge.by_moved, found)
  )
  if are_agreed { found } else { none }
}

// Whether its flap can swing as a fold's does: from one side of the line, with nothing in the way.
pub fn is_clear(found: ClosedFold, stack: [Facet]) -> Bool {
  stack.all(facet => facet.folds.has(found.step))
    or (overhangs(found, stack).is_empty() and covers(found, stack, whole => [whole]).is_empty())
}

// It's none if some of the crease isn't bent as the fold left it.
pub fn find_or_refuse(fold: ClosedFold, stack: [Facet], ready: [Facet]) -> ClosedFold? {
  claim if succeeds and result is some(found) { found.step == fold.step }

  hinges = try hinges_of(fold, stack, ready)
  if hinges.any(hinge => hinge.is_reversed(stack)) { return none }

  // If only its flap is left, undoing it turns the paper over.
  found = longest_straight(hinges) else return fold
  bent = hinges.filter(hinge => not is_same_swing(hinge.by_held, found))
  check_untorn(
    bent.filter(
      hinge => not [hinge.along.from, hinge.along.to].all(end => found.axis.touches(end))
    ),
    stack,
  )

  in_the_way = covers(found, stack, whole => whole.split(found.axis).1.pieces())
  if not in_the_way.is_empty() { fail Refusal.blocked(in_the_way) }

  sticking_out = overhangs(found, stack)
  if not sticking_out.is_empty() { fail Refusal.overhangs(sticking_out) }

  // These are on the line, but have been doubled back, so they'd have to swing the other way.
  check_untorn(bent, stack)
  found
}

// A stretch of a fold's crease, on the table. `moved` and `held` are the positions of the facets
// there that the fold did and didn't move. Each gives a swing that would open just this stretch.
data Hinge { along: Segment, moved: Int, held: Int, by_moved: ClosedFold, by_held: ClosedFold }

// It's none if one side of a hinge has been turned over without the other.
fn hinges_of(fold: ClosedFold, stack: [Facet], ready: [Facet]) -> List<Hinge>? {
  claim if result is some(found) {
    every hinge in found { hinge.by_held.step == fold.step }
  }

  var hinges = List<Hinge>()
  for Joint { first, second, along } in shape.joints(stack.map(facet => facet.shape)) {
    is_first_moved = stack[first].folds.has(fold.step)
    if is_first_moved == stack[second].folds.has(fold.step) { continue }

    (moved, held) = if is_first_moved { (first, second) } else { (second, first) }
    (by_moved, by_held) =
      (carried_by(fold, stack[moved], ready), carried_by(fold, stack[held], ready))
    if by_moved.direction != by_held.direction { return none }

    on_table = stack[held].placement.apply_to_segment(along)
    hinges.push(Hinge { along: on_table, moved, held, by_moved, by_held })
  }

  hinges
}

// The swing that would open the most of the crease.
fn longest_straight(hinges: [Hinge]) -> ClosedFold? {
  stretches = hinges.map(hinge => (hinge.by_held, hinge.along.length()))
  stretches.max_by(((one, _)) => {
    stretches.sum(((other, length)) => if is_same_swing(other, one) { length } else { 0.0 })
  })?.0
}

// If the flap is on the wrong side of the paper, it has been opened and folded the other way.
fn Hinge.is_reversed(self, stack: [Facet]) -> Bool {
  is_shut = stack[@moved].face != stack[@held].face
  is_shut and (@moved > @held) != (@by_held.direction == :over)
}

// Where the fold would be if it had gone wherever that facet has.
fn carried_by(fold: ClosedFold, facet: Facet, ready: [Facet]) -> ClosedFold {
  was = ready.first_where(other => other.shape == facet.shape) else panic("it has the same facets")
  axis = facet.placement.apply_to_line(was.placement.inverse().apply_to_line(fold.axis))

  // If rounding were left to stretch the normal, each swing about it would multiply the error.
  stretch = axis.normal.length()
  ClosedFold {
    ..fold,
    axis: Line { normal: axis.normal / stretch, offset: axis.offset / stretch },
    direction: if facet.face == was.face { fold.direction } else { fold.direction.opposite() },
  }
}

fn is_same_swing(one: ClosedFold, other: ClosedFold) -> Bool {
  one.direction == other.direction
    and distance(one.axis.normal, other.axis.normal) <= tolerance
    and (one.axis.offset - other.axis.offset).abs() <= tolerance
}

fn check_untorn(ripped: [Hinge], stack: [Facet]) {
  if ripped.is_empty() { return }

  held = Set.of(ripped.map(hinge => hinge.held)).map(i => stack[i].on_table())
  fail Refusal.would_tear(held, ripped.map(hinge => hinge.along))
}

// The layers that the flap would pass through. `layers_of` parts a facet on the table into layers.
fn covers(
  found: ClosedFold,
  stack: [Facet],
  layers_of: fn(take Shape) -> List<Shape>,
) -> List<Shape> {
  var layers = List<Shape>(), moves = List<Bool>()
  for facet in stack {
    layers += layers_of(facet.on_table())
    moves.grow_to(layers.size, facet.folds.has(found.step))
  }

  travel.covering(layers, moves, found.direction).map(i => layers[i])
}

// The parts of the flap that reach back past its line.
fn overhangs(found: ClosedFold, stack: [Facet]) -> List<Shape> {
  stack.filter_map(facet => {
    if not facet.folds.has(found.step) { return none }

    whole = facet.on_table()
    reaches_back = whole.corners().any(at => found.axis.height(at) < -hair)
    if reaches_back { whole.split(found.axis).0 } else { none }
  })
}
