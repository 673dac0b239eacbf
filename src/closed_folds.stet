// The folds that are still closed, which can always be opened one by one, latest first.
import ./facet { Facet, table_corners }
import ./geometry { Line, Placement, Segment, distance, tolerance }
import ./refusal { Refusal }
import ./rounding/margins { hair }
import ./shape { Joint, Shape }
import ./swing { Direction, Swing }
import ./travel

// `step` is the number of the step that made it. `axis` and `direction` are of the swing that will
// open it, once every later fold is open.
//
// Opening a fold out of turn can trap another. Then that swing is kept as a fold of its own, to be
// taken back first, and `opens` is the step of the one that it opened.
pub data ClosedFold { step: Int, axis: Line, direction: Direction, opens: Int? = none }

pub fn ClosedFold.undoing(motion: Swing, step: Int) -> ClosedFold {
  ClosedFold { step, axis: motion.axis.opposite(), direction: motion.direction }
}

pub fn ClosedFold.opening(self, stack: [Facet]) -> Swing {
  Swing {
    axis: @axis,
    direction: @direction,
    still: stack.filter(facet => not facet.folds.has(@step)),
    flap: stack.filter(facet => facet.folds.has(@step)),
  }
}

// As it is once the whole stack has been turned over about the line.
pub fn ClosedFold.turned_over(self, line: Line) -> ClosedFold {
  mirror = Placement {}.reflected(line)
  ClosedFold { ..self, axis: mirror.apply_to_line(@axis), direction: @direction.opposite() }
}

// What's closed once that step's fold has been made. If that takes back a closed fold, by moving
// either of its sides, and the rest can still be opened, then neither of the two is closed.
pub fn after(folds: [ClosedFold], step: Int, motion: Swing) -> List<ClosedFold> {
  // The paper lies as it did before the latest fold, or else just turned over.
  if folds.last() is some(latest) and latest.opens is none and latest.is_opened_by(motion) {
    earlier = folds[..folds.size - 1]
    if latest.moved(motion.flap, but_not: motion.still) { return copy earlier }
    return earlier.map(closed => closed.turned_over(motion.axis))
  }

  for i in reverse 0..folds.size - 1 {
    if folds[i].opens is not none or not folds[i].has_sides_of(motion) { continue }
    if open_early(folds, i, motion) is some(left) { return left }
  }

  folds + [ClosedFold.undoing(motion, step)]
}

fn ClosedFold.moved(self, these: [Facet], but_not: [Facet]) -> Bool {
  these.all(facet => facet.folds.has(@step)) and not but_not.any(facet => facet.folds.has(@step))
}

fn ClosedFold.has_sides_of(self, motion: Swing) -> Bool {
  @moved(motion.flap, but_not: motion.still) or @moved(motion.still, but_not: motion.flap)
}

fn ClosedFold.is_opened_by(self, motion: Swing) -> Bool {
  if @moved(motion.flap, but_not: motion.still) { return motion.direction == @direction }

  // Swinging the other side comes to the same, but with the whole stack turned over.
  is_same_side = motion.axis.normal.dot(@axis.normal) > 0.0
  @moved(motion.still, but_not: motion.flap) and (motion.direction != @direction) == is_same_side
}

// Returns the other folds, if the swing opens the one at `early` and they can all be opened after
// it.
fn open_early(folds: [ClosedFold], early: Int, motion: Swing) -> List<ClosedFold>? {
  before = motion.still + motion.flap
  found = try folds[early].found_in(before, opened_out(folds[early + 1..], before))
  if not found.is_opened_by(motion) { return none }

  without(folds, [found.step], before, motion.landed())
}

fn opened_out(folds: [ClosedFold], take stack: List<Facet>) -> List<Facet> {
  var opened = stack
  for closed in reverse folds { opened = closed.opening(opened).landed() }
  opened
}

// Returns the folds that aren't from those steps, where they'll lie in their turns, if just they
// can be opened from `stack`. All of the folds can be from `whole`, which has the same facets. Even
// an earlier one can be trapped, since two flaps that land out of turn may swap places.
fn without(folds: [ClosedFold], steps: [Int], whole: [Facet], stack: [Facet]) -> List<ClosedFold>? {
  // The paper is opened out twice over: by every fold, and by just those that are left.
  var planned = copy whole, actual = copy stack, left = List<ClosedFold>()
  for closed in reverse folds {
    if not steps.has(closed.step) {
      found = try closed.found_in(actual, planned)
      if not found.is_clear(actual) { return none }
      actual = found.opening(actual).landed()
      left.push(found)
    }

    planned = closed.opening(planned).landed()
  }

  left.reversed()
}

// Where the fold is in the stack, given the same facets as they lie when it's ready to be opened.
// It's none if parts of its crease have been moved apart, or bent another way.
fn ClosedFold.found_in(self, stack: [Facet], ready: [Facet]) -> ClosedFold? {
  places = @crease(stack)
    .flat_map(joint => [joint.first, joint.second])
    .map(i => @carried_by(stack[i], ready))

  // If only its flap is left, it has no crease, and turning the paper over about any line undoes
  // it.
  first = places.first() else return self
  if places.all(place => place.is_same_swing(first)) { first } else { none }
}

// The joints between its flap and the rest.
fn ClosedFold.crease(self, stack: [Facet]) -> List<Joint> {
  shape.joints(stack.map(facet => facet.shape))
    .filter(joint => stack[joint.first].folds.has(@step) != stack[joint.second].folds.has(@step))
}

fn ClosedFold.carried_by(self, facet: Facet, ready: [Facet]) -> ClosedFold {
  was = ready.first_where(other => other.shape == facet.shape) else panic("it has the same facets")
  axis = facet.placement.apply_to_line(was.placement.inverse().apply_to_line(@axis))

  // If rounding were left to stretch the normal, each swing about it would multiply the error.
  stretch = axis.normal.length()
  ClosedFold {
    ..self,
    axis: Line { normal: axis.normal / stretch, offset: axis.offset / stretch },
    direction: if facet.face == was.face { @direction } else { @direction.opposite() },
  }
}

fn ClosedFold.is_same_swing(self, other: ClosedFold) -> Bool {
  @direction == other.direction
    and distance(@axis.normal, other.axis.normal) <= tolerance
    and (@axis.offset - other.axis.offset).abs() <= tolerance
}

// Whether its flap can swing as a fold's does: from one side of the line, with nothing in the way.
fn ClosedFold.is_clear(self, stack: [Facet]) -> Bool {
  moves = stack.map(facet => facet.folds.has(@step))
  if moves.all(is_moving => is_moving) { return true }

  table_corners(@opening(stack).flap).all(at => @axis.height(at) >= -hair)
    and travel.covering(stack.map(facet => facet.on_table()), moves, @direction).is_empty()
}

// A stretch of a fold's crease, on the table. `held` is the position of the facet there that the
// fold didn't move, and `fold` has the swing that would open just this stretch.
data Hinge { along: Segment, held: Int, fold: ClosedFold }

// Where the fold lies now, if its flap can swing back while the later ones stay closed. It's none
// if any of its crease has been opened.
pub fn out_of_turn(folds: [ClosedFold], step: Int, stack: [Facet]) -> ClosedFold? {
  claim if succeeds and result is some(found) { found.step == step }

  if folds.any(closed => closed.opens == step) { return none }

  early = try folds.find_where(closed => closed.step == step)
  hinges = try folds[early].hinges(stack, opened_out(folds[early + 1..], stack))

  // If only its flap is left, undoing it turns the paper over.
  Hinge { fold, .. } = hinges.max_by(one => {
    hinges.sum(other => if other.fold.is_same_swing(one.fold) { other.along.length() } else { 0.0 })
  }) else return folds[early]

  bent = hinges.filter(hinge => not hinge.fold.is_same_swing(fold))
  check_untorn(
    bent.filter(hinge => not [hinge.along.from, hinge.along.to].all(end => fold.axis.touches(end))),
    stack,
  )
  fold.check_way(stack)

  // These are on the line, but have been doubled back, so they'd have to swing the other way.
  check_untorn(bent, stack)
  fold
}

// It's none if some of the crease isn't bent as the fold left it. `ready` is as for `found_in`.
fn ClosedFold.hinges(self, stack: [Facet], ready: [Facet]) -> List<Hinge>? {
  claim if result is some(found) {
    every hinge in found { hinge.fold.step == @step }
  }

  var hinges = List<Hinge>()
  for Joint { first, second, along } in @crease(stack) {
    (moved, held) = if stack[first].folds.has(@step) { (first, second) } else { (second, first) }
    fold = @carried_by(stack[held], ready)
    if @carried_by(stack[moved], ready).direction != fold.direction { return none }

    // If the flap is on the wrong side of the paper, it has been opened and folded the other way.
    is_shut = stack[moved].face != stack[held].face
    if is_shut and (moved > held) != (fold.direction == :over) { return none }

    hinges.push(Hinge { along: stack[held].placement.apply_to_segment(along), held, fold })
  }

  hinges
}

fn check_untorn(ripped: [Hinge], stack: [Facet]) {
  if ripped.is_empty() { return }

  held = Set.of(ripped.map(hinge => hinge.held)).map(i => stack[i].on_table())
  fail Refusal.would_tear(held, ripped.map(hinge => hinge.along))
}

// Refuses a flap that's covered, or that isn't all on one side of its line.
fn ClosedFold.check_way(self, stack: [Facet]) {
  // As for a fold, each piece of a facet that's beyond the line is a layer.
  var layers = List<Shape>(), moves = List<Bool>()
  for facet in stack {
    layers += facet.on_table().split(@axis).1.pieces()
    moves.grow_to(layers.size, facet.folds.has(@step))
  }

  covers = travel.covering(layers, moves, @direction)
  if not covers.is_empty() { fail Refusal.blocked(covers.map(i => layers[i])) }

  overhangs = @opening(stack).flap
    .map(facet => facet.on_table().split(@axis).0)
    .filter(part => part.corners().any(at => @axis.height(at) < -hair))
  if not overhangs.is_empty() { fail Refusal.overhangs(overhangs) }
}

// Leaves out the folds that were opened out of turn, and the swings that opened them, if the rest
// can be opened without taking those back. Some can only go together.
pub fn tidied(folds: [ClosedFold], stack: [Facet]) -> List<ClosedFold> {
  pairs: List<List<Int>> = folds.filter_map(closed => [try closed.opens, closed.step])
  if pairs.size > 1 and without(folds, pairs.flat_map(steps => steps), stack, stack) is some(left) {
    return left
  }

  for steps in reverse pairs {
    if without(folds, steps, stack, stack) is some(left) { return tidied(left, stack) }
  }

  copy folds
}
