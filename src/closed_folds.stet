// The folds that are still closed, which can always be opened one by one, latest first. This keeps
// their list, and hinges.stet looks at one of them on the paper.
import ./facet { Facet }
import ./geometry { Line, Placement }
import ./hinges
import ./swing { Direction, Swing }

// `step` is the number of the step that made it. `axis` and `direction` are of the swing that will
// open it, once every later fold is open.
//
// Opening a fold out of turn can trap another. Then that swing is kept as a fold of its own, to be
// taken back first, and `opens` is the step of the one that it opened.
pub data ClosedFold { step: Int, axis: Line, direction: Direction, opens: Int? = none }

pub fn ClosedFold.undoing(motion: Swing, step: Int) -> ClosedFold {
  ClosedFold { step, axis: motion.axis.opposite(), direction: motion.direction }
}

pub fn ClosedFold.opening(self, stack: [Facet]) -> Swing {
  Swing {
    axis: @axis,
    direction: @direction,
    still: stack.filter(facet => not facet.folds.has(@step)),
    flap: stack.filter(facet => facet.folds.has(@step)),
  }
}

// As it is once the whole stack has been turned over about the line.
pub fn ClosedFold.turned_over(self, line: Line) -> ClosedFold {
  mirror = Placement {}.reflected(line)
  ClosedFold { ..self, axis: mirror.apply_to_line(@axis), direction: @direction.opposite() }
}

// What's closed once that step's fold has been made. If that takes back a closed fold, by moving
// either of its sides, and the rest can still be opened, then neither of the two is closed.
pub fn add_or_cancel(folds: [ClosedFold], step: Int, motion: Swing) -> List<ClosedFold> {
  // The paper lies as it did before the latest fold, or else just turned over.
  if folds.last() is some(latest) and latest.opens is none and latest.is_opened_by(motion) {
    earlier = folds[..folds.size - 1]
    if latest.moved(motion.flap, but_not: motion.still) { return copy earlier }
    return earlier.map(closed => closed.turned_over(motion.axis))
  }

  for i in reverse 0..folds.size - 1 {
    if folds[i].opens is not none or not folds[i].has_sides_of(motion) { continue }
    if open_early(folds, i, motion) is some(left) { return left }
  }

  folds + [ClosedFold.undoing(motion, step)]
}

fn ClosedFold.moved(self, these: [Facet], but_not: [Facet]) -> Bool {
  these.all(facet => facet.folds.has(@step)) and not but_not.any(facet => facet.folds.has(@step))
}

fn ClosedFold.has_sides_of(self, motion: Swing) -> Bool {
  @moved(motion.flap, but_not: motion.still) or @moved(motion.still, but_not: motion.flap)
}

fn ClosedFold.is_opened_by(self, motion: Swing) -> Bool {
  if @moved(motion.flap, but_not: motion.still) { return motion.direction == @direction }

  // Swinging the other side comes to the same, but with the whole stack turned over.
  is_same_side = motion.axis.normal.dot(@axis.normal) > 0.0
  @moved(motion.still, but_not: motion.flap) and (motion.direction != @direction) == is_same_side
}

// Returns the other folds, if the swing opens the one at `early` and they can all be opened after
// it.
fn open_early(folds: [ClosedFold], early: Int, motion: Swing) -> List<ClosedFold>? {
  before = motion.still + motion.flap
  found = try hinges.find(folds[early], before, opened_out(folds[early + 1..], before))
  if not found.is_opened_by(motion) { return none }

  try_passing_over(folds, [found.step], before, motion.landed())
}

fn opened_out(folds: [ClosedFold], take stack: List<Facet>) -> List<Facet> {
  var opened = stack
  for closed in reverse folds { opened = closed.opening(opened).landed() }
  opened
}

// Returns the folds that aren't from those steps, where they'll lie in their turns, if just they
// can be opened from `stack`. All of the folds can be from `whole`, which has the same facets. Even
// an earlier one can be trapped, since two flaps that land out of turn may swap places.
fn try_passing_over(
  folds: [ClosedFold],
  steps: [Int],
  whole: [Facet],
  stack: [Facet],
) -> List<ClosedFold>? {
  // The paper is opened out twice over: by every fold, and by just those that are left.
  var planned = copy whole, actual = copy stack, left = List<ClosedFold>()
  for closed in reverse folds {
    if not steps.has(closed.step) {
      found = try hinges.find(closed, actual, planned)
      if not hinges.is_clear(found, actual) { return none }
      actual = found.opening(actual).landed()
      left.push(found)
    }

    planned = closed.opening(planned).landed()
  }

  left.reversed()
}

// Where that step's fold lies now, if its flap can swing back while the later ones stay closed.
// It's none if any of its crease has been opened.
pub fn out_of_turn(folds: [ClosedFold], step: Int, stack: [Facet]) -> ClosedFold? {
  claim if succeeds and result is some(found) { found.step == step }

  if folds.any(closed => closed.opens == step) { return none }

  early = try folds.find_where(closed => closed.step == step)
  hinges.find_or_refuse(folds[early], stack, opened_out(folds[early + 1..], stack))
}

// Leaves out the folds that were opened out of turn, and the swings that opened them, if the rest
// can be opened without taking those back. Some can only go together.
pub fn pass_over_opened(folds: [ClosedFold], stack: [Facet]) -> List<ClosedFold> {
  pairs: List<List<Int>> = folds.filter_map(closed => [try closed.opens, closed.step])
  if pairs.size > 1
      and try_passing_over(folds, pairs.flat_map(steps => steps), stack, stack) is some(left) {
    return left
  }

  for steps in reverse pairs {
    if try_passing_over(folds, steps, stack, stack) is some(left) {
      return pass_over_opened(left, stack)
    }
  }

  copy folds
}
