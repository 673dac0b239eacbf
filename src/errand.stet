// Checks that a fold which is told where to take a mark does take it there.
import ./geometry { Point, distance, tolerance }
import ./marks { Mark }
import ./paper { Paper }
import ./refusal { Refusal }
import ./rounding/margins { landing_margin }
import ./scene { Move, Scene, is_filmed, perform }

// A mark that a fold has to take to a point.
pub data Errand { mark: Mark, goal: Point }

// Performs the move, but refuses it if it has an errand and the mark doesn't arrive.
pub fn perform_if_mark_arrives(edit sheet: Paper, move: Move, step: Int, errand: Errand?) -> Scene {
  claim if fails { identical(sheet, old sheet) }
  claim if succeeds { is_filmed(result, old sheet, sheet) }

  // A fold that takes a mark somewhere puts it there, within 0.1 mm, or is refused.
  claim if succeeds and errand is some(asked) {
    asked.mark.position(sheet.facets) is some(at) and distance(at, asked.goal) <= 0.1
  }

  Errand { mark, goal } = errand else return perform(edit sheet, move, step)
  var folded = sheet
  scene = perform(edit folded, move, step)

  // A mark that starts 0.1 mm from its goal is near enough, even if it's left behind.
  has_arrived = mark.position(folded.facets) is some(end)
    and distance(end, goal) <= landing_margin
    and mark.position(sheet.facets) is some(start)
    and distance(start, end) > tolerance
  if not has_arrived { fail Refusal.stays_behind(mark.name) }

  sheet = folded
  scene
}
