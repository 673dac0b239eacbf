// How a lesson ends: with the sheet opened out, or at a step or a mark that's refused.
import ./creases { Crease }
import ./locating { flip_axis }
import ./paper { Paper }
import ./plan { Marking, Step, Turn }
import ./refusal { Refusal }
import ./scene { Move, Scene, perform }

// A refused step has no move if its points couldn't be found.
pub type Ending =
  | opened(opening: List<Scene>, creases: List<Crease>)
  | refused(Step, Move?, Refusal)
  | mark_refused(Marking, Refusal)

// `done` has a scene for each of the plan's steps.
pub fn open_out(edit sheet: Paper, done: [Scene]) -> Ending {
  claim result is :opened(_, _)

  swings = done.filter_map(scene => if scene.change is :swung(motion) { motion } else { none })
  pattern = creases.pattern(sheet.facets, swings)
  :opened(lay_flat(edit sheet, done.size), pattern)
}

// Opens every fold, and turns the sheet face up. These moves are numbered on from `last_step`.
fn lay_flat(edit sheet: Paper, last_step: Int) -> List<Scene> {
  var scenes = List<Scene>()
  while sheet.latest_closed() is not none {
    var scene = perform_unrefused(edit sheet, :unfold, last_step + scenes.size + 1)

    // If only the flap is left of a fold, undoing it just turns the paper over.
    if scene.change is :swung(motion) and motion.still.is_empty() {
      scene.move = :flip(motion.axis)
    }

    scenes.push(scene)
  }

  if sheet.facets[0].face is :back {
    // This is the way that leaves it most nearly upright.
    turn: Turn = if sheet.facets[0].placement.x_axis.x < 0.0 { :sideways } else { :upward }
    flip: Move = :flip(flip_axis(turn, sheet.facets))
    scenes.push(perform_unrefused(edit sheet, flip, last_step + scenes.size + 1))
  }

  scenes
}

fn perform_unrefused(edit sheet: Paper, move: Move, step: Int) -> Scene {
  perform(edit sheet, move, step) catch _ { panic("nothing blocks an unfold or a flip") }
}
