// Follows a plan with paper, and keeps what happened at each step.
import ./ending { Ending, open_out }
import ./errand { perform_if_mark_arrives }
import ./facet { Facet }
import ./locating { locate }
import ./marks { Mark, Marked }
import ./paper { Paper }
import ./plan { Plan }
import ./scene { Scene }

// `scenes` has one for each of the plan's steps that was done, `marks` has those that were made,
// and `paper` is as it lies at the end.
pub data Lesson { plan: Plan, scenes: List<Scene>, marks: List<Mark>, ending: Ending, paper: Paper }

// The stack after the last step that was done, before the ending opens it out.
pub fn Lesson.last_stack(self) -> [Facet] { @scenes.last()?.after else @paper.facets }

// Whether each scene starts with the stack that the one before it left, and ends as its swing
// lands.
spec fn is_continuous(scenes: [Scene]) -> Bool {
  every i, scene in scenes {
    (i == 0 or identical(scene.before, scenes[i - 1].after))
      and if scene.change is :swung(motion) { identical(scene.after, motion.landed()) }
  }
}

pub fn follow(take instructions: Plan) -> Lesson {
  claim is_continuous(result.scenes)

  // No step or mark is skipped, and a refusal names the first that wasn't done.
  claim match result.ending {
    :opened(_, _) => result.scenes.size == result.plan.steps.size
      and result.marks.size == result.plan.markings.size
    :refused(step, _, _) => identical(result.plan.steps.get(result.scenes.size), step)
    :mark_refused(marking, _) => identical(result.plan.markings.get(result.marks.size), marking)
  }

  var sheet = Paper(instructions.sheet), scenes = List<Scene>(), made = List<Mark>()
  var stop: Ending? = none
  loop {
    invariant if scenes.last() is some(last) { identical(last.after, sheet.facets) }

    if instructions.markings.get(made.size) is some(marking)
        and (marking.steps_before <= scenes.size or scenes.size == instructions.steps.size) {
      mark = Marked { stack: sheet.facets, marks: made }.new_mark(marking) catch why {
        stop = :mark_refused(marking, why)
        break
      }

      made.push(mark)
      continue
    }

    step = instructions.steps.get(scenes.size) else break
    (move, errand) = locate(step.action, Marked { stack: sheet.facets, marks: made }) catch why {
      stop = :refused(step, none, why)
      break
    }

    scene = perform_if_mark_arrives(edit sheet, move, scenes.size + 1, errand) catch why {
      stop = :refused(step, move, why)
      break
    }

    scenes.push(scene)
  }

  ending = stop else open_out(edit sheet, scenes)
  Lesson { plan: instructions, scenes, marks: made, ending, paper: sheet }
}
