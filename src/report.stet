// A lesson as plain text, with the coordinates that the teacher needs to write her next step.
import ./facet { Facet }
import ./geometry { Point }
import ./lesson { Lesson }
import ./outline
import ./wording { decimal }

pub fn write(done: Lesson) -> Text {
  var text = "{done.plan.title}\n\n"
  for i, scene in done.scenes {
    text += "{i + 1}. {wording.caption(done.plan.steps[i], scene.move)} ({wording.effect(scene.change)})\n"
  }

  if done.ending is :refused(step, move, refusal) {
    text += "{done.scenes.size + 1}. {wording.caption(step, move)} (refused: {refusal.reason()})\n"
  } else if done.ending is :mark_refused(marking, refusal) {
    text += "Mark {marking.name} (refused: {refusal.reason()})\n"
  }

  text += "\nThe stack, from the top down:\n"
  stack = done.last_stack()
  for facet in reverse stack { text += "  {describe(facet)}\n" }
  if not done.marks.is_empty() { text += "\nThe marks:\n" }
  for mark in done.marks {
    text += "  {mark.name} {mark.position(stack).map(coordinates) else "cut off"}\n"
  }

  text + "\n{wording.account(done.paper)}.\n"
}

fn describe(facet: Facet) -> Text {
  loops = outline.loops(facet.on_table()).map(corners => corners.map(coordinates).join(" "))
  "{facet.face.name.pad_end(5)} {wording.percent([facet]).pad_start(6)}  {loops.join(" | ")}"
}

fn coordinates(at: Point) -> Text { "{decimal(at.x, 2)},{decimal(at.y, 2)}" }
