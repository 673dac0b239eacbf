// Makes one move with the paper, and keeps what it did.
import ./creases
import ./facet { Facet }
import ./fold { Fold }
import ./geometry { Line }
import ./paper { Cut, Paper, Snip }
import ./refusal { Refusal }
import ./swing { Swing }

// An action, once its points and lines have been found on the paper. Undoing a step that opened a
// crease bends it again, and is called taking that step back.
pub type Move =
  | fold(Fold)
  | unfold
  | open(step: Int)
  | take_back(step: Int)
  | flip(Line)
  | snip(Cut)

pub type Change = swung(Swing) | snipped(Snip)

pub data Scene { move: Move, before: List<Facet>, change: Change, after: List<Facet> }

// Whether the scene is what happened to the paper.
pub spec fn is_filmed(scene: Scene, before: Paper, after: Paper) -> Bool {
  identical(scene.before, before.facets)
    and identical(scene.after, after.facets)
    and if scene.change is :swung(motion) { identical(scene.after, motion.landed()) }
}

// `step` is the step's number, counting from 1.
pub fn perform(edit sheet: Paper, move: Move, step: Int) -> Scene {
  // A step that's refused leaves the paper as it was.
  claim if fails { identical(sheet, old sheet) }
  claim if succeeds { is_filmed(result, old sheet, sheet) }

  (before, undone) = (sheet.facets, move.step_undone(sheet))
  change: Change = match move {
    :fold(request) => :swung(request.make(edit sheet, step))
    :unfold | :take_back(_) => :swung(sheet.unfold() else fail Refusal.nothing_to_unfold)
    :open(made_by) => :swung(sheet.open(step, made_by) else fail Refusal.not_closed(made_by))
    :flip(axis) => :swung(sheet.flip(axis))
    :snip(cut) => {
      var snipped = sheet
      snip = snipped.snip(cut)
      if snip.scraps().is_empty() { fail Refusal.cut_misses }
      if snipped.facets.is_empty() { fail Refusal.cut_takes_all }
      sheet = snipped
      :snipped(snip)
    }
  }

  shown: Move = if undone is some(earlier) and change.bends_paper() {
    :take_back(earlier)
  } else {
    move
  }

  Scene { move: shown, before, change, after: sheet.facets }
}

// The earlier step that the move would undo, if it's that kind of move.
fn Move.step_undone(self, sheet: Paper) -> Int? {
  match self {
    :unfold | :take_back(_) => sheet.latest_closed()
    :open(step) => step
    :fold(_) | :flip(_) | :snip(_) => none
  }
}

fn Change.bends_paper(self) -> Bool {
  self is :swung(motion) and not creases.pressed_by(motion).is_empty()
}
