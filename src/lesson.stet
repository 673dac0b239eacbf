// Follows a plan with paper, and keeps what happened at each step.
import ./creases { Crease }
import ./facet { Facet, table_corners }
import ./fold { Fold }
import ./geometry { Bounds, Line, Point, Segment, distance, point, tolerance }
import ./landing
import ./marks { Mark, Marked }
import ./paper { Cut, Paper, Snip }
import ./plan { Action, Marking, Plan, Step, Turn }
import ./refusal { Refusal }
import ./rounding/cuts { snap_cut }
import ./rounding/margins { landing_margin }
import ./rounding/nudging
import ./rounding/snapping { corners, snap, snap_ends }
import ./swing { Swing }

// An action, once its points and lines have been found on the paper. Undoing a step that opened a
// crease bends it again, and is called taking that step back.
pub type Move =
  | fold(Fold)
  | unfold
  | open(step: Int)
  | take_back(step: Int)
  | flip(Line)
  | snip(Cut)

// A mark that a fold has to take to a point.
data Errand { mark: Mark, goal: Point }

pub type Change = swung(Swing) | snipped(Snip)

pub data Scene { move: Move, before: List<Facet>, change: Change, after: List<Facet> }

// A refused step has no move if its points couldn't be found.
pub type Ending =
  | opened(opening: List<Scene>, creases: List<Crease>)
  | refused(Step, Move?, Refusal)
  | mark_refused(Marking, Refusal)

// `scenes` has one for each of the plan's steps that was done, `marks` has those that were made,
// and `paper` is as it lies at the end.
pub data Lesson { plan: Plan, scenes: List<Scene>, marks: List<Mark>, ending: Ending, paper: Paper }

// Whether each scene starts with the stack that the one before it left, and ends as its swing
// lands.
spec fn is_continuous(scenes: [Scene]) -> Bool {
  every i, scene in scenes {
    (i == 0 or identical(scene.before, scenes[i - 1].after))
      and if scene.change is :swung(motion) { identical(scene.after, motion.landed()) }
  }
}

pub fn follow(take instructions: Plan) -> Lesson {
  claim is_continuous(result.scenes)

  // No step or mark is skipped, and a refusal names the first that wasn't done.
  claim match result.ending {
    :opened(_, _) => result.scenes.size == result.plan.steps.size
      and result.marks.size == result.plan.markings.size
    :refused(step, _, _) => identical(result.plan.steps.get(result.scenes.size), step)
    :mark_refused(marking, _) => identical(result.plan.markings.get(result.marks.size), marking)
  }

  var sheet = Paper(instructions.sheet), scenes = List<Scene>(), made = List<Mark>()
  loop {
    invariant if scenes.last() is some(last) { identical(last.after, sheet.facets) }

    if instructions.markings.get(made.size) is some(marking)
        and (marking.steps_before <= scenes.size or scenes.size == instructions.steps.size) {
      mark = Marked { stack: sheet.facets, marks: made }.new_mark(marking) catch why {
        ending: Ending = :mark_refused(marking, why)
        return Lesson { plan: instructions, scenes, marks: made, ending, paper: sheet }
      }

      made.push(mark)
      continue
    }

    step = instructions.steps.get(scenes.size) else break
    (move, errand) = locate(step.action, Marked { stack: sheet.facets, marks: made }) catch why {
      ending: Ending = :refused(step, none, why)
      return Lesson { plan: instructions, scenes, marks: made, ending, paper: sheet }
    }

    scene = perform_with(errand, edit sheet, move, scenes.size + 1) catch why {
      ending: Ending = :refused(step, move, why)
      return Lesson { plan: instructions, scenes, marks: made, ending, paper: sheet }
    }

    scenes.push(scene)
  }

  swings = scenes.filter_map(scene => if scene.change is :swung(motion) { motion } else { none })
  pattern = creases.pattern(sheet.facets, swings)
  opening = open_out(edit sheet, scenes.size)
  Lesson {
    plan: instructions,
    scenes,
    marks: made,
    ending: :opened(opening, pattern),
    paper: sheet,
  }
}

fn perform_with(errand: Errand?, edit sheet: Paper, move: Move, step: Int) -> Scene {
  claim if fails { identical(sheet, old sheet) }
  claim if succeeds { is_filmed(result, old sheet, sheet) }

  // A fold that takes a mark somewhere puts it there, within 0.1 mm, or is refused.
  claim if succeeds and errand is some(asked) {
    asked.mark.position(sheet.facets) is some(at) and distance(at, asked.goal) <= 0.1
  }

  Errand { mark, goal } = errand else return perform(edit sheet, move, step)
  var folded = sheet
  scene = perform(edit folded, move, step)

  // A mark that starts 0.1 mm from its goal is near enough, even if it's left behind.
  has_arrived = mark.position(folded.facets) is some(end)
    and distance(end, goal) <= landing_margin
    and mark.position(sheet.facets) is some(start)
    and distance(start, end) > tolerance
  if not has_arrived { fail Refusal.stays_behind(mark.name) }

  sheet = folded
  scene
}

// Whether the scene is what happened to the paper.
spec fn is_filmed(scene: Scene, before: Paper, after: Paper) -> Bool {
  identical(scene.before, before.facets)
    and identical(scene.after, after.facets)
    and if scene.change is :swung(motion) { identical(scene.after, motion.landed()) }
}

// `step` is the step's number, counting from 1.
fn perform(edit sheet: Paper, move: Move, step: Int) -> Scene {
  // A step that's refused leaves the paper as it was.
  claim if fails { identical(sheet, old sheet) }
  claim if succeeds { is_filmed(result, old sheet, sheet) }

  (before, undone) = (sheet.facets, move.step_undone(sheet))
  change: Change = match move {
    :fold(request) => :swung(request.make(edit sheet, step))
    :unfold | :take_back(_) => :swung(sheet.unfold() else fail Refusal.nothing_to_unfold)
    :open(made_by) => :swung(sheet.open(step, made_by) else fail Refusal.not_closed(made_by))
    :flip(axis) => :swung(sheet.flip(axis))
    :snip(cut) => {
      var snipped = sheet
      snip = snipped.snip(cut)
      if snip.scraps().is_empty() { fail Refusal.cut_misses }
      if snipped.facets.is_empty() { fail Refusal.cut_takes_all }
      sheet = snipped
      :snipped(snip)
    }
  }

  shown: Move = if undone is some(earlier) and change.bends_paper() {
    :take_back(earlier)
  } else {
    move
  }

  Scene { move: shown, before, change, after: sheet.facets }
}

// The earlier step that the move would undo, if it's that kind of move.
fn Move.step_undone(self, sheet: Paper) -> Int? {
  match self {
    :unfold | :take_back(_) => sheet.latest_closed()
    :open(step) => step
    :fold(_) | :flip(_) | :snip(_) => none
  }
}

fn Change.bends_paper(self) -> Bool {
  self is :swung(motion) and not creases.pressed_by(motion).is_empty()
}

// Opens every fold, and turns the sheet face up. These moves are numbered on from `last_step`.
fn open_out(edit sheet: Paper, last_step: Int) -> List<Scene> {
  var scenes = List<Scene>()
  while sheet.latest_closed() is not none {
    var scene = perform_unrefused(edit sheet, :unfold, last_step + scenes.size + 1)

    // If only the flap is left of a fold, undoing it just turns the paper over.
    if scene.change is :swung(motion) and motion.still.is_empty() {
      scene.move = :flip(motion.axis)
    }

    scenes.push(scene)
  }

  if sheet.facets[0].face is :back {
    // This is the way that leaves it most nearly upright.
    turn: Turn = if sheet.facets[0].placement.x_axis.x < 0.0 { :sideways } else { :upward }
    flip: Move = :flip(flip_axis(turn, sheet.facets))
    scenes.push(perform_unrefused(edit sheet, flip, last_step + scenes.size + 1))
  }

  scenes
}

fn perform_unrefused(edit sheet: Paper, move: Move, step: Int) -> Scene {
  perform(edit sheet, move, step) catch _ { panic("nothing blocks an unfold or a flip") }
}

fn locate(action: Action, marked: Marked) -> (Move, Errand?) {
  // Each fold that takes a mark to a point or onto a line has that for its errand.
  claim if succeeds and action is :fold(_, :named(name), :to(target), _) {
    result.1 is some(errand)
      and errand.mark.name == name
      and if target is :point(place) { identical(errand.goal, marked.point(place)) }
  }

  facets = marked.stack
  var errand: Errand? = none
  move: Move = match action {
    :fold(grip, lifted, aim, direction) => {
      landmarks = corners(facets)
      (from, axis, asked) = match aim {
        :to(target) => {
          aimed = landing.path(lifted, target, marked, landmarks)
          if lifted is :named(name) { errand = Errand { mark: marked.named(name), goal: aimed.to } }
          path = snap_ends(aimed, landmarks)
          (path.from, Line.between(path.from, path.to), aimed)
        }
        :along(ends) => {
          at = marked.point(lifted)
          side = snap(at, landmarks)
          line = snap_ends(marked.segment_beside(at, ends), landmarks).line().facing(side)
          (side, line, Segment { from: side, to: line.reflect(side) })
        }
      }

      rough = Fold { axis, from, grip, direction }
      :fold(Fold { ..rough, axis: nudging.fold_line(rough, asked, landmarks, facets) })
    }
    :unfold => :unfold
    :open(step) => :open(step)
    :flip(turn) => :flip(flip_axis(turn, facets))
    :snip(polygon) => :snip(:inside(snap_cut(polygon.map(place => marked.point(place)), facets)))
    :punch(center, diameter) => :snip(:inside(plan.circle(marked.point(center), diameter)))
    :trim(side, ends) => {
      (scrap, landmarks) = (marked.point(side), corners(facets))
      line = snap_ends(marked.segment_beside(scrap, ends), landmarks).line().facing(scrap)
      :snip(:beyond(nudging.trim_line(line, scrap, landmarks, facets)))
    }
  }

  (move, errand)
}

// The stack turns about its own middle, so that it stays where it is.
fn flip_axis(turn: Turn, facets: [Facet]) -> Line {
  middle = Bounds.around(table_corners(facets)).center()
  Line.through(middle, middle + if turn is :sideways { point(0.0, 1.0) } else { point(-1.0, 0.0) })
}
