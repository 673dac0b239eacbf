// A teacher can open a fold by hand, with a `fold` along its crease, as well as by `unfold`.
import random
import ./facet { Facet, table_corners }
import ./geometry { polar }
import ./lesson { Lesson }
import ./plan { Step }
import ./report
import ./scene { Scene }
import ./shape
import ./swing { Swing }
import ./testing/helpers { typed }
import ./testing/plans { check_rules, follow, last_captions }
import ./testing/random_plans { Draft }
import ./wording

fn opening_steps(done: Lesson) -> Int {
  :opened(scenes, _) = done.ending else panic("the plan isn't refused")
  scenes.count(scene => scene.move is :unfold)
}

const card = "sheet square 200\nfold 100,100 to 50,50\nfold -100,0 to 100,0"

test "after a card is opened by hand, unfold opens its corner, and doesn't close the card" {
  done = follow("{card}\nfold top 1 at 100,0 to -100,0\nunfold")
  expect done.scenes[3].after.all(facet => facet.face == :front)
}

test "the ending doesn't close a fold that was opened by hand, by either of its sides" {
  opened = each("fold top 1 at 100,0 to -100,0", "flip\nfold top 1 at 0,0 to 200,0")
  expect opening_steps(follow("{card}\n{opened}")) == 1
}

test "after the first of two doors is opened by hand, unfold opens the second" {
  steps = """
    sheet square 200
    fold -100,0 to 0,0
    fold 100,0 to 0,0
    fold top flap at -10,0 along -50,0 -50,1: Open the left door
    unfold
    """
  expect report.write(follow(steps)) == """
    Folding, layer by layer

    1. Fold it over along the line (moves 1 of 2 facets)
    2. Fold it over along the line (moves 1 of 3 facets)
    3. Open the left door (moves 1 of 3 facets)
    4. Open the fold (moves 1 of 3 facets)

    The stack, from the top down:
      front    25%  50,100 50,-100 100,-100 100,100
      front    25%  -100,100 -100,-100 -50,-100 -50,100
      front    50%  -50,100 -50,-100 50,-100 50,100

    100% of the sheet is in 3 facets, and 0% in 0 scraps.

    """
}

test "a corner that's opened by hand leaves three of the four to unfold" {
  steps = """
    sheet square 200
    fold 100,100 to 0,0
    fold -100,100 to 0,0
    fold -100,-100 to 0,0
    fold 100,-100 to 0,0
    fold top flap at 20,20 along 100,0 0,100: Open the first corner
    unfold
    unfold
    unfold
    unfold
    """
  expect follow(steps).ending is :refused(Step { line_number: 10, .. }, _, :nothing_to_unfold)
}

test "a hem is opened where it lies, after its door has been" {
  steps = """
    sheet rectangle 200 100
    fold -100,0 to 0,0
    fold top flap at 0,0 to -20,0: Turn back a hem
    fold top flap at -30,0 along -50,0 -50,1: Open the door, with its hem
    unfold
    """
  expect report.write(follow(steps)) == """
    Folding, layer by layer

    1. Fold it over along the line (moves 1 of 2 facets)
    2. Turn back a hem (moves 1 of 3 facets)
    3. Open the door, with its hem (moves 2 of 3 facets)
    4. Open the fold (moves 1 of 3 facets)

    The stack, from the top down:
      front    20%  -90,50 -90,-50 -50,-50 -50,50
      front    75%  -50,50 -50,-50 100,-50 100,50
      front     5%  -100,50 -100,-50 -90,-50 -90,50

    100% of the sheet is in 3 facets, and 0% in 0 scraps.

    """
}

test "opening one of a fold's two layers is a step of its own" {
  steps = """
    sheet square 200
    fold -100,0 to 100,0
    fold 100,100 to 60,60
    fold top 1 at 65,65 along 60,100 100,60: Lift one of the two corners back
    unfold
    """
  expect report.write(follow(steps)) == """
    Folding, layer by layer

    1. Fold it over along the line (moves 1 of 2 facets)
    2. Fold it over along the line (moves 2 of 4 facets)
    3. Lift one of the two corners back (moves 1 of 4 facets)
    4. Take back step 3 (moves 1 of 4 facets)

    The stack, from the top down:
      back      2%  100,60 60,100 60,60
      front     2%  100,60 60,100 60,60
      back     48%  100,-100 100,60 60,100 0,100 0,-100
      front    48%  0,100 0,-100 100,-100 100,60 60,100

    100% of the sheet is in 4 facets, and 0% in 0 scraps.

    """
}

test "so is opening a fold over a later one" {
  steps = """
    sheet polygon -60,-60 60,-60 60,100 40,100 40,-40 -40,-40 -40,0 -60,0
    fold top flap at -50,-10 along -60,-20 -40,-20: Fold the short arm down
    fold top flap at 50,90 along 40,0 60,-20: Lay the long arm across
    fold top flap at -50,-30 along -60,-20 -40,-20: Open the short arm over it
    unfold
    """
  expect report.write(follow(steps)) == """
    Folding, layer by layer

    1. Fold the short arm down (moves 1 of 2 facets)
    2. Lay the long arm across (moves 1 of 3 facets)
    3. Open the short arm over it (moves 1 of 3 facets)
    4. Take back step 3 (moves 1 of 3 facets)

    The stack, from the top down:
      back   6.67%  -60,-40 -40,-40 -40,-20 -60,-20
      back  36.67%  60,-20 40,0 -60,0 -60,-20
      front 56.67%  40,0 40,-40 -40,-40 -40,-20 -60,-20 -60,-60 60,-60 60,-20

    100% of the sheet is in 3 facets, and 0% in 0 scraps.

    """
}

const open = "Open the fold"
const doors = "sheet square 200\nfold -100,0 to 0,0\nfold 100,0 to 0,0"

test "the ending only opens the door that's still shut, whichever side of the other was moved" {
  expect last_captions("{doors}\nfold top flap at -10,0 along -50,0 -50,1: Pull") == ["Pull", open]
  expect last_captions("{doors}\nfold bottom flap at -10,0 along -50,0 -50,1 behind: Pull")
    == ["Pull", open, "Turn it over"]
}

test "a step that's taken back is named by its number, unless the teacher wrote a caption" {
  lifted = """
    sheet square 200
    # Flips and cuts are steps too, but this line isn't.
    flip
    punch 0,0 5
    fold -100,0 to 100,0
    fold 100,100 to 60,60
    fold top 1 at 65,65 along 60,100 100,60: Lift
    """
  expect last_captions(lifted) == ["Lift", "Take back step 5", open, open, "Turn it over"]
  expect last_captions("{lifted}\nunfold")[0] == "Take back step 5"
  expect last_captions("{lifted}\nunfold: Put it back")[0] == "Put it back"
}

test "opening a fold is a step of its own if an earlier one would end up trapped" {
  // Opening the left door's tip last would lay it over the right door, which has to open first.
  steps = """
    sheet rectangle 240 100
    fold -120,0 to 20,0
    fold 120,0 to -20,0
    fold top 1 at -10,0 along 30,0 30,1
    fold top 1 at 10,0 along -30,0 -30,1
    fold top 1 at 40,0 along 30,0 30,1: Open the right tip
    """
  expect last_captions(steps) == ["Open the right tip", "Take back step 5", open, open, open, open]
}

test "opening a fold is a step of its own if it lays a later flap across that one's crease" {
  steps = """
    sheet polygon -100,0 200,0 200,20 -100,20
    fold 200,0 along 50,0 50,1
    fold top 1 at -50,10 along 30,0 30,1
    fold 40,10 along 0,0 0,1 behind
    fold bottom 1 at -150,10 along -30,0 -30,1 behind: Swing it out
    """
  expect last_captions(steps) == ["Swing it out", "Take back step 4", open, open, open]
}

// Mostly folds a corner in, or folds along a crease that's already there.
fn random_step(edit rng: random.Rng, stack: [Facet]) -> Text {
  (end, direction) = [("top", ""), ("bottom", "behind")][rng.below(2)]
  joints = shape.joints(stack.map(facet => facet.shape))
  if rng.below(2) == 0 and rng.choice(joints) is some(joint) {
    side = stack[[joint.first, joint.second][rng.below(2)]]
    crease = side.placement.apply_to_segment(joint.along)
    aside = crease.line().normal * 0.2
    from = crease.middle()
      + if side.on_table().contains(crease.middle() + aside) { aside } else { -aside }
    ends = [crease.from, crease.from + aside.perpendicular() * 100.0]
    return "fold {end} flap at {typed(from)} along {ends.map(typed).join(" ")} {direction}"
  }

  corners = table_corners(stack)
  corner = corners[rng.below(corners.size)]
  target = corner + polar(20.0 + 60.0 * rng.float(), 360.0 * rng.float())
  match rng.below(10) {
    0 => "unfold"
    1 => "flip"
    2 => "punch {typed(corner)} 30"
    else => "fold {end} flap at {typed(corner)} to {typed(target)} {direction}"
  }
}

// Whether some paper that's flat across a crease before the scene is folded there after it.
fn bends_flat_paper(scene: Scene) -> Bool {
  shape.joints(scene.after.map(facet => facet.shape)).any(joint => {
    sides = [scene.after[joint.first], scene.after[joint.second]]
    before = scene.before.filter(facet => sides.any(side => side.shape == facet.shape))
    before[0].face == before[1].face and sides[0].face != sides[1].face
  })
}

fn is_in_flap(facet: Facet, motion: Swing) -> Bool {
  motion.flap.any(moved => moved.shape == facet.shape)
}

// Nothing that stays is in the flap's way, and all of the flap starts on one side of the line.
fn check_clear(scene: Scene, motion: Swing) {
  moves = scene.before.map(facet => is_in_flap(facet, motion))
  for upper, facet in scene.before {
    for lower in 0..upper {
      if moves[lower] != moves[upper]
          and facet.on_table().overlaps(scene.before[lower].on_table()) {
        expect moves[upper] == (motion.direction == :over)
      }
    }
  }

  expect motion.still.is_empty()
    or table_corners(motion.flap).all(at => motion.axis.height(at) > -0.05)
}

// Checks each step that undoes a fold, and returns how many are captioned as taking one back.
fn check_undoing(done: Lesson) -> Int {
  :opened(ending, _) = done.ending else panic("the plan isn't refused")
  var taken_back = 0
  for scene in done.scenes + ending {
    :swung(motion) = scene.change else continue
    if scene.move is :fold(_) { continue }

    check_clear(scene, motion)
    caption = wording.instruction(scene.move)
    step = caption.strip_prefix("Take back step ")?.to_int()
    expect (step is not none) == bends_flat_paper(scene)
    if step is some(number) {
      :swung(undone) = done.scenes[number - 1].change else panic("that step is a fold")
      for facet in scene.before {
        inside = facet.shape.tiles[0].center()
        expect undone.flap.any(moved => moved.shape.contains(inside)) == is_in_flap(facet, motion)
      }

      taken_back += 1
    }
  }

  taken_back
}

test "at any angle, an unfold is never blocked, its caption is true, and the sheet ends flat" {
  set_time_limit(120s)
  var rng = random.new(5), taken_back = 0
  for _ in 0..60 {
    var draft = Draft("sheet polygon -100,-100 100,-100 30,0 100,100 -100,100")
    for _ in 0..14 {
      _ = draft.try_step(random_step(edit rng, draft.done.last_stack()))
    }

    check_rules(draft.done)
    taken_back += check_undoing(draft.done)
  }

  expect taken_back >= 10
}

// `done` is the plan with an `open step` added, which has to move just what that step did. Returns
// whether it's the swing that `unfold` would make.
fn check_opening(text: Str, step: Int, done: Lesson) -> Bool {
  scene = done.scenes[done.scenes.size - 1]
  (:swung(made), :swung(motion)) =
    (done.scenes[step - 1].change, scene.change) else panic("both are swings")
  for facet in scene.before {
    inside = facet.shape.tiles[0].center()
    was_moved = made.flap.any(moved => moved.shape.contains(inside))
    expect was_moved == is_in_flap(facet, motion)
    expect was_moved != scene.after.has(facet)
  }

  unfolded = follow("{text}\nunfold")
  is_latest = unfolded.scenes[done.scenes.size - 1].change == scene.change
  if is_latest {
    expect unfolded.paper == done.paper and unfolded.ending == done.ending
  }

  is_latest
}

test "at any angle, `open step` moves just that step's paper, and leaves no unfold blocked" {
  set_time_limit(120s)
  var rng = random.new(6), openings = List<Bool>()
  for _ in 0..60 {
    // It starts with five corners folded in, some of which overlap.
    corners = List.filled_by(5, i => polar(100.0, 72.0 * F64(i)))
    var text = "sheet polygon {corners.map(typed).join(" ")}"
    for corner in corners {
      target = corner * 0.4 + polar(25.0, 360.0 * rng.float())
      text += "\nfold {typed(corner)} to {typed(target)} {["", "behind"][rng.below(2)]}"
    }

    var draft = Draft(text)
    for _ in 0..12 {
      (before, done) = (draft.text, draft.done)
      folds = List.filled_by(done.scenes.size, i => i).filter(i => done.scenes[i].move is :fold(_))
      step = if rng.below(3) == 0 { rng.choice(folds).map(i => i + 1) } else { none }
      line = step.map(number => "open step {number}") else random_step(edit rng, done.last_stack())
      if draft.try_step(line) and step is some(number) {
        openings.push(check_opening(before, number, draft.done))
      }
    }

    check_rules(draft.done)
    _ = check_undoing(draft.done)
  }

  expect openings.count(is_latest => is_latest) >= 30
  expect openings.count(is_latest => not is_latest) >= 30
}
