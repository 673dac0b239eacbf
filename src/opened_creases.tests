// Paper that lies flat across an opened crease folds just as if it had never been creased.
import random
import ./geometry { point, polar }
import ./lesson { Lesson }
import ./report
import ./scene { Scene }
import ./swing { Swing }
import ./testing/helpers { is_near, typed }
import ./testing/plans { follow, outcome }
import ./testing/random_plans { Draft }

test "a ribbon is caught, though one side of its crease is under the flap and the other over it" {
  steps = """
    sheet rectangle 460 20
    fold -200,0 along -166,0 -166,1
    unfold
    fold -200,0 along -100,0 -101.76,10
    fold 200,0 along 100,0 101.76,10
    fold top flap at 0,0 along -70,0 -70,1
    """
  expect report.write(follow(steps)) == """
    Folding, layer by layer

    1. Fold it over along the line (moves 1 of 2 facets)
    2. Open the fold (moves 1 of 2 facets)
    3. Fold it over along the line (moves 2 of 3 facets)
    4. Fold it over along the line (moves 1 of 4 facets)
    5. Fold the top flap over along the line (moves 4 of 6 facets)

    The stack, from the top down:
      back  36.96%  -70,-10 -70,10 -241.76,10 -238.24,-10
      front 13.91%  -158.77,53.78 -165.6,34.99 -105.45,13.13 -98.62,31.93
      front  7.41%  -98.62,31.93 -105.45,13.13 -70,0.26 -70,21.54
      front 28.26%  -241.76,10 -238.24,-10 -114.4,34.99 -121.23,53.78
      back   6.94%  -70,0.26 -70,21.54 -101.76,10 -98.24,-10
      front  6.52%  -101.76,10 -98.24,-10 -70,-10 -70,10

    100% of the sheet is in 6 facets, and 0% in 0 scraps.

    """
}

test "a grip on an opened crease counts the layers under both sides of it" {
  // The hem's edge is under the crease, on the side that's away from the fold line.
  creased = "sheet rectangle 200 100\nfold 100,0 along 40,0 40,1\nunfold"
  expect outcome("{creased}\nfold 100,0 to 40,0 behind\nfold top 2 at 40,0 along 0,0 0,1")
    == "moves 3 of 4 facets"
}

// Why the plan is refused, without a count of facets, or else "folds".
fn verdict(done: Lesson) -> Text {
  match done.ending {
    :refused(_, _, :blocked(_)) => "blocked"
    :refused(_, _, why) | :mark_refused(_, why) => why.reason()
    :opened(_, _) => "folds"
  }
}

fn swings(scenes: [Scene]) -> List<Swing> {
  scenes.filter_map(scene => if scene.change is :swung(motion) { motion } else { none })
}

// Makes a crease before one of the steps, through every layer, and opens it again.
fn expect_no_change(steps: [Text], before: Int, crease: Str) {
  start = steps[..before] + ["{crease}"]
  if verdict(follow(start.join("\n"))) != "folds" { return }

  plain = follow(steps.join("\n"))
  creased = follow((start + ["unfold"] + steps[before..]).join("\n"))
  expect verdict(creased) == verdict(plain) and creased.scenes.size == plain.scenes.size + 2

  later = swings(creased.scenes[before + 1..])
  for i, motion in swings(plain.scenes[before - 1..]) {
    // A crease's ends are corners, so a line that passes within 0.05 mm of one is settled on it.
    shift = (later[i].axis.offset - motion.axis.offset).abs()
    expect shift <= 0.05
    if not is_near(shift, 0.0) { return }

    areas = [later[i], motion].map(one => one.flap.sum(facet => facet.shape.area()))
    expect is_near(areas[0], areas[1])
  }
}

const ribbon: List<Text> = [
  "sheet rectangle 460 20",
  "fold -200,0 along -100,0 -101.76,10",
  "fold 200,0 along 100,0 101.76,10",
]

test "a fold can still be made when a crease ends a hair from its line" {
  crease = "fold -52.3645,6.8699 along -58.17868,0 -65.04856,5.81418"
  expect_no_change(ribbon + ["fold top 1 at 0,0 along -70,0 -70,1 behind"], 2, crease)
}

test "no crease across the ribbon changes what any grip on it does" (seed: u64) {
  var rng = random.new(seed)
  for _ in 0..10 {
    grip = ["top flap", "top 1", "top 2", "bottom flap"][rng.below(4)]
    from = ["0,0", "-20,35", "-20,30", "-10,32", "10,38"][rng.below(5)]
    steps = ribbon + ["fold {grip} at {from} along -70,0 -70,1 {["", "behind"][rng.below(2)]}"]
    through = point(460.0 * rng.float() - 230.0, 0.0)
    across = polar(9.0, 120.0 * rng.float() - 60.0)
    line = "{typed(through)} {typed(through + across.perpendicular())}"
    expect_no_change(steps, 1 + rng.below(3), "fold {typed(through + across)} along {line}")
  }
}

// Its point and its line are on a coarse grid, so it often grips where edges and creases meet.
fn fold_on_grid(edit rng: random.Rng, grip: Str) -> Text {
  from = point(F64(rng.below(7) - 3), F64(rng.below(7) - 3)) * 20.0
  toward = [point(1.0, 0.0), point(0.0, 1.0), point(1.0, 1.0), point(1.0, -1.0)][rng.below(4)]
  to = from + toward * [-80.0, -40.0, 40.0, 80.0][rng.below(4)]
  "fold {grip} {typed(from)} to {typed(to)} {["", "behind"][rng.below(2)]}"
}

test "making a crease and opening it never changes what a later fold does" {
  set_time_limit(120s)
  grips = ["", "top 1 at", "top 2 at", "top 3 at", "top flap at", "bottom 2 at", "bottom flap at"]
  var rng = random.new(6), folds_made = 0
  for _ in 0..220 {
    var draft = Draft("sheet square 160")
    for _ in 0..12 {
      steps: List<Text> = draft.text.lines().map(line => "{line}")
      step = fold_on_grid(edit rng, grips[rng.below(grips.size)])
      for _ in 0..3 {
        expect_no_change(steps + [step], 1 + rng.below(steps.size), fold_on_grid(edit rng, ""))
      }

      _ = draft.try_step(step)
    }

    folds_made += draft.done.scenes.size
  }

  expect folds_made >= 500
}
