// Reads the side view back from its SVG, and checks that its lines keep clear of each other.
import random
import ./geometry { Point, point }
import ./lesson { Lesson }
import ./scene { Scene }
import ./section
import ./testing/plans { example, follow }
import ./testing/random_plans { Draft, near_misses, random_plan }
import ./tile { Tile }

// A straight run has two points, and a bend has many.
type Trace = List<Point>

fn trace(run: Str) -> Trace {
  numbers = run.split_in(ascii_set(", C")).map(word => word.to_float() else panic("it's a number"))
  points = numbers.chunks(2).map(pair => point(pair[0], pair[1]))
  [a, b, c, d] = points else return points
  List.filled_by(14, i => {
    (t, u) = (F64(i) / 13.0, 1.0 - F64(i) / 13.0)
    a * (u * u * u) + b * (3.0 * u * u * t) + c * (3.0 * u * t * t) + d * (t * t * t)
  })
}

// The lines of the picture before the swing, and of the one after it.
fn pictures(svg: Str) -> List<List<Trace>> {
  svg.split_text("<g fill='none'").list()[1..].map(picture => {
    picture.split_text(" d='M").list()[1..].flat_map(path => path.cut('\'').0.split('M').map(trace))
  })
}

// Whether the ends of one step are clearly on opposite sides of the other.
fn straddles(step: [Point], other: [Point]) -> Bool {
  sides = step.map(end => (other[1] - other[0]).cross(end - other[0]))
  min(sides[0], sides[1]) < -0.000001 and max(sides[0], sides[1]) > 0.000001
}

fn runs_along(one: [Point], other: [Point]) -> Bool {
  shared = min(max(one[0].x, one[1].x), max(other[0].x, other[1].x))
    - max(min(one[0].x, one[1].x), min(other[0].x, other[1].x))
  shared > 0.001 and [one[1], other[0], other[1]].all(end => (end.y - one[0].y).abs() < 0.000001)
}

fn crosses(one: Trace, other: Trace) -> Bool {
  for i in 1..one.size {
    for j in 1..other.size {
      (mine, theirs) = (one[i - 1..=i], other[j - 1..=j])
      if runs_along(mine, theirs) or (straddles(mine, theirs) and straddles(theirs, mine)) {
        return true
      }
    }
  }

  false
}

fn width(tile: Tile) -> F64 {
  reaches = tile.edges().filter_map(edge => {
    tile.corners.map(at => edge.line().height(at)).max_by(reach => reach)
  })

  reaches.min_by(reach => reach) else 0.0
}

// Checks each step, and each of the ending's.
fn expect_clear(done: Lesson) {
  opening: List<Scene> = if done.ending is :opened(scenes, _) { scenes } else { [] }
  for scene in done.scenes + opening {
    :swung(motion) = scene.change else continue
    both = pictures(section.draw(motion).text())

    // A flap that's a tapering thread may be under 0.1 mm wide where it's sliced, and then it's
    // left out.
    is_thread = motion.flap.all(facet => facet.shape.tiles.all(tile => width(tile) < 1.0))
    expect is_thread or (both.size == 2 and both.all(lines => not lines.is_empty()))
    for lines in both {
      for i, line in lines {
        expect line.all(at => 0.0 <= at.x <= 264.0 and 0.0 <= at.y <= 84.0)
        expect lines[..i].first_where(other => crosses(line, other)) is none
      }
    }
  }
}

test "the cup's last point stays outside the fold that's under it" {
  expect_clear(follow(example("cup")))
}

test "no layer crosses another in a random plan" (seed: u64) {
  var rng = random.new(seed)
  expect_clear(follow(random_plan(edit rng, tries: 8)))
}

test "no layer crosses another where the folds just miss the corners" (seed: u64) {
  expect_clear(follow(near_misses(seed)))
}

test "a sheet has a side view, though its hinge is only a hair long" {
  text = """
    sheet square 200
    fold 99.999,-99.992 to -99.998,99.946 behind
    fold -99.992,-99.998 to 100.022,99.976 behind
    fold 0.016,-0.011 to -99.998,100.006 behind
    trim -99.984,99.989 along 0.008,199.991 -49.99,49.973
    """
  expect_clear(follow(text))
}

test "no layer crosses another where one sticks out of a fold by a hair" (degrees: u8) {
  // A door reaches past the spine, and then the card is folded across that at some slant.
  steps =
    "fold -100,0 to 0.04,0\nfold 50,0 along 0,0 0,1\nfold 200@{degrees} to 199@{180 + Int(degrees)}"
  expect_clear(follow("sheet square 200\n{steps}"))
}

test "a pleated strip is one unbroken line, even where its folds meet or are close" (seed: u64) {
  var rng = random.new(seed), draft = Draft("sheet rectangle 200 20")
  for _ in 0..7 {
    x = F64(rng.below(9) * 10 - 40) + [0.0, 0.0, 0.5][rng.below(3)]
    grip = ["", "top flap at", "bottom flap at"][rng.below(3)]
    from = x + [-5.0, 5.0][rng.below(2)]
    step = "fold {grip} {from},0 along {x},0 {x},1 {["", "behind"][rng.below(2)]}"
    _ = draft.try_step(if rng.below(5) == 0 { "unfold" } else { step })
  }

  expect_clear(draft.done)
  for scene in draft.done.scenes {
    :swung(motion) = scene.change else continue
    for lines in pictures(section.draw(motion).text()) {
      ends = lines.flat_map(line => [line[0], line[line.size - 1]])
      expect lines.count(line => line.size == 2) == scene.after.size
      expect ends.count(end => ends.count(other => other == end) == 1) == 2
    }
  }
}
