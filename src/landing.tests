import ./report
import ./testing/helpers { GridLine, GridPoint, is_near, rounded }
import ./testing/plans { follow }

const marked_corner = "sheet square 200\nmark P at 100,100"

// Where the plan's first mark ends up, or why the plan is refused.
fn landed(text: Str) -> Text {
  done = follow(text)
  if done.ending is :refused(_, _, why) { return why.reason() }
  done.marks[0].position(done.last_stack()).map(rounded) else "cut off"
}

test "a point goes to the nearest point of the endless line" {
  expect landed("{marked_corner}\nfold P onto 20,-90 20,-80") == "20,100"
  expect landed("{marked_corner}\nfold top flap at P onto 0,0 -1,1 behind") == "0,0"
}

test "of two landings, it takes the one that's farther along the line" {
  expect landed("{marked_corner}\nfold P onto 0,0 1,0 about 25,0") == "150,0"
  expect landed("{marked_corner}\nfold P onto 1,0 0,0 about 25,0") == "-100,0"
}

test "a point may fall short of the line by 0.01 mm, and no more" {
  short = "the point can't reach the line by a crease through the pivot"
  (y, expected) = each(("0", "0,0"), ("-0.01", "0,-0.01"), ("-0.011", short))
  expect landed("{marked_corner}\nfold P onto -50,{y} 50,{y} about 0,100") == expected
}

test "a point has to move 0.1 mm, though the other landing would be far enough" {
  aim = each("99.91,0 99.91,1", "100,0 100,1", "100,0 100,1 about 0,0", "100,0 100,1 about P")
  expect landed("{marked_corner}\nfold P onto {aim}") == "the point would move less than 0.1 mm"
  expect landed("{marked_corner}\nfold P onto 99.9,0 99.9,1") == "99.9,100"
  expect landed("{marked_corner}\nfold P onto 100,1 100,0 about 0,0") == "100,-100"
}

test "a mark can't stay behind in a fold onto a line" {
  steps = "fold -100,0 to 100,0\nfold top 1 at P onto 50,0 50,1"
  expect landed("{marked_corner}\n{steps}") == "P would stay behind"
}

test "it acts as a fold to the landing" {
  book = "sheet square 200\nfold -100,0 to 100,0"
  (grip, side) = (each("", "top 1 at", "bottom flap at"), each("", "behind"))
  expect report.write(follow("{book}\nfold {grip} 100,100 onto 0,50 1,50 about 100,50 {side}"))
    == report.write(follow("{book}\nfold {grip} 100,100 to 150,50 {side}"))
}

test "a line runs through its marks, though they're close together and a hair from corners" {
  // A tab's two corners are folded in under the marks, one to each side of their line.
  steps = """
    sheet polygon -100,-100 100,-100 100,-0.008 120,-0.008 120.3,0.008 100,20 100,100 -100,100
    mark P at -100,100
    mark A at 80,0
    mark B at 79.7,0
    fold 110,0 to 90,0 behind
    fold P onto A B
    """
  expect landed(steps) == "-100,0"
}

test "a swung point lands on the line, as far from the pivot as it was, or else can't reach" (
  line: GridLine,
  from: GridPoint,
  pivot: GridPoint,
) {
  along = Segment { from: line.from.point(), to: line.to.point() }
  (radius, gap) = (distance(from.point(), pivot.point()), line.line().height(pivot.point()).abs())
  to = swung_onto(along, from.point(), pivot.point()) catch _ {
    expect gap > radius + 0.01
    return
  }

  expect line.line().touches(to) and is_near(distance(to, pivot.point()), max(radius, gap))
  expect gap <= radius + 0.010001
    and along.progress(to) >= along.progress(pivot.point()) - tolerance
}
