// Plans whose points are rounded to two places, as they are when the teacher reads them off --text.
import ./geometry { Line, Point, point, polar }
import ./helpers { typed }
import ./lesson { Lesson }
import ./plan
import ./wording { decimal }

pub fn follow(text: Str) -> Lesson { lesson.follow(plan.parse(text)) }

pub fn rounded(at: Point) -> Text { "{decimal(at.x, 2)},{decimal(at.y, 2)}" }

// What the plan's last step does, or why the plan is refused.
pub fn outcome(text: Str) -> Text {
  done = follow(text)
  if done.ending is :refused(_, _, why) { return why.reason() }
  wording.effect(done.scenes[done.scenes.size - 1].change)
}

test "a kite's first flap turns back, though the second crosses its edge by a hair" {
  kite = "sheet square 120\nfold 60,-60 to 24.85,24.85\nfold -60,60 to 24.85,24.85"
  expect outcome("{kite}\nfold top 1 at 25,19 along 0,0 60,0") == "moves 1 of 4 facets"
}

type Length = Int where 30 <= it <= 300

test "a flap is blocked by one that crosses it, and never by one that only meets it" (
  left: Length,
  right: Length,
  degrees: u8,
) {
  // A strip's ends are folded in to meet, and then a corner of the first is turned back.
  slant = polar(1.0, F64(degrees))
  (crossing, expected) =
    each((0.0, "moves 1 of 4 facets"), (0.1, "the flap would pass through 1 layer"))
  (start, end) = (-F64(left), F64(right))
  sheet = [point(start, 0.0), point(end, 0.0), point(end, 30.0), point(start, 30.0)].map(
    corner => corner.rotate(slant)
  )
  spots = [point(0.0, 30.0), point(-crossing, 30.0), point(-1.0, 1.0), point(-9.0, 9.0)].map(
    spot => rounded(spot.rotate(slant))
  )
  text = """
    sheet polygon {sheet.map(typed).join(" ")}
    fold {rounded(sheet[3])} to {spots[0]}
    fold {rounded(sheet[2])} to {spots[1]}
    fold top flap at {spots[2]} to {spots[3]}
    """
  expect outcome(text) == expected
}

// Where the last step's line is at that height, to two places.
fn x_of_line(text: Str, y: F64) -> Text {
  line = last_line(text)
  decimal((line.offset - line.normal.y * y) / line.normal.x, 2)
}

fn last_line(text: Str) -> Line {
  scenes = follow(text).scenes
  match scenes[scenes.size - 1].move {
    :fold(request) => request.axis
    :snip(:beyond(line)) => line
    else => panic("the last step is a fold or a trim")
  }
}

test "an upright line stays upright when one of its points is a corner" {
  third = "sheet polygon 0,0 200,0 200,100 0,100\nfold 0,0 along 66.66667,0 66.66667,100"
  step = each("fold", "trim")
  expect x_of_line("{third}\n{step} 200,0 along 133.33,0 133.33,1", 100.0) == "133.33"
  expect outcome("{third}\nfold top 1 at 100,50 along 66.67,0 66.67,1") == "moves 1 of 2 facets"
}

test "a fold down the middle isn't turned to follow a small hole" {
  holed = "sheet square 200\nsnip 0.01,-1 0,1 30,0"
  expect x_of_line("{holed}\nfold -1,0 to 1,0", 100.0) == "0"
}
