// Plans whose points are rounded to two places, as they are when the teacher reads them off --text.
import ./lesson { Lesson }
import ./plan
import ./wording

fn follow(text: Str) -> Lesson { lesson.follow(plan.parse(text)) }

// What the plan's last step does, or why the plan is refused.
fn outcome(text: Str) -> Text {
  done = follow(text)
  if done.ending is :refused(_, _, why) { return why.reason() }
  wording.effect(done.scenes[done.scenes.size - 1].change)
}

test "a kite's first flap turns back, though the second crosses its edge by a hair" {
  kite = "sheet square 120\nfold 60,-60 to 24.85,24.85\nfold -60,60 to 24.85,24.85"
  expect outcome("{kite}\nfold top 1 at 25,19 along 0,0 60,0") == "moves 1 of 4 facets"
}
