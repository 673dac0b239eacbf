import ./plan { Step }
import ./testing/helpers { at, is_same_place }

fn square(steps: Str) -> Lesson { follow(plan.parse("sheet square 200\n{steps}")) }

test "the sheet ends open, face up and upright" {
  lesson = square("fold -100,0 to 100,0\nfold 0,100 to 50,50 behind\n{each("flip", "flip up")}")
  expect lesson.ending is :opened([_, _, _], _)

  shift = lesson.paper.facets[0].placement.origin
  for facet in lesson.paper.facets {
    expect facet.face == :front and is_same_place(facet.placement.apply(at(1, 2)), at(1, 2) + shift)
  }
}

test "thirds at 60 degrees leave no slivers" {
  lesson = square("fold 0,-1 to 0,1\nfold 1@0 to 1@120\nfold 1@180 to 1@60\nfold 1@120 to 1@60")
  expect lesson.paper.facets.size == 12
}

test "a corner that's typed to two places is found exactly" {
  // The first fold's crease ends at 100,-17.157…, and the second opens it.
  lesson =
    square("fold 100,-100 to 58.578643762690495@45\nfold top 1 at 50,20 along -100,-100 100,-17.16")
  expect lesson.scenes.size == 2 and lesson.paper.facets.size == 2
}

test "the lesson stops at the first step that can't be done" {
  lesson = square("flip\nunfold\nflip")
  expect lesson.scenes.size == 1
  expect lesson.ending is :refused(Step { line_number: 3, .. }, _, :nothing_to_unfold)
  expect square("punch 500,0 10").ending is :refused(_, _, :cut_misses)
  expect square("punch 0,0 500").ending is :refused(_, _, :cut_takes_all)
}

test "a fold line that's a hair off a crease turns on that crease" {
  lesson = square("fold -100,0 to 100,0\nfold top 1 at 50,0 to {each("-50.01", "-49.99")},0")
  expect lesson.scenes.size == 2 and lesson.paper.facets.size == 2
  expect square("fold -100,0 to 100,0\nfold top 1 at 50,0 to -50.1,0").ending
    is :refused(_, _, :would_tear(_, _))
}

test "a fold line clears two flaps whose edges almost agree" {
  cup = """
    sheet polygon 0,-100 100,0 0,100 -100,0
    fold 0,-100 to 0,100
    fold 100,0 to -41.42,58.58
    fold -100,0 to 41.42,58.58
    fold top 1 at 0,100 {each("to 0,17.15", "to 0,17.16", "along -41.42,58.58 41.42,58.58")}
    """
  expect follow(plan.parse(cup)).scenes.size == 4
}

test "a fold line that's a hair off a short crease doesn't tear it" {
  strip = "sheet rectangle 200 10"
  steps = each(
    "fold -100,0 to 100,0\nfold top 1 at 100,0 to -100,0.1",
    "fold -100,0 along 0,-5 0.01,5\nfold top 1 at 90,0 to -90,0",
  )
  expect follow(plan.parse("{strip}\n{steps}")).ending is :opened(_, _)
}

test "each refusal that has no obstacle says what's wrong" {
  cases = [
    ("fold 200,0 to 150,0", "the line doesn't cross the paper"),
    ("fold top 1 at 200,0 to 0,0", "there's no paper at that point"),
    ("fold top 2 at 100,0 to 0,0", "that point has only 1 layer"),
    ("trim 0,0 along 150,0 150,1", "the cut would leave nothing"),
  ]
  for (step, reason) in cases {
    expect square(step).ending is :refused(_, _, why) and why.reason() == reason
  }
}

// Whether the sheet still has that place after the cut, which parts it.
fn keeps(cut: Str, x: Int, y: Int) -> Bool {
  crease = each("", "fold 100,0 to -100,0\nunfold", "fold 0,-100 to 0,100\nunfold")
  square("{crease}\n{cut}").paper.facets.any(facet => facet.shape.contains(at(x, y)))
}

test "of equal pieces, a cut keeps the one that reaches farthest left, and then farthest down" {
  (cut, x, y) = each(
    ("snip -1,-200 1,-200 1,200 -1,200", -50, 0),
    ("flip\nsnip -1,-200 1,-200 1,200 -1,200", -50, 0),
    ("snip -200,-1 200,-1 200,1 -200,1", 0, -50),
    ("snip -200,-201 200,199 200,201 -200,-199", -50, 50),
    ("snip -100,-100 200,190 190,200", -50, 50),
  )
  expect keeps(cut, x, y)
}

test "pieces are equally large only to a millionth of the sheet" {
  (edge, x) = each((0.99981, -50), (0.99979, 50))
  expect keeps("snip -1,-200 {edge},-200 {edge},200 -1,200", x, 0)
}
