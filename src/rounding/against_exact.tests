// Real models of any size, each typed both exactly and to two places. The two have to agree.
import ../creases { Kind }
import ../geometry { distance, polar }
import ../lesson { Lesson }
import ../outline
import ../scene { Scene }
import ../shape { Shape }
import ../testing/helpers { typed }
import ../testing/plans { follow, retyped }
import ../wording

// What each step does, how the plan ends, and how many edges and holes the sheet is left with.
fn story(done: Lesson) -> List<Text> {
  (opening, ending): (List<Scene>, Text) = match done.ending {
    :opened(scenes, _) => (scenes.filter(scene => scene.move is not :flip(_)), "opens")
    :refused(_, _, why) | :mark_refused(_, why) => ([], why.reason())
  }

  sheet = Shape { tiles: done.paper.facets.flat_map(facet => facet.shape.tiles) }
  steps = (done.scenes + opening).map(
    scene => "{wording.instruction(scene.move)}: {wording.effect(scene.change)}"
  )
  steps + [ending, "{outline.loops(sheet).size} edges"]
}

fn creased_length(done: Lesson, kind: Kind) -> F64 {
  :opened(_, pattern) = done.ending else return 0.0
  pattern.sum(crease => if crease.kind == kind { crease.along.length() } else { 0.0 })
}

fn expect_same(text: Str, degrees: F64 = 0.0) {
  exact = follow(retyped(text, degrees, is_rounded: false))
  rough = follow(retyped(text, degrees, is_rounded: true))
  expect story(rough) == story(exact) and rough.marks.size == exact.marks.size
  for kind in Kind.all {
    expect (creased_length(rough, kind) - creased_length(exact, kind)).abs() < 1.0
  }

  for i, mark in exact.marks { expect distance(rough.marks[i].spot, mark.spot) < 0.1 }
}

type Length = Int where 100 <= it <= 500

// Rounding adds up with each, and README.md promises no more than ten.
type Pleats = Int where 3 <= it <= 10

// The stack ends up at the strip's right end.
fn fan(length: F64, pleats: Int, is_by_line: Bool) -> Text {
  var text = "sheet polygon 0,0 {length},0 {length},100 0,100"
  for i in 1..pleats {
    [from, crease, to] =
      [i - 1, i, i + 1].map(edge => length * F64(edge) / F64(pleats)) else panic("there are three")
    aim = if is_by_line { "along {crease},0 {crease},100" } else { "to {to},0" }
    text += "\nfold {from},0 {aim} {if i % 2 == 0 { "behind" } else { "" }}"
  }

  text
}

test "a fan folds and opens the same" (length: Length, pleats: Pleats) {
  (right, width) = (F64(length), F64(length) / F64(pleats))
  left = right - width
  (end, way) = if pleats % 2 == 0 { ("top", "") } else { ("bottom", "behind") }
  next = each(
    List.filled_by(pleats - 1, i => "open step {i + 1}").join("\n"),
    "fold {end} 1 at {left + width / 2.0},50 along {left},0 {left},100 {way}\nunfold",
    "fold {right},0 to {right},100",
    "fold {right},0 along {left},0 {right},100",
  )
  expect_same("{fan(right, pleats, each(true, false))}\n{next}")
}

test "a fan is cut the same" (length: Length, pleats: Pleats) {
  (right, width) = (F64(length), F64(length) / F64(pleats))
  (left, middle) = (right - width, right - width / 2.0)
  cut = each(
    "snip {right},30 {middle},50 {right},70",
    "snip {left},30 {middle},50 {left},70",
    "trim 900,0 along {right},0 {right},100",
    "snip {right},-10 900,-10 900,110 {right},110",
  )
  expect_same("{fan(right, pleats, each(true, false))}\n{cut}")
}

test "a fan is marked the same" (length: Length, pleats: Pleats) {
  (right, left) = (F64(length), F64(length) - F64(length) / F64(pleats))
  marks = """
    mark A at {left},100
    mark B at {left},50 behind
    mark C at {right},50
    mark D at {right},0 behind
    """
  expect_same("{fan(right, pleats, each(true, false))}\n{marks}")
}

test "a snowflake is the same, at any slant" (size: Length, degrees: u8) {
  half = F64(size) / 2.0
  x = half / 3.0.sqrt()
  (near, far) = (polar(half / 4.0, 60.0), polar(half / 2.0, 60.0))
  text = """
    sheet polygon {-half},{-half} {half},{-half} {half},{half} {-half},{half}
    fold 0,{-half} to 0,{half}
    fold {half},0 along 0,0 {x},{half}
    fold {-half},0 along 0,0 {-x},{half} behind
    fold {-x},{half} {each("to {x},{half}", "along 0,0 0,{half}")}
    mark A at {typed(polar(half, 60.0))}
    snip {typed(near)} {half / 10.0},{half / 3.0} {typed(far)}
    """
  expect_same(text, F64(degrees))
}

test "a kite is the same at any slant, even if its flaps cross" (size: Length, degrees: u8) {
  half = F64(size) / 2.0
  y = half - half * 2.0.sqrt()
  (left, right) = each(
    ("to 0,{y}", "to 0,{y}"),
    ("along 0,{half} {-half - y},{y}", "along 0,{half} {half + y},{y}"),
  )
  text = """
    sheet polygon 0,{half} {-half},0 0,{-half} {half},0
    fold {-half},0 {left}
    fold {half},0 {right}
    fold 20,0 along 0,-50 0,50 behind
    {each("fold top flap at 0,{y} to {-half},0\nunfold", "open step 2", "mark A at 0,{y}")}
    """
  expect_same(text, F64(degrees))
}

test "a kite's crease runs through its nose, though rounding makes it miss by over 0.01 mm" {
  text = """
    sheet polygon -35.36,35.36 -35.36,-35.36 35.36,-35.36 35.36,35.36
    fold -35.36,-35.36 to 14.64,-14.64
    fold 35.36,35.36 to 14.64,-14.64
    fold 14.14,14.14 along 35.36,-35.36 -35.36,35.36 behind
    """
  expect follow(text).paper.facets.size == 4
}

test "a gate card that's closed with its doors outside is the same" (size: Length, degrees: u8) {
  (edge, hinge) = (F64(size) / 3.0, F64(size) / 6.0)
  next = each(
    "open step 2",
    "fold top 1 at -5,50 along {-hinge},0 {-hinge},100\nunfold",
    "fold top 1 at -5,50 along {-hinge},0 {-hinge},100 behind",
    "snip {-hinge},30 -5,50 {-hinge},70",
  )
  text = """
    sheet polygon {-edge},0 {edge},0 {edge},100 {-edge},100
    fold {-edge},0 along {-hinge},0 {-hinge},100
    fold {edge},0 along {hinge},0 {hinge},100
    fold 20,0 along 0,0 0,100 behind
    {next}
    """
  expect_same(text, F64(degrees))
}
