// `open step N`, where later folds are in its way or it's in theirs.
import ./geometry { Bounds, polar }
import ./report
import ./shape { Shape }
import ./testing/helpers { at, slanted }
import ./testing/plans { follow, last_captions, outcome }

const door = "sheet rectangle 200 100\nfold -100,0 to 0,0"
const book = "sheet square 200\nfold -100,0 to 100,0"
const tear = "the sheet would tear where the flap is joined to a layer that's held down"
const open = "Open the fold"

// From left to right.
fn span(shown: [Shape]) -> Text {
  box = Bounds.around(shown.flat_map(shape => shape.corners()))
  "{box.low.x.round()} to {box.high.x.round()}"
}

test "a door that's under the other is blocked by it, until that one is opened" {
  doors = "{door}\nfold 100,0 to -20,0"
  expect follow("{doors}\nopen step 1").ending is :refused(_, _, :blocked(shown))
    and span(shown) == "-20 to 40"
  expect report.write(follow("{doors}\nopen step 1"))
    .contains("3. Open the fold of step 1 (refused: the flap would pass through 1 layer)")
  expect last_captions("{doors}\nopen step 2\nopen step 1") == ["Open the fold of step 1"]
}

test "paper that the step didn't move never comes along, though it's wrapped in the flap" {
  steps = """
    sheet polygon -100,-50 55,-50 55,-20 155,-20 155,0 55,0 55,50 -100,50
    fold -100,0 to 0,0
    fold 155,-10 to -45,-10: Lay the tab on the door
    fold top 1 at -2,-48 along -45,-50 0,-21: Turn the door's corner over the tab
    open step 1
    """
  expect outcome(steps) == "the flap would pass through 1 layer"
}

test "a napkin's first fold is blocked, whether its flap is inside or outside" {
  (direction, layers) = each(("", "1 layer"), ("behind", "2 layers"))
  expect outcome("{book}\nfold 0,-100 to 0,100 {direction}\nopen step 1")
    == "the flap would pass through {layers}"
}

test "a crease rips just where a later fold has bent it out of line" {
  steps = "{book}\nfold 0,100 to 30,70 {each("", "behind")}\nopen step 1"
  expect outcome(steps) == tear
  expect follow(steps).ending is :refused(_, _, :would_tear(held, rips))
    and span(held) == "0 to 30"
    and rips.sum(rip => rip.length()).round() == 30.0
}

test "a door opens once the bent part of its crease has been cut off" {
  steps = "{door}\nfold -50,50 to -30,30\ntrim 0,50 along 0,20 1,20\nopen step 1"
  expect last_captions(steps) == ["Open the fold of step 1"]
}

test "a hem may reach its door's crease, but not stick out past it" {
  hem = "{door}\nfold top 1 at 0,0 to"
  expect outcome("{hem} {each("-50", "-50.04")},0\nopen step 1") == "moves 2 of 3 facets"
  expect follow("{hem} -60,0\nopen step 1").ending is :refused(_, _, :overhangs(shown))
    and span(shown) == "-60 to -50"
}

test "a crease is found after a later fold has carried all of it" {
  steps = "sheet rectangle 200 100\nfold -100,0 to -60,0\nfold -80,0 to 40,0 behind\nopen step 1"
  expect follow(steps).scenes[2].change is :swung(motion)
    and motion.direction == :behind
    and span(motion.landed().first_items(1).map(facet => facet.on_table())) == "40 to 60"
}

const lifted = "{book}\nfold 100,100 to 60,60\nfold top 1 at 65,65 along 60,100 100,60"

test "a fold isn't closed once one of its layers has been lifted back" {
  expect outcome("{lifted}\nopen step 2") == "step 2 isn't a closed fold"
  expect last_captions("{lifted}\nopen step 3\nopen step 2") == ["Open the fold of step 2", open]
}

test "shutting a lifted layer by hand takes back the lifting, and so isn't a closed fold" {
  shut = "{lifted}\nfold top 1 at 95,95 along 60,100 100,60"
  expect outcome("{shut}\nopen step 4") == "step 4 isn't a closed fold"
}

test "undoing a step that lifted a layer back isn't called opening it" {
  since = each("", "fold top 1 at 100,-100 to 80,-80")
  expect last_captions("{lifted}\n{since}\nopen step 3")[0] == "Take back step 3"
  expect last_captions("{lifted}\n{since}\nopen step 3: Put it back")[0] == "Put it back"
}

test "if only a fold's flap is left, opening it turns the paper over" {
  steps = """
    sheet square 200
    fold -100,0 along 80,0 80,1
    trim 0,0 along 120,0 120,1
    fold 260,100 to 240,80
    open step 1
    """
  expect outcome(steps) == "moves 2 of 2 facets"
  expect last_captions(steps) == ["Open the fold of step 1", open]
}

// The short arm opens over the long one.
const arms = """
  sheet polygon -60,-60 60,-60 60,100 40,100 40,-40 -40,-40 -40,0 -60,0
  fold top flap at -50,-10 along -60,-20 -40,-20
  fold top flap at 50,90 along 40,0 60,-20
  open step 1
  """

test "a fold that opens over another is taken back, so that nothing blocks an unfold" {
  expect last_captions(arms) == ["Open the fold of step 1", "Take back step 3", open, open]
  expect outcome("{arms}\nopen step 1") == "step 1 isn't a closed fold"
  expect outcome("{arms}\nopen step 2") == "the flap would pass through 1 layer"
}

test "it isn't taken back once the fold that it trapped has been cut off" {
  steps = "{arms}\ntrim 0,0 along -61,-20 61,-20"
  expect outcome("{steps}\nunfold") == "there's no fold to open"
}

test "folding its flap down again is a new fold" {
  steps = "{arms}\nfold top 1 at -50,-10 along -60,-20 -40,-20"
  expect outcome("{steps}\nopen step 1") == "step 1 isn't a closed fold"
  expect outcome("{steps}\nopen step 4") == "moves 1 of 3 facets"
}

test "a fold that opens another by hand, and traps a third, can be undone by its number" {
  opened = arms.replace("open step 1", "fold top 1 at -50,-30 along -60,-20 -40,-20")
  expect last_captions("{opened}\nopen step 3") == ["Take back step 3", open, open]
}

test "a fold isn't closed once it has been opened by hand and folded the other way" {
  opened = arms.replace("open step 1", "fold top 1 at -50,-30 along -60,-20 -40,-20")
  steps = "{opened}\nfold -50,-10 along -60,-20 -40,-20 behind"
  expect outcome("{steps}\nopen step 1") == "step 1 isn't a closed fold"
}

test "folds that can't be opened latest first can all be opened in an order that works" {
  // With the right tip opened first, the left one lands over the right door.
  steps = """
    sheet rectangle 240 100
    fold -120,0 to 20,0
    fold 120,0 to -20,0
    fold top 1 at -10,0 along 30,0 30,1
    fold top 1 at 10,0 along -30,0 -30,1
    open step 3
    """
  expect last_captions(steps)[1] == "Take back step 5"

  rest = each("open step 2\nopen step 4\nopen step 1", "open step 2\nunfold\nunfold")
  expect last_captions("{steps}\n{rest}").size == 1
  expect outcome("{steps}\n{rest}\nunfold") == "there's no fold to open"
}

test "rounding doesn't build up as a slanted fan's forty pleats are opened, first to last" {
  slant = polar(1.0, 17.0)
  sheet = slanted(slant, [(-800.0, 0.0), (20.0, 0.0), (20.0, 30.0), (-800.0, 30.0)])
  var folding = "sheet polygon {sheet}", opening = ""
  for step in 1..=40 {
    (side, crease) = if step % 2 == 1 { (-50.0, 0.0) } else { (50.0, 20.0) }
    line = slanted(slant, [(crease, 0.0), (crease, 30.0)])
    folding += "\nfold {slanted(slant, [(side, 15.0)])} along {line}"
    opening += "\nopen step {step}"
  }

  expect outcome("{folding}{opening}\nunfold") == "there's no fold to open"
}
