// A teacher can open a fold by hand, with a `fold` along its crease, as well as by `unfold`.
import ./film
import ./lesson { Lesson }
import ./plan { Step }
import ./report
import ./rounded_plans { follow }

fn opening_steps(done: Lesson) -> Int {
  :opened(scenes, _) = done.ending else panic("the plan isn't refused")
  scenes.count(scene => scene.move is :unfold)
}

const card = "sheet square 200\nfold 100,100 to 50,50\nfold -100,0 to 100,0"

test "after a card is opened by hand, unfold opens its corner, and doesn't close the card" {
  done = follow("{card}\nfold top 1 at 100,0 to -100,0\nunfold")
  expect done.scenes[3].after.all(facet => facet.face == :front)
}

test "the ending doesn't close a fold that was opened by hand, by either of its sides" {
  opened = each("fold top 1 at 100,0 to -100,0", "flip\nfold top 1 at 0,0 to 200,0")
  expect opening_steps(follow("{card}\n{opened}")) == 1
}

test "after the first of two doors is opened by hand, unfold opens the second" {
  steps = """
    sheet square 200
    fold -100,0 to 0,0
    fold 100,0 to 0,0
    fold top flap at -10,0 along -50,0 -50,1: Open the left door
    unfold
    """
  expect report.write(follow(steps)) == """
    Folding, layer by layer

    1. Fold it over along the line (moves 1 of 2 facets)
    2. Fold it over along the line (moves 1 of 3 facets)
    3. Open the left door (moves 1 of 3 facets)
    4. Open the fold (moves 1 of 3 facets)

    The stack, from the top down:
      front    25%  50,100 50,-100 100,-100 100,100
      front    25%  -100,100 -100,-100 -50,-100 -50,100
      front    50%  -50,100 -50,-100 50,-100 50,100

    100% of the sheet is in 3 facets, and 0% in 0 scraps.

    """
}

test "a corner that's opened by hand leaves three of the four to unfold" {
  steps = """
    sheet square 200
    fold 100,100 to 0,0
    fold -100,100 to 0,0
    fold -100,-100 to 0,0
    fold 100,-100 to 0,0
    fold top flap at 20,20 along 100,0 0,100: Open the first corner
    unfold
    unfold
    unfold
    unfold
    """
  expect follow(steps).ending is :refused(Step { line_number: 10, .. }, _, :nothing_to_unfold)
}

test "a hem is opened where it lies, after its door has been" {
  steps = """
    sheet rectangle 200 100
    fold -100,0 to 0,0
    fold top flap at 0,0 to -20,0: Turn back a hem
    fold top flap at -30,0 along -50,0 -50,1: Open the door, with its hem
    unfold
    """
  expect report.write(follow(steps)) == """
    Folding, layer by layer

    1. Fold it over along the line (moves 1 of 2 facets)
    2. Turn back a hem (moves 1 of 3 facets)
    3. Open the door, with its hem (moves 2 of 3 facets)
    4. Open the fold (moves 1 of 3 facets)

    The stack, from the top down:
      front    20%  -90,50 -90,-50 -50,-50 -50,50
      front    75%  -50,50 -50,-50 100,-50 100,50
      front     5%  -100,50 -100,-50 -90,-50 -90,50

    100% of the sheet is in 3 facets, and 0% in 0 scraps.

    """
}

test "opening one of a fold's two layers is a step of its own" {
  steps = """
    sheet square 200
    fold -100,0 to 100,0
    fold 100,100 to 60,60
    fold top 1 at 65,65 along 60,100 100,60: Lift one of the two corners back
    unfold
    """
  expect report.write(follow(steps)) == """
    Folding, layer by layer

    1. Fold it over along the line (moves 1 of 2 facets)
    2. Fold it over along the line (moves 2 of 4 facets)
    3. Lift one of the two corners back (moves 1 of 4 facets)
    4. Take back step 3 (moves 1 of 4 facets)

    The stack, from the top down:
      back      2%  100,60 60,100 60,60
      front     2%  100,60 60,100 60,60
      back     48%  100,-100 100,60 60,100 0,100 0,-100
      front    48%  0,100 0,-100 100,-100 100,60 60,100

    100% of the sheet is in 4 facets, and 0% in 0 scraps.

    """
}

test "so is opening a fold over a later one" {
  steps = """
    sheet polygon -60,-60 60,-60 60,100 40,100 40,-40 -40,-40 -40,0 -60,0
    fold top flap at -50,-10 along -60,-20 -40,-20: Fold the short arm down
    fold top flap at 50,90 along 40,0 60,-20: Lay the long arm across
    fold top flap at -50,-30 along -60,-20 -40,-20: Open the short arm over it
    unfold
    """
  expect report.write(follow(steps)) == """
    Folding, layer by layer

    1. Fold the short arm down (moves 1 of 2 facets)
    2. Lay the long arm across (moves 1 of 3 facets)
    3. Open the short arm over it (moves 1 of 3 facets)
    4. Take back step 3 (moves 1 of 3 facets)

    The stack, from the top down:
      back   6.67%  -60,-40 -40,-40 -40,-20 -60,-20
      back  36.67%  60,-20 40,0 -60,0 -60,-20
      front 56.67%  40,0 40,-40 -40,-40 -40,-20 -60,-20 -60,-60 60,-60 60,-20

    100% of the sheet is in 3 facets, and 0% in 0 scraps.

    """
}

// The film's captions from the plan's last step on, up to the picture of the opened sheet.
fn last_captions(text: Str) -> List<Text> {
  done = follow(text)
  cards = film.write(done).split_text("<text class='heading'").list()
  cards[done.scenes.size..cards.size - 1].map(words => {
    rows = words.cut_text("<g class='detail'>").0.split_text("font-size=").list()[1..]
    rows.map(row => (row.cut('>').1 else "").cut('<').0).join(" ")
  })
}

const open = "Open the fold"
const doors = "sheet square 200\nfold -100,0 to 0,0\nfold 100,0 to 0,0"

test "the ending only opens the door that's still shut, whichever side of the other was moved" {
  expect last_captions("{doors}\nfold top flap at -10,0 along -50,0 -50,1: Pull") == ["Pull", open]
  expect last_captions("{doors}\nfold bottom flap at -10,0 along -50,0 -50,1 behind: Pull")
    == ["Pull", open, "Turn it over"]
}

test "a step that's taken back is named by its number, unless the teacher wrote a caption" {
  lifted = """
    sheet square 200
    # Flips and cuts are steps too, but this line isn't.
    flip
    punch 0,0 5
    fold -100,0 to 100,0
    fold 100,100 to 60,60
    fold top 1 at 65,65 along 60,100 100,60: Lift
    """
  expect last_captions(lifted) == ["Lift", "Take back step 5", open, open, "Turn it over"]
  expect last_captions("{lifted}\nunfold")[0] == "Take back step 5"
  expect last_captions("{lifted}\nunfold: Put it back")[0] == "Put it back"
}

test "opening a fold is a step of its own if an earlier one would end up trapped" {
  // Opening the left door's tip last would lay it over the right door, which has to open first.
  steps = """
    sheet rectangle 240 100
    fold -120,0 to 20,0
    fold 120,0 to -20,0
    fold top 1 at -10,0 along 30,0 30,1
    fold top 1 at 10,0 along -30,0 -30,1
    fold top 1 at 40,0 along 30,0 30,1: Open the right tip
    """
  expect last_captions(steps) == ["Open the right tip", "Take back step 5", open, open, open, open]
}

test "opening a fold is a step of its own if it lays a later flap across that one's crease" {
  steps = """
    sheet polygon -100,0 200,0 200,20 -100,20
    fold 200,0 along 50,0 50,1
    fold top 1 at -50,10 along 30,0 30,1
    fold 40,10 along 0,0 0,1 behind
    fold bottom 1 at -150,10 along -30,0 -30,1 behind: Swing it out
    """
  expect last_captions(steps) == ["Swing it out", "Take back step 4", open, open, open]
}
