// The command's answers to plans with `open step N`.
import server/scenarios { CommandResult, run_command }
import ../testing/command { expect_refusal, expect_refused_report, expect_report, with_tool }

test "the first door of a gate card opens by its step's number" with scenarios {
  input = """
    title: Gate card
    sheet rectangle 200 100
    fold -100,0 to 0,0
    fold 100,0 to 0,0
    open step 1
    """
  expected = """
    Gate card

    1. Fold it over along the line (moves 1 of 2 facets)
    2. Fold it over along the line (moves 1 of 3 facets)
    3. Open the fold of step 1 (moves 1 of 3 facets)

    The stack, from the top down:
      front    25%  -100,50 -100,-50 -50,-50 -50,50
      back     25%  50,-50 50,50 0,50 0,-50
      front    50%  -50,50 -50,-50 50,-50 50,50

    100% of the sheet is in 3 facets, and 0% in 0 scraps.

    """
  expect_report(input, expected)
}

test "a door opens after a flip, with its mark and the teacher's caption" with scenarios {
  input = """
    sheet rectangle 200 100
    mark A at -100,50
    mark B at 100,50
    fold -100,0 to -20,0
    fold 100,0 to 20,0
    flip
    open step 1: Swing out the first door
    """
  expected = """
    Folding, layer by layer

    1. Fold it over along the line (moves 1 of 2 facets)
    2. Fold it over along the line (moves 1 of 3 facets)
    3. Turn it over (moves 3 of 3 facets)
    4. Swing out the first door (moves 1 of 3 facets)

    The stack, from the top down:
      back     60%  60,-50 60,50 -60,50 -60,-50
      front    20%  -60,50 -60,-50 -20,-50 -20,50
      back     20%  100,-50 100,50 60,50 60,-50

    The marks:
      A 100,50
      B -20,50

    100% of the sheet is in 3 facets, and 0% in 0 scraps.

    """
  expect_report(input, expected)
}

test "a door takes along its dog-ear, and a cut doesn't keep it shut" with scenarios {
  input = """
    sheet rectangle 200 100
    mark A at -100,50
    fold A to 0,50
    fold 100,0 to 0,0
    fold top 1 at -5,45 along -20,50 0,30
    snip 20,-10 30,0 20,10
    open step 1
    """
  expected = """
    Folding, layer by layer

    1. Fold it over along the line (moves 1 of 2 facets)
    2. Fold it over along the line (moves 1 of 3 facets)
    3. Fold the top layer over along the line (moves 1 of 4 facets)
    4. Snip through every layer (takes off 2 scraps)
    5. Open the fold of step 1 (moves 2 of 4 facets)

    The stack, from the top down:
      front    24%  -100,30 -100,-50 -50,-50 -50,50 -80,50
      back      1%  -80,50 -100,30 -80,30
      back   24.5%  0,50 0,-50 50,-50 50,50 | 20,-10 20,10 30,0
      front  49.5%  30,0 20,-10 20,10 | 50,-50 50,50 -50,50 -50,-50

    The marks:
      A -80,30

    99% of the sheet is in 4 facets, and 1% in 2 scraps.

    """
  expect_report(input, expected)
}

test "folds open by their numbers, latest first, with a flip between them" with scenarios {
  input = """
    sheet square 200
    fold 0,-100 to 0,100
    flip
    fold 100,0 to -100,0
    open step 3
    open step 1
    """
  expected = """
    Folding, layer by layer

    1. Fold it over along the line (moves 1 of 2 facets)
    2. Turn it over (moves 2 of 2 facets)
    3. Fold it over along the line (moves 2 of 4 facets)
    4. Open the fold of step 3 (moves 2 of 4 facets)
    5. Open the fold of step 1 (moves 2 of 4 facets)

    The stack, from the top down:
      back     25%  0,100 0,0 100,0 100,100
      back     25%  -100,0 0,0 0,100 -100,100
      back     25%  0,-100 0,0 -100,0 -100,-100
      back     25%  100,-100 100,0 0,0 0,-100

    100% of the sheet is in 4 facets, and 0% in 0 scraps.

    """
  expect_report(input, expected)
}

test "unfold passes over a fold that was opened by its number" with scenarios {
  input = """
    sheet square 200
    fold -100,100 to 0,0
    fold 100,100 to 0,0
    fold 100,-100 to 0,0
    fold -100,-100 to 0,0
    open step 3
    unfold
    unfold
    """
  expected = """
    Folding, layer by layer

    1. Fold it over along the line (moves 1 of 2 facets)
    2. Fold it over along the line (moves 1 of 3 facets)
    3. Fold it over along the line (moves 1 of 4 facets)
    4. Fold it over along the line (moves 1 of 5 facets)
    5. Open the fold of step 3 (moves 1 of 5 facets)
    6. Open the fold (moves 1 of 5 facets)
    7. Open the fold (moves 1 of 5 facets)

    The stack, from the top down:
      front  12.5%  0,100 100,0 100,100
      front  12.5%  -100,0 -100,-100 0,-100
      front  12.5%  100,0 0,-100 100,-100
      back   12.5%  0,100 -100,0 0,0
      front    50%  -100,0 0,-100 100,0 0,100

    100% of the sheet is in 5 facets, and 0% in 0 scraps.

    """
  expect_report(input, expected)
}

const gate = "sheet rectangle 200 100\nfold -100,0 to 0,0\nfold 100,0 to 0,0"

test "a fold that's open, only opened another or was cut off can't be opened" with scenarios {
  by_hand = "fold top flap at -10,0 along -50,0 -50,1"
  (between, step) = each(
    ("unfold", 2),
    ("open step 1", 1),
    (by_hand, 1),
    (by_hand, 3),
    ("trim -50,0 along 0,0 0,10", 1),
  )
  expect_refusal("{gate}\n{between}\nopen step {step}", 5, "step {step} isn't a closed fold")
}

test "opening a step that isn't a fold makes the plan unreadable" with scenarios {
  with_tool(() => {
    expect run_command("--text", input: "{gate}\nflip\nopen step 3")
      == CommandResult { exit_code: 2, stderr: "folding: line 5: step 3 isn't an earlier fold\n" }
  })
}

test "a door doesn't open while its hem sticks out past its crease" with scenarios {
  input = """
    sheet rectangle 200 100
    fold -100,0 to 0,0
    fold top 1 at 0,0 to -60,0
    open step 1
    """
  reason = "part of the flap has been folded back past its crease"
  expected = """
    Folding, layer by layer

    1. Fold it over along the line (moves 1 of 2 facets)
    2. Fold the top layer over along the line (moves 1 of 3 facets)
    3. Open the fold of step 1 (refused: {reason})

    The stack, from the top down:
      front    15%  -60,50 -60,-50 -30,-50 -30,50
      back     10%  -30,-50 -30,50 -50,50 -50,-50
      front    75%  -50,50 -50,-50 100,-50 100,50

    100% of the sheet is in 3 facets, and 0% in 0 scraps.

    """
  expect_refused_report(input, 4, reason, expected)
}

test "a card doesn't open once a corner has been folded across its spine" with scenarios {
  input = """
    sheet square 200
    fold -100,0 to 100,0
    fold 0,100 to 40,60
    open step 1
    """
  reason = "the sheet would tear where the flap is joined to a layer that's held down"
  expected = """
    Folding, layer by layer

    1. Fold it over along the line (moves 1 of 2 facets)
    2. Fold it over along the line (moves 2 of 4 facets)
    3. Open the fold of step 1 (refused: {reason})

    The stack, from the top down:
      back      2%  40,100 0,60 40,60
      front     2%  40,100 0,60 40,60
      back     48%  100,-100 100,100 40,100 0,60 0,-100
      front    48%  0,60 0,-100 100,-100 100,100 40,100

    100% of the sheet is in 4 facets, and 0% in 0 scraps.

    """
  expect_refused_report(input, 4, reason, expected)
}

test "unfold first takes back an opening that trapped another fold" with scenarios {
  input = """
    sheet polygon -60,-60 60,-60 60,100 40,100 40,-40 -40,-40 -40,0 -60,0
    fold top flap at -50,-10 along -60,-20 -40,-20
    fold top flap at 50,90 along 40,0 60,-20
    open step 1
    unfold
    """
  expected = """
    Folding, layer by layer

    1. Fold the top flap over along the line (moves 1 of 2 facets)
    2. Fold the top flap over along the line (moves 1 of 3 facets)
    3. Open the fold of step 1 (moves 1 of 3 facets)
    4. Take back step 3 (moves 1 of 3 facets)

    The stack, from the top down:
      back   6.67%  -60,-40 -40,-40 -40,-20 -60,-20
      back  36.67%  60,-20 40,0 -60,0 -60,-20
      front 56.67%  40,0 40,-40 -40,-40 -40,-20 -60,-20 -60,-60 60,-60 60,-20

    100% of the sheet is in 3 facets, and 0% in 0 scraps.

    """
  expect_report(input, expected)
}
