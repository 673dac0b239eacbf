// These tests run the real main on a simulated machine.
import server/scenarios { CommandResult, read_file, run_command }

const card =
  "title: Card\nsheet rectangle 20 10\nfold -10,0 to 10,0: Close it\ntrim 9,0 along 8,0 8,1\n"

fn with_tool(scene: fn()) {
  scenarios.run(main, autostart: false, files: [("card", card)], scene)
}

test "the report lists the steps, the stack and the whole sheet" with scenarios {
  expected = """
    Card

    1. Close it (moves 1 of 2 facets)
    2. Cut along the line (takes off 2 scraps)

    The stack, from the top down:
      back     40%  8,-5 8,5 0,5 0,-5
      front    40%  0,5 0,-5 8,-5 8,5

    80% of the sheet is in 2 facets, and 20% in 2 scraps.

    """
  with_tool(() => {
    expect run_command("card --text") == CommandResult { stdout: expected }
    expect run_command("card").stdout.starts_with("<svg ")
    expect run_command("--text -o saved", input: card) == CommandResult {}
    expect read_file("saved") == expected
  })
}

test "a refused step is named, and what came before it is still written" with scenarios {
  with_tool(() => {
    outcome = run_command("--text", input: card + "fold bottom 1 at 8,5 to 6,3")
    expect outcome.exit_code == 1 and outcome.stdout.contains("Close it")
    expect outcome.stderr == "folding: line 5: refused: the flap would pass through 1 layer\n"
  })
}

test "bad input writes nothing" with scenarios {
  with_tool(() => {
    expect run_command("x")
      == CommandResult { exit_code: 2, stderr: "folding: \"x\": no such file or folder\n" }
    expect run_command("-o card", input: "flip it") == CommandResult {
      exit_code: 2,
      stderr: "folding: line 1: expected nothing more, but found \"it\"\n",
    }

    expect run_command("card -o card")
      == CommandResult { exit_code: 2, stderr: "folding: --out would overwrite the plan\n" }
    expect read_file("card") == card
  })
}

test "output that can't be saved has its own exit code" with scenarios {
  with_tool(() => { expect run_command("card -o nowhere/saved").exit_code == 3 })
}

const dart = """
  sheet rectangle 210 297
  fold -105,148.5 to 0,43.5
  fold 105,148.5 to 0,43.5
  fold -105,43.5 to 0,0
  fold 105,43.5 to 0,0
  fold -50,0 to 50,0
  """

const halved = "sheet square 200\nfold -100,0 to 100,0"
const napkin = "{halved}\nfold 0,-100 to 0,100"

test "a dart's wing folds down with the nose corner that's inside it" with scenarios {
  input = "{dart}\nfold top flap at 100,-140 along 20,0 20,100: Fold the wing down"
  expected = """
    Folding, layer by layer

    1. Fold it over along the line (moves 1 of 2 facets)
    2. Fold it over along the line (moves 1 of 3 facets)
    3. Fold it over along the line (moves 2 of 5 facets)
    4. Fold it over along the line (moves 2 of 7 facets)
    5. Fold it over along the line (moves 4 of 8 facets)
    6. Fold the wing down (moves 4 of 12 facets)

    The stack, from the top down:
      back   8.19%  20,-19.97 20,100.22 -65,-104.95
      front  1.51%  20,19.99 20,100.22 -3.5,43.5
      back   1.07%  20,43.5 20,100.22 -3.5,43.5
      front 19.92%  -65,-104.95 -65,-148.5 20,-148.5 20,100.22
      back   8.75%  20,-148.5 20,100.22 0,148.5 0,-148.5
      front  2.59%  20,100.22 0,148.5 0,43.5 20,43.5
      back   3.67%  0,148.5 0.02,0.01 20,19.99 20,100.22
      front  4.31%  20,100.22 0,148.5 0.02,0.01 20,-19.97
      back   12.5%  105,-104.95 0,148.5 0.02,0.01
      front  5.18%  0,148.5 0.02,0.01 43.5,43.5
      back   3.66%  43.5,43.5 0,148.5 0,43.5
      front 28.67%  0,148.5 0,-148.5 105,-148.5 105,-104.95

    100% of the sheet is in 12 facets, and 0% in 0 scraps.

    """
  with_tool(() => {
    expect run_command("--text", input: input) == CommandResult { stdout: expected }
  })
}

test "a dart's lower wing folds behind by a numbered grip" with scenarios {
  input = "{dart}\nfold bottom 1 at 100,-140 along 20,0 20,100 behind: Fold the lower wing back"
  expected = """
    Folding, layer by layer

    1. Fold it over along the line (moves 1 of 2 facets)
    2. Fold it over along the line (moves 1 of 3 facets)
    3. Fold it over along the line (moves 2 of 5 facets)
    4. Fold it over along the line (moves 2 of 7 facets)
    5. Fold it over along the line (moves 4 of 8 facets)
    6. Fold the lower wing back (moves 4 of 12 facets)

    The stack, from the top down:
      back  28.67%  105,-148.5 105,-104.95 0,148.5 0,-148.5
      front  3.66%  43.5,43.5 0,148.5 0,43.5
      back   5.18%  0,148.5 0.02,0.01 43.5,43.5
      front  12.5%  105,-104.95 0,148.5 0.02,0.01
      back   4.31%  20,-19.97 20,100.22 0,148.5 0.02,0.01
      front  3.67%  0,148.5 0.02,0.01 20,19.99 20,100.22
      back   2.59%  20,43.5 20,100.22 0,148.5 0,43.5
      front  8.75%  0,148.5 0,-148.5 20,-148.5 20,100.22
      back  19.92%  20,-148.5 20,100.22 -65,-104.95 -65,-148.5
      front  1.07%  20,100.22 -3.5,43.5 20,43.5
      back   1.51%  20,19.99 20,100.22 -3.5,43.5
      front  8.19%  20,100.22 -65,-104.95 20,-19.97

    100% of the sheet is in 12 facets, and 0% in 0 scraps.

    """
  with_tool(() => {
    expect run_command("--text", input: input) == CommandResult { stdout: expected }
  })
}

test "a napkin's outer layers take the inner ones along" with scenarios {
  input = "{napkin}\nfold top flap at 100,50 to 40,50: Turn the edge in"
  expected = """
    Folding, layer by layer

    1. Fold it over along the line (moves 1 of 2 facets)
    2. Fold it over along the line (moves 2 of 4 facets)
    3. Turn the edge in (moves 4 of 8 facets)

    The stack, from the top down:
      back    7.5%  40,0 70,0 70,100 40,100
      front   7.5%  70,0 70,100 40,100 40,0
      back    7.5%  40,100 40,0 70,0 70,100
      front   7.5%  70,0 70,100 40,100 40,0
      back   17.5%  0,100 0,0 70,0 70,100
      front  17.5%  70,0 70,100 0,100 0,0
      back   17.5%  0,0 70,0 70,100 0,100
      front  17.5%  70,0 70,100 0,100 0,0

    100% of the sheet is in 8 facets, and 0% in 0 scraps.

    """
  with_tool(() => {
    expect run_command("--text", input: input) == CommandResult { stdout: expected }
  })
}

test "a layer that's held down, or only covers the flap, still stops a fold" with scenarios {
  tear = "the sheet would tear where the flap is joined to a layer that's held down"
  doors = "sheet rectangle 240 120\nfold -120,0 to 20,0\nfold 120,0 to 0,0"
  cases: List<(Text, Text)> = [
    ("{napkin}\nfold top 1 at 100,50 to 40,50", "line 4: refused: {tear}"),
    (
      "{halved}\nfold 0,-100 to 0,40 behind\nfold top 1 at 90,90 along 50,0 50,10",
      "line 4: refused: {tear}",
    ),
    (
      "{napkin}\nfold 0,50 to 70,50\nfold top flap at 90,50 along 60,0 60,10",
      "line 5: refused: the flap would pass through 4 layers",
    ),
    (
      "{doors}\nfold top flap at -20,0 along -50,0 -50,1",
      "line 4: refused: the flap would pass through 1 layer",
    ),
  ]
  with_tool(() => {
    for (input, message) in cases {
      expect run_command("--out film.svg", input: input)
        == CommandResult { exit_code: 1, stderr: "folding: {message}\n" }
    }
  })
}

fn expect_report(input: Str, expected: Str) {
  with_tool(() => {
    expect run_command("--text", input: input) == CommandResult { stdout: expected }
  })
}

// The film is written as far as the refusal, and ends with its reason.
fn expect_refusal(input: Str, line_number: Int, reason: Str) {
  with_tool(() => {
    expect run_command("--out film.svg", input: input)
      == CommandResult { exit_code: 1, stderr: "folding: line {line_number}: refused: {reason}\n" }
    expect read_file("film.svg") is some(film) and film.contains("is refused</text>")
  })
}

test "the report says which marks were cut off" with scenarios {
  input = """
    sheet square 200
    mark L at -50,0
    mark R at 50,0
    mark E at -1,0
    mark H at 0,0
    snip -1,-200 1,-200 1,200 -1,200
    """
  expected = """
    Folding, layer by layer

    1. Snip through every layer (takes off 2 scraps)

    The stack, from the top down:
      front  49.5%  -100,100 -100,-100 -1,-100 -1,100

    The marks:
      L -50,0
      R cut off
      E -1,0
      H cut off

    49.5% of the sheet is in 1 facet, and 50.5% in 2 scraps.

    """
  expect_report(input, expected)
}

test "a mark can go under the seam between two doors, but not on it" with scenarios {
  input = """
    sheet square 200
    fold -100,0 to 0,0
    fold 100,0 to 0,0
    mark Under at 0,0 behind
    mark Seam at 0,0
    """
  expect_refusal(input, 5, "flaps meet there side by side, so no one spot is outermost")
}

test "a refused mark has no number in the report, and stops the plan" with scenarios {
  with_tool(() => {
    outcome = run_command("--text", input: "{halved}\nmark A at 9,0\nmark B at -9,0\nflip")
    expect outcome.stdout.contains("facets)\nMark B (refused: there's no paper at that point)\n\n")
    expect outcome.stdout.contains("The marks:\n  A 9,0\n\n")
  })
}

test "a letter is folded in thirds by its marks" with scenarios {
  input = """
    sheet rectangle 210 297
    mark A at -105,148.5
    mark B at -105,-148.5
    mark M 1/3 from A to B
    mark K 2/3 from A to B
    fold B to M
    fold A to K
    mark U at 20,10 behind
    mark V at 20,10
    flip
    unfold
    """
  expected = """
    Folding, layer by layer

    1. Fold it over along the line (moves 1 of 2 facets)
    2. Fold it over along the line (moves 1 of 3 facets)
    3. Turn it over (moves 3 of 3 facets)
    4. Open the fold (moves 1 of 3 facets)

    The stack, from the top down:
      back  33.33%  -105,-49.5 105,-49.5 105,49.5 -105,49.5
      front 33.33%  105,-49.5 105,49.5 -105,49.5 -105,-49.5
      back  33.33%  -105,49.5 105,49.5 105,148.5 -105,148.5

    The marks:
      A 105,148.5
      B 105,49.5
      M 105,49.5
      K 105,-49.5
      U -20,10
      V -20,89

    100% of the sheet is in 3 facets, and 0% in 0 scraps.

    """
  expect_report(input, expected)
}

test "a mark that was cut off can't be used" with scenarios {
  input = "sheet square 200\nmark A at 100,100\nfold -100,0 to 100,0\npunch A 20\nfold A to 0,0"
  expect_refusal(input, 5, "A was cut off")
}

test "a fold that wouldn't move its mark is refused" with scenarios {
  input = """
    sheet polygon 0,-100 100,0 0,100 -100,0
    mark S at 0,-100
    mark T at 0,100
    fold S to T
    fold top 1 at T to 0,20
    """
  expect_refusal(input, 5, "T would stay behind")
}

test "the cup is folded by its marks" with scenarios {
  input = """
    title: Paper cup
    sheet polygon 0,-100 100,0 0,100 -100,0
    mark S at 0,-100
    mark T at 0,100
    mark L at -100,0
    mark R at 100,0
    fold S to T
    fold top 1 at S onto L R about L: Lay the left edge on the base
    unfold
    mark X near 40,60
    fold L to X
    mark Y near -40,60
    fold R to Y
    fold top 1 at S along X Y
    fold T along X Y behind
    """
  expected = """
    Paper cup

    1. Fold it over along the line (moves 1 of 2 facets)
    2. Lay the left edge on the base (moves 1 of 3 facets)
    3. Open the fold (moves 1 of 3 facets)
    4. Fold it over along the line (moves 3 of 6 facets)
    5. Fold it over along the line (moves 2 of 8 facets)
    6. Fold the top layer over along the line (moves 1 of 9 facets)
    7. Fold it behind along the line (moves 1 of 10 facets)

    The stack, from the top down:
      front  8.58%  -41.42,58.58 0,17.16 41.42,58.58
      back  12.13%  -41.42,58.58 17.16,0 41.42,58.58
      front 12.13%  17.16,0 41.42,58.58 -41.42,58.58
      back  12.13%  -41.42,58.58 -17.16,0 41.42,58.58
      front  6.07%  -29.29,29.29 -17.16,0 41.42,58.58
      front  6.07%  -41.42,58.58 -29.29,29.29 41.42,58.58
      back   6.07%  41.42,58.58 -41.42,58.58 -29.29,29.29
      back  11.09%  41.42,58.58 -29.29,29.29 -17.16,0 17.16,0
      front 17.16%  17.16,0 41.42,58.58 -41.42,58.58 -17.16,0
      back   8.58%  41.42,58.58 -41.42,58.58 0,17.16

    The marks:
      S 0,17.16
      T 0,17.16
      L 41.42,58.58
      R -41.42,58.58
      X 41.42,58.58
      Y -41.42,58.58

    100% of the sheet is in 10 facets, and 0% in 0 scraps.

    """
  expect_report(input, expected)
}

test "the dart is folded by its marks" with scenarios {
  input = """
    sheet rectangle 216 279
    mark Nose at 0,139.5
    mark Tail at 0,-139.5
    fold -108,139.5 onto Nose Tail about Nose
    fold 108,139.5 onto Nose Tail about Nose
    mark C1 near -100,30
    mark C2 near 100,30
    fold C1 onto Nose Tail about Nose
    fold C2 onto Nose Tail about Nose
    fold -50,0 to 50,0
    mark Wing near 110,-140
    fold top flap at Wing onto Nose Tail
    """
  expected = """
    Folding, layer by layer

    1. Fold it over along the line (moves 1 of 2 facets)
    2. Fold it over along the line (moves 1 of 3 facets)
    3. Fold it over along the line (moves 2 of 5 facets)
    4. Fold it over along the line (moves 2 of 7 facets)
    5. Fold it over along the line (moves 4 of 8 facets)
    6. Fold the top flap over along the line (moves 2 of 10 facets)

    The stack, from the top down:
      back   3.42%  54,-67.24 54,9.13 0,-121.24
      front  7.48%  0,-121.24 0,-139.5 54,-139.5 54,9.13
      back  19.16%  54,-139.5 54,9.13 0,139.5 0,-139.5
      front  4.01%  44.74,31.5 0,139.5 0,31.5
      back   5.67%  0,139.5 0,-13.24 44.74,31.5
      front 10.26%  54,9.13 0,139.5 0,-13.24 54,-67.24
      back  13.69%  108,-121.24 0,139.5 0,-13.24
      front  5.67%  0,139.5 0,-13.24 44.74,31.5
      back   4.01%  44.74,31.5 0,139.5 0,31.5
      front 26.64%  0,139.5 0,-139.5 108,-139.5 108,-121.24

    The marks:
      Nose 0,139.5
      Tail 0,-139.5
      C1 0,-13.24
      C2 0,-13.24
      Wing 0,-139.5

    100% of the sheet is in 10 facets, and 0% in 0 scraps.

    """
  expect_report(input, expected)
}

test "a point that can't reach its line is refused" with scenarios {
  input = "sheet square 200\nfold 100,100 onto -100,-100 -100,100 about 50,100"
  expect_refusal(input, 2, "the point can't reach the line by a crease through the pivot")
}

test "the first door of a gate card opens by its step's number" with scenarios {
  input = """
    title: Gate card
    sheet rectangle 200 100
    fold -100,0 to 0,0
    fold 100,0 to 0,0
    open step 1
    """
  expected = """
    Gate card

    1. Fold it over along the line (moves 1 of 2 facets)
    2. Fold it over along the line (moves 1 of 3 facets)
    3. Open the fold of step 1 (moves 1 of 3 facets)

    The stack, from the top down:
      front    25%  -100,50 -100,-50 -50,-50 -50,50
      back     25%  50,-50 50,50 0,50 0,-50
      front    50%  -50,50 -50,-50 50,-50 50,50

    100% of the sheet is in 3 facets, and 0% in 0 scraps.

    """
  expect_report(input, expected)
}

test "a door opens after a flip, with its mark and the teacher's caption" with scenarios {
  input = """
    sheet rectangle 200 100
    mark A at -100,50
    mark B at 100,50
    fold -100,0 to -20,0
    fold 100,0 to 20,0
    flip
    open step 1: Swing out the first door
    """
  expected = """
    Folding, layer by layer

    1. Fold it over along the line (moves 1 of 2 facets)
    2. Fold it over along the line (moves 1 of 3 facets)
    3. Turn it over (moves 3 of 3 facets)
    4. Swing out the first door (moves 1 of 3 facets)

    The stack, from the top down:
      back     60%  60,-50 60,50 -60,50 -60,-50
      front    20%  -60,50 -60,-50 -20,-50 -20,50
      back     20%  100,-50 100,50 60,50 60,-50

    The marks:
      A 100,50
      B -20,50

    100% of the sheet is in 3 facets, and 0% in 0 scraps.

    """
  expect_report(input, expected)
}

test "unfold passes over a fold that was opened by its number" with scenarios {
  input = """
    sheet square 200
    fold -100,100 to 0,0
    fold 100,100 to 0,0
    fold 100,-100 to 0,0
    fold -100,-100 to 0,0
    open step 3
    unfold
    unfold
    """
  expected = """
    Folding, layer by layer

    1. Fold it over along the line (moves 1 of 2 facets)
    2. Fold it over along the line (moves 1 of 3 facets)
    3. Fold it over along the line (moves 1 of 4 facets)
    4. Fold it over along the line (moves 1 of 5 facets)
    5. Open the fold of step 3 (moves 1 of 5 facets)
    6. Open the fold (moves 1 of 5 facets)
    7. Open the fold (moves 1 of 5 facets)

    The stack, from the top down:
      front  12.5%  0,100 100,0 100,100
      front  12.5%  -100,0 -100,-100 0,-100
      front  12.5%  100,0 0,-100 100,-100
      back   12.5%  0,100 -100,0 0,0
      front    50%  -100,0 0,-100 100,0 0,100

    100% of the sheet is in 5 facets, and 0% in 0 scraps.

    """
  expect_report(input, expected)
}

test "a door takes along its dog-ear, and a cut doesn't keep it shut" with scenarios {
  input = """
    sheet rectangle 200 100
    mark A at -100,50
    fold A to 0,50
    fold 100,0 to 0,0
    fold top 1 at -5,45 along -20,50 0,30
    snip 20,-10 30,0 20,10
    open step 1
    """
  expected = """
    Folding, layer by layer

    1. Fold it over along the line (moves 1 of 2 facets)
    2. Fold it over along the line (moves 1 of 3 facets)
    3. Fold the top layer over along the line (moves 1 of 4 facets)
    4. Snip through every layer (takes off 2 scraps)
    5. Open the fold of step 1 (moves 2 of 4 facets)

    The stack, from the top down:
      front    24%  -100,30 -100,-50 -50,-50 -50,50 -80,50
      back      1%  -80,50 -100,30 -80,30
      back   24.5%  0,50 0,-50 50,-50 50,50 | 20,-10 20,10 30,0
      front  49.5%  30,0 20,-10 20,10 | 50,-50 50,50 -50,50 -50,-50

    The marks:
      A -80,30

    99% of the sheet is in 4 facets, and 1% in 2 scraps.

    """
  expect_report(input, expected)
}

test "folds open by their numbers, latest first, with a flip between them" with scenarios {
  input = """
    sheet square 200
    fold 0,-100 to 0,100
    flip
    fold 100,0 to -100,0
    open step 3
    open step 1
    """
  expected = """
    Folding, layer by layer

    1. Fold it over along the line (moves 1 of 2 facets)
    2. Turn it over (moves 2 of 2 facets)
    3. Fold it over along the line (moves 2 of 4 facets)
    4. Open the fold of step 3 (moves 2 of 4 facets)
    5. Open the fold of step 1 (moves 2 of 4 facets)

    The stack, from the top down:
      back     25%  0,100 0,0 100,0 100,100
      back     25%  -100,0 0,0 0,100 -100,100
      back     25%  0,-100 0,0 -100,0 -100,-100
      back     25%  100,-100 100,0 0,0 0,-100

    100% of the sheet is in 4 facets, and 0% in 0 scraps.

    """
  expect_report(input, expected)
}

const gate = "sheet rectangle 200 100\nfold -100,0 to 0,0\nfold 100,0 to 0,0"

test "a fold that's open, only opened another or was cut off can't be opened" with scenarios {
  by_hand = "fold top flap at -10,0 along -50,0 -50,1"
  (between, step) = each(
    ("unfold", 2),
    ("open step 1", 1),
    (by_hand, 1),
    (by_hand, 3),
    ("trim -50,0 along 0,0 0,10", 1),
  )
  expect_refusal("{gate}\n{between}\nopen step {step}", 5, "step {step} isn't a closed fold")
}

test "opening a step that isn't a fold makes the plan unreadable" with scenarios {
  with_tool(() => {
    expect run_command("--text", input: "{gate}\nflip\nopen step 3")
      == CommandResult { exit_code: 2, stderr: "folding: line 5: step 3 isn't an earlier fold\n" }
  })
}

const fan = """
  sheet polygon 0,0 200,0 200,100 0,100
  fold 0,0 along 33.33,0 33.33,100
  fold 50,0 along 66.67,0 66.67,100 behind
  fold 80,0 along 100,0 100,100
  fold 120,0 along 133.33,0 133.33,100 behind
  fold 150,0 along 166.67,0 166.67,100
  """

const kite = """
  sheet polygon 0,100 -100,0 0,-100 100,0
  fold -100,0 to 0,-41.42
  fold 100,0 to 0,-41.42
  fold 20,0 along 0,-50 0,50 behind
  """

fn expect_facets(input: Str, count: Int) {
  with_tool(() => {
    expect run_command("--out film.svg", input: input) == CommandResult {}
    expect run_command("--text", input: input).stdout.contains(" is in {count} facets")
  })
}

test "a fan that's typed to two places has a facet for each pleat" with scenarios {
  expect_facets(fan, 6)
}

test "that fan opens pleat by pleat" with scenarios {
  opening = List.filled_by(5, i => "open step {i + 1}").join("\n")
  expect_refusal("{fan}\n{opening}\nunfold", 12, "there's no fold to open")
}

test "a snowflake that's typed to two places can be marked at a corner" with scenarios {
  input = """
    sheet square 140
    fold 0,-70 to 0,70
    fold 70,0 along 0,0 40.41,70
    fold -70,0 along 0,0 -40.41,70 behind
    fold -40.41,70 to 40.41,70
    mark A at 35,60.62
    """
  expect_facets(input, 12)
}

test "a kite's flap that's opened by hand stays open" with scenarios {
  steps = "fold top flap at 0,-41.42 to -100,0\nunfold\nunfold\nunfold"
  expect_refusal("{kite}\n{steps}", 8, "there's no fold to open")
}

test "a kite's lower flap opens, and its upper one can be marked" with scenarios {
  expect_facets("{kite}\n{each("open step 2", "mark A at 0,-41.42")}", 4)
}

test "a notch in a fan's folded edge leaves no thread to mark" with scenarios {
  input = """
    sheet polygon 0,0 400,0 400,100 0,100
    fold 0,0 to 133.33,0
    fold 66.67,0 to 200,0 behind
    fold 133.33,0 to 266.67,0
    fold 200,0 to 333.33,0 behind
    fold 266.67,0 to 400,0
    snip 400,30 367,50 400,70
    mark A at 400,50
    """
  expect_refusal(input, 8, "there's no paper at that point")
}

test "a hem and a bridge of a quarter of a millimeter are kept" with scenarios {
  input = """
    sheet rectangle 200 100
    fold -100,0 along -99.75,0 -99.75,10
    fold 100,0 along 50,0 50,10
    snip 49.75,-20 30,0 49.75,20
    """
  expected = """
    Folding, layer by layer

    1. Fold it over along the line (moves 1 of 2 facets)
    2. Fold it over along the line (moves 1 of 3 facets)
    3. Snip through every layer (takes off 2 scraps)

    The stack, from the top down:
      back  23.02%  0,-50 50,-50 50,50 0,50 | 30,0 49.75,20 49.75,-20
      back   0.12%  -99.5,-50 -99.5,50 -99.75,50 -99.75,-50
      front  72.9%  50,50 -99.75,50 -99.75,-50 50,-50 | 30,0 49.75,20 49.75,-20

    96.05% of the sheet is in 3 facets, and 3.95% in 2 scraps.

    """
  expect_report(input, expected)
}

test "a flap is blocked on red paper, under a title in capitals" with scenarios {
  input = """
    title: HOMEMADE WONTON WRAP
    sheet rectangle 240 120
    colors white red
    fold -120,0 to 20,0
    fold 120,0 to 0,0
    fold top flap at -20,0 along -50,0 -50,1
    """
  expect_refusal(input, 6, "the flap would pass through 1 layer")
}
