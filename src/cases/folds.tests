// The command's answers to plans whose folds take some of the layers.
import server/scenarios { CommandResult, run_command }
import ../testing/command { expect_refusal, expect_report, with_tool }

const dart = """
  sheet rectangle 210 297
  fold -105,148.5 to 0,43.5
  fold 105,148.5 to 0,43.5
  fold -105,43.5 to 0,0
  fold 105,43.5 to 0,0
  fold -50,0 to 50,0
  """

test "a dart's wing folds down with the nose corner that's inside it" with scenarios {
  input = "{dart}\nfold top flap at 100,-140 along 20,0 20,100: Fold the wing down"
  expected = """
    Folding, layer by layer

    1. Fold it over along the line (moves 1 of 2 facets)
    2. Fold it over along the line (moves 1 of 3 facets)
    3. Fold it over along the line (moves 2 of 5 facets)
    4. Fold it over along the line (moves 2 of 7 facets)
    5. Fold it over along the line (moves 4 of 8 facets)
    6. Fold the wing down (moves 4 of 12 facets)

    The stack, from the top down:
      back   8.19%  20,-19.97 20,100.22 -65,-104.95
      front  1.51%  20,19.99 20,100.22 -3.5,43.5
      back   1.07%  20,43.5 20,100.22 -3.5,43.5
      front 19.92%  -65,-104.95 -65,-148.5 20,-148.5 20,100.22
      back   8.75%  20,-148.5 20,100.22 0,148.5 0,-148.5
      front  2.59%  20,100.22 0,148.5 0,43.5 20,43.5
      back   3.67%  0,148.5 0.02,0.01 20,19.99 20,100.22
      front  4.31%  20,100.22 0,148.5 0.02,0.01 20,-19.97
      back   12.5%  105,-104.95 0,148.5 0.02,0.01
      front  5.18%  0,148.5 0.02,0.01 43.5,43.5
      back   3.66%  43.5,43.5 0,148.5 0,43.5
      front 28.67%  0,148.5 0,-148.5 105,-148.5 105,-104.95

    100% of the sheet is in 12 facets, and 0% in 0 scraps.

    """
  expect_report(input, expected)
}

test "a dart's lower wing folds behind by a numbered grip" with scenarios {
  input = "{dart}\nfold bottom 1 at 100,-140 along 20,0 20,100 behind: Fold the lower wing back"
  expected = """
    Folding, layer by layer

    1. Fold it over along the line (moves 1 of 2 facets)
    2. Fold it over along the line (moves 1 of 3 facets)
    3. Fold it over along the line (moves 2 of 5 facets)
    4. Fold it over along the line (moves 2 of 7 facets)
    5. Fold it over along the line (moves 4 of 8 facets)
    6. Fold the lower wing back (moves 4 of 12 facets)

    The stack, from the top down:
      back  28.67%  105,-148.5 105,-104.95 0,148.5 0,-148.5
      front  3.66%  43.5,43.5 0,148.5 0,43.5
      back   5.18%  0,148.5 0.02,0.01 43.5,43.5
      front  12.5%  105,-104.95 0,148.5 0.02,0.01
      back   4.31%  20,-19.97 20,100.22 0,148.5 0.02,0.01
      front  3.67%  0,148.5 0.02,0.01 20,19.99 20,100.22
      back   2.59%  20,43.5 20,100.22 0,148.5 0,43.5
      front  8.75%  0,148.5 0,-148.5 20,-148.5 20,100.22
      back  19.92%  20,-148.5 20,100.22 -65,-104.95 -65,-148.5
      front  1.07%  20,100.22 -3.5,43.5 20,43.5
      back   1.51%  20,19.99 20,100.22 -3.5,43.5
      front  8.19%  20,100.22 -65,-104.95 20,-19.97

    100% of the sheet is in 12 facets, and 0% in 0 scraps.

    """
  expect_report(input, expected)
}

const halved = "sheet square 200\nfold -100,0 to 100,0"
const napkin = "{halved}\nfold 0,-100 to 0,100"

test "a napkin's outer layers take the inner ones along" with scenarios {
  input = "{napkin}\nfold top flap at 100,50 to 40,50: Turn the edge in"
  expected = """
    Folding, layer by layer

    1. Fold it over along the line (moves 1 of 2 facets)
    2. Fold it over along the line (moves 2 of 4 facets)
    3. Turn the edge in (moves 4 of 8 facets)

    The stack, from the top down:
      back    7.5%  40,0 70,0 70,100 40,100
      front   7.5%  70,0 70,100 40,100 40,0
      back    7.5%  40,100 40,0 70,0 70,100
      front   7.5%  70,0 70,100 40,100 40,0
      back   17.5%  0,100 0,0 70,0 70,100
      front  17.5%  70,0 70,100 0,100 0,0
      back   17.5%  0,0 70,0 70,100 0,100
      front  17.5%  70,0 70,100 0,100 0,0

    100% of the sheet is in 8 facets, and 0% in 0 scraps.

    """
  expect_report(input, expected)
}

test "a layer that's held down, or only covers the flap, still stops a fold" with scenarios {
  tear = "the sheet would tear where the flap is joined to a layer that's held down"
  doors = "sheet rectangle 240 120\nfold -120,0 to 20,0\nfold 120,0 to 0,0"
  cases: List<(Text, Text)> = [
    ("{napkin}\nfold top 1 at 100,50 to 40,50", "line 4: refused: {tear}"),
    (
      "{halved}\nfold 0,-100 to 0,40 behind\nfold top 1 at 90,90 along 50,0 50,10",
      "line 4: refused: {tear}",
    ),
    (
      "{napkin}\nfold 0,50 to 70,50\nfold top flap at 90,50 along 60,0 60,10",
      "line 5: refused: the flap would pass through 4 layers",
    ),
    (
      "{doors}\nfold top flap at -20,0 along -50,0 -50,1",
      "line 4: refused: the flap would pass through 1 layer",
    ),
  ]
  with_tool(() => {
    for (input, message) in cases {
      expect run_command("--out film.svg", input: input)
        == CommandResult { exit_code: 1, stderr: "folding: {message}\n" }
    }
  })
}

test "a flap is blocked on red paper, under a title in capitals" with scenarios {
  input = """
    title: HOMEMADE WONTON WRAP
    sheet rectangle 240 120
    colors white red
    fold -120,0 to 20,0
    fold 120,0 to 0,0
    fold top flap at -20,0 along -50,0 -50,1
    """
  expect_refusal(input, 6, "the flap would pass through 1 layer")
}
