// The command's answers to plans that are typed to two places.
import server/scenarios
import ../testing/command { expect_facets, expect_refusal, expect_refused_report, expect_report }

const fan = """
  sheet polygon 0,0 200,0 200,100 0,100
  fold 0,0 along 33.33,0 33.33,100
  fold 50,0 along 66.67,0 66.67,100 behind
  fold 80,0 along 100,0 100,100
  fold 120,0 along 133.33,0 133.33,100 behind
  fold 150,0 along 166.67,0 166.67,100
  """

test "a fan that's typed to two places has a facet for each pleat" with scenarios {
  expect_facets(fan, 6)
}

test "that fan opens pleat by pleat" with scenarios {
  opening = List.filled_by(5, i => "open step {i + 1}").join("\n")
  expect_refusal("{fan}\n{opening}\nunfold", 12, "there's no fold to open")
}

test "a notch in a fan's folded edge leaves no thread to mark" with scenarios {
  input = """
    sheet polygon 0,0 400,0 400,100 0,100
    fold 0,0 to 133.33,0
    fold 66.67,0 to 200,0 behind
    fold 133.33,0 to 266.67,0
    fold 200,0 to 333.33,0 behind
    fold 266.67,0 to 400,0
    snip 400,30 367,50 400,70
    mark A at 400,50
    """
  expect_refusal(input, 8, "there's no paper at that point")
}

test "a snowflake that's typed to two places can be marked at a corner" with scenarios {
  input = """
    sheet square 140
    fold 0,-70 to 0,70
    fold 70,0 along 0,0 40.41,70
    fold -70,0 along 0,0 -40.41,70 behind
    fold -40.41,70 to 40.41,70
    mark A at 35,60.62
    """
  expect_facets(input, 12)
}

const kite = """
  sheet polygon 0,100 -100,0 0,-100 100,0
  fold -100,0 to 0,-41.42
  fold 100,0 to 0,-41.42
  fold 20,0 along 0,-50 0,50 behind
  """

test "a kite's flap that's opened by hand stays open" with scenarios {
  steps = "fold top flap at 0,-41.42 to -100,0\nunfold\nunfold\nunfold"
  expect_refusal("{kite}\n{steps}", 8, "there's no fold to open")
}

test "a kite's lower flap opens, and its upper one can be marked" with scenarios {
  expect_facets("{kite}\n{each("open step 2", "mark A at 0,-41.42")}", 4)
}

test "a hem and a bridge of a quarter of a millimeter are kept" with scenarios {
  input = """
    sheet rectangle 200 100
    fold -100,0 along -99.75,0 -99.75,10
    fold 100,0 along 50,0 50,10
    snip 49.75,-20 30,0 49.75,20
    """
  expected = """
    Folding, layer by layer

    1. Fold it over along the line (moves 1 of 2 facets)
    2. Fold it over along the line (moves 1 of 3 facets)
    3. Snip through every layer (takes off 2 scraps)

    The stack, from the top down:
      back  23.02%  0,-50 50,-50 50,50 0,50 | 30,0 49.75,20 49.75,-20
      back   0.12%  -99.5,-50 -99.5,50 -99.75,50 -99.75,-50
      front  72.9%  50,50 -99.75,50 -99.75,-50 50,-50 | 30,0 49.75,20 49.75,-20

    96.05% of the sheet is in 3 facets, and 3.95% in 2 scraps.

    """
  expect_report(input, expected)
}

test "a snip is laid on the fold, and a trim of only a sliver is refused" with scenarios {
  input = """
    sheet square 200
    fold -100,0 to 100,0
    snip 0.04,-20 30,0 0.04,20
    unfold
    trim 150,0 along 99.97,-100 99.97,100
    """
  reason = "the cut takes nothing off"
  expected = """
    Folding, layer by layer

    1. Fold it over along the line (moves 1 of 2 facets)
    2. Snip through every layer (takes off 2 scraps)
    3. Open the fold (moves 1 of 2 facets)
    4. Cut along the line (refused: {reason})

    The stack, from the top down:
      front  48.5%  -100,-100 0,-100 0,-20 -30,0 0,20 0,100 -100,100
      front  48.5%  0,-20 0,-100 100,-100 100,100 0,100 0,20 30,0

    97% of the sheet is in 2 facets, and 3% in 2 scraps.

    """
  expect_refused_report(input, 5, reason, expected)
}
