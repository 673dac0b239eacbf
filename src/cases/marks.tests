// The command's answers to plans with marks.
import server/scenarios { run_command }
import ../testing/command { expect_refusal, expect_refused_report, expect_report, with_tool }

test "a letter is folded in thirds by its marks" with scenarios {
  input = """
    sheet rectangle 210 297
    mark A at -105,148.5
    mark B at -105,-148.5
    mark M 1/3 from A to B
    mark K 2/3 from A to B
    fold B to M
    fold A to K
    mark U at 20,10 behind
    mark V at 20,10
    flip
    unfold
    """
  expected = """
    Folding, layer by layer

    1. Fold it over along the line (moves 1 of 2 facets)
    2. Fold it over along the line (moves 1 of 3 facets)
    3. Turn it over (moves 3 of 3 facets)
    4. Open the fold (moves 1 of 3 facets)

    The stack, from the top down:
      back  33.33%  -105,-49.5 105,-49.5 105,49.5 -105,49.5
      front 33.33%  105,-49.5 105,49.5 -105,49.5 -105,-49.5
      back  33.33%  -105,49.5 105,49.5 105,148.5 -105,148.5

    The marks:
      A 105,148.5
      B 105,49.5
      M 105,49.5
      K 105,-49.5
      U -20,10
      V -20,89

    100% of the sheet is in 3 facets, and 0% in 0 scraps.

    """
  expect_report(input, expected)
}

test "the cup is folded by its marks" with scenarios {
  input = """
    title: Paper cup
    sheet polygon 0,-100 100,0 0,100 -100,0
    mark S at 0,-100
    mark T at 0,100
    mark L at -100,0
    mark R at 100,0
    fold S to T
    fold top 1 at S onto L R about L: Lay the left edge on the base
    unfold
    mark X near 40,60
    fold L to X
    mark Y near -40,60
    fold R to Y
    fold top 1 at S along X Y
    fold T along X Y behind
    """
  expected = """
    Paper cup

    1. Fold it over along the line (moves 1 of 2 facets)
    2. Lay the left edge on the base (moves 1 of 3 facets)
    3. Open the fold (moves 1 of 3 facets)
    4. Fold it over along the line (moves 3 of 6 facets)
    5. Fold it over along the line (moves 2 of 8 facets)
    6. Fold the top layer over along the line (moves 1 of 9 facets)
    7. Fold it behind along the line (moves 1 of 10 facets)

    The stack, from the top down:
      front  8.58%  -41.42,58.58 0,17.16 41.42,58.58
      back  12.13%  -41.42,58.58 17.16,0 41.42,58.58
      front 12.13%  17.16,0 41.42,58.58 -41.42,58.58
      back  12.13%  -41.42,58.58 -17.16,0 41.42,58.58
      front  6.07%  -29.29,29.29 -17.16,0 41.42,58.58
      front  6.07%  -41.42,58.58 -29.29,29.29 41.42,58.58
      back   6.07%  41.42,58.58 -41.42,58.58 -29.29,29.29
      back  11.09%  41.42,58.58 -29.29,29.29 -17.16,0 17.16,0
      front 17.16%  17.16,0 41.42,58.58 -41.42,58.58 -17.16,0
      back   8.58%  41.42,58.58 -41.42,58.58 0,17.16

    The marks:
      S 0,17.16
      T 0,17.16
      L 41.42,58.58
      R -41.42,58.58
      X 41.42,58.58
      Y -41.42,58.58

    100% of the sheet is in 10 facets, and 0% in 0 scraps.

    """
  expect_report(input, expected)
}

test "the dart is folded by its marks" with scenarios {
  input = """
    sheet rectangle 216 279
    mark Nose at 0,139.5
    mark Tail at 0,-139.5
    fold -108,139.5 onto Nose Tail about Nose
    fold 108,139.5 onto Nose Tail about Nose
    mark C1 near -100,30
    mark C2 near 100,30
    fold C1 onto Nose Tail about Nose
    fold C2 onto Nose Tail about Nose
    fold -50,0 to 50,0
    mark Wing near 110,-140
    fold top flap at Wing onto Nose Tail
    """
  expected = """
    Folding, layer by layer

    1. Fold it over along the line (moves 1 of 2 facets)
    2. Fold it over along the line (moves 1 of 3 facets)
    3. Fold it over along the line (moves 2 of 5 facets)
    4. Fold it over along the line (moves 2 of 7 facets)
    5. Fold it over along the line (moves 4 of 8 facets)
    6. Fold the top flap over along the line (moves 2 of 10 facets)

    The stack, from the top down:
      back   3.42%  54,-67.24 54,9.13 0,-121.24
      front  7.48%  0,-121.24 0,-139.5 54,-139.5 54,9.13
      back  19.16%  54,-139.5 54,9.13 0,139.5 0,-139.5
      front  4.01%  44.74,31.5 0,139.5 0,31.5
      back   5.67%  0,139.5 0,-13.24 44.74,31.5
      front 10.26%  54,9.13 0,139.5 0,-13.24 54,-67.24
      back  13.69%  108,-121.24 0,139.5 0,-13.24
      front  5.67%  0,139.5 0,-13.24 44.74,31.5
      back   4.01%  44.74,31.5 0,139.5 0,31.5
      front 26.64%  0,139.5 0,-139.5 108,-139.5 108,-121.24

    The marks:
      Nose 0,139.5
      Tail 0,-139.5
      C1 0,-13.24
      C2 0,-13.24
      Wing 0,-139.5

    100% of the sheet is in 10 facets, and 0% in 0 scraps.

    """
  expect_report(input, expected)
}

test "the report says which marks were cut off" with scenarios {
  input = """
    sheet square 200
    mark L at -50,0
    mark R at 50,0
    mark E at -1,0
    mark H at 0,0
    snip -1,-200 1,-200 1,200 -1,200
    """
  expected = """
    Folding, layer by layer

    1. Snip through every layer (takes off 2 scraps)

    The stack, from the top down:
      front  49.5%  -100,100 -100,-100 -1,-100 -1,100

    The marks:
      L -50,0
      R cut off
      E -1,0
      H cut off

    49.5% of the sheet is in 1 facet, and 50.5% in 2 scraps.

    """
  expect_report(input, expected)
}

test "a mark that was cut off can't be used" with scenarios {
  input = "sheet square 200\nmark A at 100,100\nfold -100,0 to 100,0\npunch A 20\nfold A to 0,0"
  expect_refusal(input, 5, "A was cut off")
}

test "a mark can go under the seam between two doors, but not on it" with scenarios {
  input = """
    sheet square 200
    fold -100,0 to 0,0
    fold 100,0 to 0,0
    mark Under at 0,0 behind
    mark Seam at 0,0
    """
  expect_refusal(input, 5, "flaps meet there side by side, so no one spot is outermost")
}

test "a refused mark has no number in the report, and stops the plan" with scenarios {
  input = "sheet square 200\nfold -100,0 to 100,0\nmark A at 9,0\nmark B at -9,0\nflip"
  with_tool(() => {
    outcome = run_command("--text", input: input)
    expect outcome.stdout.contains("facets)\nMark B (refused: there's no paper at that point)\n\n")
    expect outcome.stdout.contains("The marks:\n  A 9,0\n\n")
  })
}

test "a fold that wouldn't move its mark is refused" with scenarios {
  input = """
    sheet polygon 0,-100 100,0 0,100 -100,0
    mark S at 0,-100
    mark T at 0,100
    fold S to T
    fold top 1 at T to 0,20
    """
  expect_refusal(input, 5, "T would stay behind")
}

test "a point that can't reach its line is refused" with scenarios {
  input = "sheet square 200\nfold 100,100 onto -100,-100 -100,100 about 50,100"
  expect_refusal(input, 2, "the point can't reach the line by a crease through the pivot")
}

test "marks go through a fold, a flip and a trim" with scenarios {
  input = """
    sheet polygon 0,0 100,0 100,60 0,60
    mark A at 0,0
    mark B at 0,60
    mark C at 100,60
    fold A to 0,40
    flip up
    trim 100,30 along 80,0 80,60
    """
  expected = """
    Folding, layer by layer

    1. Fold it over along the line (moves 1 of 2 facets)
    2. Turn it over (moves 2 of 2 facets)
    3. Cut along the line (takes off 2 scraps)

    The stack, from the top down:
      back  53.33%  80,20 80,60 0,60 0,20
      front 26.67%  0,60 0,40 80,40 80,60

    The marks:
      A 0,40
      B 0,20
      C cut off

    80% of the sheet is in 2 facets, and 20% in 2 scraps.

    """
  expect_report(input, expected)
}

test "the report stops at a mark that's between two corners" with scenarios {
  input = """
    sheet square 200
    mark A near 90,90
    mark B near 0,90
    flip
    """
  reason = "two corners are equally near"
  expected = """
    Folding, layer by layer

    Mark B (refused: {reason})

    The stack, from the top down:
      front   100%  -100,100 -100,-100 100,-100 100,100

    The marks:
      A 100,100

    100% of the sheet is in 1 facet, and 0% in 0 scraps.

    """
  expect_refused_report(input, 3, reason, expected)
}
