// Paper that lies flat across an opened crease folds just as if it had never been creased.
import ./report
import ./rounded_plans { follow, outcome }

test "a ribbon is caught, though one side of its crease is under the flap and the other over it" {
  steps = """
    sheet rectangle 460 20
    fold -200,0 along -166,0 -166,1
    unfold
    fold -200,0 along -100,0 -101.76,10
    fold 200,0 along 100,0 101.76,10
    fold top flap at 0,0 along -70,0 -70,1
    """
  expect report.write(follow(steps)) == """
    Folding, layer by layer

    1. Fold it over along the line (moves 1 of 2 facets)
    2. Open the fold (moves 1 of 2 facets)
    3. Fold it over along the line (moves 2 of 3 facets)
    4. Fold it over along the line (moves 1 of 4 facets)
    5. Fold the top flap over along the line (moves 4 of 6 facets)

    The stack, from the top down:
      back  36.96%  -70,-10 -70,10 -241.76,10 -238.24,-10
      front 13.91%  -158.77,53.78 -165.6,34.99 -105.45,13.13 -98.62,31.93
      front  7.41%  -98.62,31.93 -105.45,13.13 -70,0.26 -70,21.54
      front 28.26%  -241.76,10 -238.24,-10 -114.4,34.99 -121.23,53.78
      back   6.94%  -70,0.26 -70,21.54 -101.76,10 -98.24,-10
      front  6.52%  -101.76,10 -98.24,-10 -70,-10 -70,10

    100% of the sheet is in 6 facets, and 0% in 0 scraps.

    """
}

test "a grip on an opened crease counts the layers under both sides of it" {
  // The hem's edge is under the crease, on the side that's away from the fold line.
  creased = "sheet rectangle 200 100\nfold 100,0 along 40,0 40,1\nunfold"
  expect outcome("{creased}\nfold 100,0 to 40,0 behind\nfold top 2 at 40,0 along 0,0 0,1")
    == "moves 3 of 4 facets"
}
