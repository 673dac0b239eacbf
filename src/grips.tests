// Picks flaps up by their corners and edges, which are the points that a teacher can name.
import ./rounded_plans { outcome }

test "a flap's tip is lifted, and not the layer under it, when it's folded to one side" {
  folded = "sheet polygon -100,0 100,-80 100,80\nfold -100,0 to 60,0"
  expect outcome("{folded}\nfold top 1 at 60,0 to 35,20") == "moves 1 of 3 facets"
}

test "a helmet's horn is lifted by its tip, without the other horn" {
  helmet = """
    sheet polygon 0,-100 100,0 0,100 -100,0
    fold 0,100 to 0,-100
    fold -100,0 to 0,-100
    fold 100,0 to 0,-100
    fold top flap at -10,-80 along -50,-50 50,-50
    fold top flap at 10,-80 along -50,-50 50,-50
    fold top {each("flap", "2")} at 0,0 along 0,-50 {each("-20", "20")},-20
    """
  expect outcome(helmet) == "moves 2 of 12 facets"
}

const triangle = "sheet polygon 100@90 100@210 100@330"

test "tips that are a hair apart are both between the fingers" {
  halved = "{triangle}\nfold 0,100 along 0,0 43.3,25"
  expect outcome("{halved}\nfold top 1 at 86.6,-50 to 50,-30") == "moves 1 of 3 facets"
  expect outcome("{halved}\nfold top 2 at 86.6,-50 to 50,-30") == "moves 2 of 4 facets"
}

test "a point on an edge is on the paper, even if it's rounded outward" {
  expect outcome("{triangle}\nfold top 1 at 28.87,50 to 0,30") == "moves 1 of 2 facets"
}
