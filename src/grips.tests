// Picks flaps up by their corners and edges, which are the points that a teacher can name.
import random
import ./facet { Facet }
import ./geometry { Point, distance, polar }
import ./report
import ./testing/helpers { rounded, typed }
import ./testing/plans { follow, outcome }
import ./testing/random_plans { random_plan }

test "a flap's tip is lifted, and not the layer under it, when it's folded to one side" {
  folded = "sheet polygon -100,0 100,-80 100,80\nfold -100,0 to 60,0"
  expect outcome("{folded}\nfold top 1 at 60,0 to 35,20") == "moves 1 of 3 facets"
}

test "a helmet's horn is lifted by its tip, without the other horn" {
  helmet = """
    sheet polygon 0,-100 100,0 0,100 -100,0
    fold 0,100 to 0,-100
    fold -100,0 to 0,-100
    fold 100,0 to 0,-100
    fold top flap at -10,-80 along -50,-50 50,-50
    fold top flap at 10,-80 along -50,-50 50,-50
    fold top {each("flap", "2")} at 0,0 along 0,-50 {each("-20", "20")},-20
    """
  expect outcome(helmet) == "moves 2 of 12 facets"
}

const triangle = "sheet polygon 100@90 100@210 100@330"

test "tips that are a hair apart are both between the fingers" {
  halved = "{triangle}\nfold 0,100 along 0,0 43.3,25"
  expect outcome("{halved}\nfold top 1 at 86.6,-50 to 50,-30") == "moves 1 of 3 facets"
  expect outcome("{halved}\nfold top 2 at 86.6,-50 to 50,-30") == "moves 2 of 4 facets"
}

test "a point on an edge is on the paper, even if it's rounded outward" {
  expect outcome("{triangle}\nfold top 1 at 28.87,50 to 0,30") == "moves 1 of 2 facets"
}

test "a grip where two doors meet doesn't count the layers of the door that it leaves" {
  steps = """
    sheet rectangle 240 100
    fold 120,0 to 100,0
    fold 110,0 to 0,0
    fold -120,0 to 0,0
    fold top 2 at 0,0 along -30,0 -30,1
    """
  expect report.write(follow(steps)) == """
    Folding, layer by layer

    1. Fold it over along the line (moves 1 of 2 facets)
    2. Fold it over along the line (moves 2 of 3 facets)
    3. Fold it over along the line (moves 1 of 4 facets)
    4. Fold the top 2 layers over along the line (moves 4 of 6 facets)

    The stack, from the top down:
      back  35.42%  -30,-50 -30,50 -115,50 -115,-50
      back   4.17%  -60,-50 -60,50 -70,50 -70,-50
      front 22.92%  -115,50 -115,-50 -60,-50 -60,50
      front  12.5%  -60,50 -60,-50 -30,-50 -30,50
      back   12.5%  -30,-50 -30,50 -60,50 -60,-50
      front  12.5%  -60,50 -60,-50 -30,-50 -30,50

    100% of the sheet is in 6 facets, and 0% in 0 scraps.

    """
}

// A door that meets the other at x = 0, with its edge there rolled up that many times.
fn door(side: Int, rolls: Int) -> Text {
  var text = "", edge = 120 + 10 * rolls
  for _ in 0..rolls {
    text += "fold {side * edge},0 to {side * (edge - 20)},0\n"
    edge -= 10
  }

  "{text}fold {side * edge},0 to 0,0"
}

test "a grip on a seam does what one just inside the door that it takes does" {
  (left, right, side) = (each(0..3), each(0..3), each(-1, 1))
  (start, end) = (-120 - 10 * left, 120 + 10 * right)
  sheet = "sheet polygon {start},-50 {end},-50 {end},50 {start},50"
  grip = each("top flap", "top 1", "top 2", "top 3", "top 4", "bottom 1", "bottom 2")
  direction = if grip.starts_with("top") { "" } else { "behind" }
  steps = "{sheet}\n{door(-1, left)}\n{door(1, right)}\nfold {grip} at"
  line = "along {side * 30},0 {side * 30},1 {direction}"
  expect report.write(follow("{steps} 0,0 {line}"))
    == report.write(follow("{steps} {side},0 {line}"))
}

// Whether the same layers, and no others, are all around one point and at the other.
fn is_one_pile(stack: [Facet], rim: Point, inside: Point) -> Bool {
  ring = List.filled_by(72, i => rim + polar(0.2, 5.0 * F64(i)))
  stack.map(facet => facet.on_table()).all(layer => {
    is_near =
      ring.any(at => layer.contains(at)) or layer.corners().any(at => distance(at, rim) < 0.2)
    is_near == layer.contains(inside) and is_near == layer.contains(rim.mix(inside, 0.1))
  })
}

// Returns whether there was one pile to compare.
fn compare_grips(text: Str, stack: [Facet], edit rng: random.Rng) -> Bool {
  (end, layer, direction) = [("top", stack.size - 1, ""), ("bottom", 0, "behind")][rng.below(2)]
  tiles = stack[layer].on_table().tiles
  tile = tiles[rng.below(tiles.size)]
  edge = tile.edges()[rng.below(tile.edges().size)]
  rim = if rng.below(3) == 0 { edge.middle() } else { edge.from }
  inside = rim + (tile.center() - rim).normalize_or_zero()
  if not is_one_pile(stack, rim, inside) { return false }

  toward = polar(3.0 + 20.0 * rng.float(), 360.0 * rng.float())
  line = "{typed(rim + toward)} {typed(rim + toward + toward.perpendicular())}"
  grip = "{text}\nfold {end} {["1", "2", "3", "flap"][rng.below(4)]} at"
  expect report.write(follow("{grip} {rounded(rim)} along {line} {direction}"))
    == report.write(follow("{grip} {typed(inside)} along {line} {direction}"))
  true
}

test "a grip on a layer's rim does what one just inside it does, whichever way the fold goes" {
  set_time_limit(120s)
  var rng = random.new(11), compared = 0
  for _ in 0..40 {
    text = random_plan(edit rng, tries: 5)
    done = follow(text)
    stack = done.last_stack()
    for _ in 0..15 {
      if compare_grips(text, stack, edit rng) { compared += 1 }
    }
  }

  expect compared >= 300
}
