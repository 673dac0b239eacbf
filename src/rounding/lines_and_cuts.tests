// Where one fold's line or one cut ends up, when the teacher's points are a little off.
import ../geometry { Line, point, polar }
import ../outline
import ../shape { Shape }
import ../testing/helpers { rounded, slanted, typed }
import ../testing/plans { follow, outcome }
import ../wording { decimal }

test "a kite's first flap turns back, though the second crosses its edge by a hair" {
  kite = "sheet square 120\nfold 60,-60 to 24.85,24.85\nfold -60,60 to 24.85,24.85"
  expect outcome("{kite}\nfold top 1 at 25,19 along 0,0 60,0") == "moves 1 of 4 facets"
}

type Length = Int where 30 <= it <= 300

test "a flap is blocked by one that crosses it, and never by one that only meets it" (
  left: Length,
  right: Length,
  degrees: u8,
) {
  // A strip's ends are folded in to meet, and then a corner of the first is turned back.
  slant = polar(1.0, F64(degrees))
  (crossing, expected) =
    each((0.0, "moves 1 of 4 facets"), (0.1, "the flap would pass through 1 layer"))
  (start, end) = (-F64(left), F64(right))
  sheet = [point(start, 0.0), point(end, 0.0), point(end, 30.0), point(start, 30.0)].map(
    corner => corner.rotate(slant)
  )
  spots = [point(0.0, 30.0), point(-crossing, 30.0), point(-1.0, 1.0), point(-9.0, 9.0)].map(
    spot => rounded(spot.rotate(slant))
  )
  text = """
    sheet polygon {sheet.map(typed).join(" ")}
    fold {rounded(sheet[3])} to {spots[0]}
    fold {rounded(sheet[2])} to {spots[1]}
    fold top flap at {spots[2]} to {spots[3]}
    """
  expect outcome(text) == expected
}

// Where the last step's line is at that height, to two places.
fn x_of_line(text: Str, y: F64) -> Text {
  line = last_line(text)
  decimal((line.offset - line.normal.y * y) / line.normal.x, 2)
}

fn last_line(text: Str) -> Line {
  scenes = follow(text).scenes
  match scenes[scenes.size - 1].move {
    :fold(request) => request.axis
    :snip(:beyond(line)) => line
    else => panic("the last step is a fold or a trim")
  }
}

test "an upright line stays upright when one of its points is a corner" {
  third = "sheet polygon 0,0 200,0 200,100 0,100\nfold 0,0 along 66.66667,0 66.66667,100"
  step = each("fold", "trim")
  expect x_of_line("{third}\n{step} 200,0 along 133.33,0 133.33,1", 100.0) == "133.33"
  expect outcome("{third}\nfold top 1 at 100,50 along 66.67,0 66.67,1") == "moves 1 of 2 facets"
}

test "a fold down the middle isn't turned to follow a small hole" {
  holed = "sheet square 200\nsnip 0.01,-1 0,1 30,0"
  expect x_of_line("{holed}\nfold -1,0 to 1,0", 100.0) == "0"
}

// In ten-thousandths of a millimeter.
type Slip = Int where -99 <= it <= 99

test "a line stays within a tenth of a millimeter of the one that's typed, right across the sheet" (
  slips: [Slip; 2],
  hole: u8,
  gap: u8,
  degrees: u8,
) {
  // The line is the x axis, before it's all slanted. Two of a hole's corners are a hair off it.
  slant = polar(1.0, F64(degrees))
  (near, far) = (F64(slips[0]) / 10_000.0, F64(slips[1]) / 10_000.0)
  (size, apart) = (0.25 + F64(hole) / 10.0, 0.2 + F64(gap) / 10.0)
  step: List<(F64, F64)> = each(
    [(5.0, -apart), (0.0, 0.0), (apart, 0.0)],
    [(5.0, -apart), (-90.0, 0.0), (90.0, 0.0)],
    [(0.0, -apart), (0.0, apart)],
  )
  spots = ([(0.0, near), (size, far), (9.0, 30.0)] + step).map(
    ((x, y)) => typed(point(x, y).rotate(slant))
  )
  aim = if step.size == 2 {
    "fold {spots[3]} to {spots[4]}"
  } else {
    "{each("fold", "trim")} {spots[3]} along {spots[4]} {spots[5]}"
  }

  line = last_line("sheet circle 200\nsnip {spots[..3].join(" ")}\n{aim}")
  expect [-99.0, 99.0].all(x => line.height(point(x, 0.0).rotate(slant)).abs() <= 0.1)
}

test "a narrow hem that's folded by its corner is as wide at the far end" (
  slip: Slip,
  depth: Length,
) {
  sheet = "sheet polygon 0,{F64(slip) / 10_000.0} 200,0 200,200 0,200"
  hem = F64(depth) / 100.0
  expect last_line("{sheet}\nfold 0,0 to {2.0 * hem},0").height(point(hem, 200.0)).abs() <= 0.1
}

// How many separate creases the opened sheet has, and how many loops of edge.
fn creases_and_edges(text: Str) -> (Int, Int) {
  done = follow(text)
  :opened(_, creases) = done.ending else panic("the plan isn't refused")
  sheet = Shape { tiles: done.paper.facets.flat_map(facet => facet.shape.tiles) }
  (creases.size, outline.loops(sheet).size)
}

test "a notch in a folded edge opens into one hole, with no thread across it" {
  folded = "sheet square 200\nfold 80@10 along 0,0 100@60"
  expect creases_and_edges("{folded}\nsnip 20,34.65 40,69.29 0,60") == (2, 2)
}

test "a notch clears a folded edge, though a flap's tip is a hair inside it" {
  folded =
    "sheet polygon -50,-50 50,-50 120,0 50,50 -50,50\nfold -50,0 to 50,0\nfold 120,0 to 0.004,0"
  notch = each("0,-20 0,20 20,0", "0,0 0,20 20,10")
  expect follow("{folded}\nsnip {notch}").paper.facets
    .all(facet => not facet.on_table().contains(point(0.001, 1.0)))
}

test "a cut that just reaches the far edge parts the sheet" {
  triangle = "sheet polygon 100@90 100@210 100@330"
  expect outcome("{triangle}\nsnip 28.86,50 -40,40 -40,50") == "takes off 2 scraps"
}

test "a cut that's flush with a fold leaves its flap on" {
  pleated = """
    sheet polygon 0,0 200,0 200,100 0,100
    fold 200,0 along 66.66667,0 66.66667,1
    fold top 1 at -50,50 along 33.33333,0 33.33333,1
    """
  cut = each("trim 90,50 along 66.66,-10 66.66,110", "snip 66.66,-10 150,-10 150,110 66.66,110")
  expect outcome("{pleated}\n{cut}") == "takes off 1 scrap"
}

test "a cut along a folded edge goes through it in every layer, wherever the cut's points are" (
  slips: [Slip; 2],
  degrees: u8,
) {
  // A strip's ends are folded in and it's closed, so that two folds lie a hair apart at x = 50.
  slant = polar(1.0, F64(degrees))
  (apart, x) = (F64(slips[0]) / 20_000.0, 50.0 + F64(slips[1]) / 20_000.0)
  sheet = slanted(slant, [(-80.0, 0.0), (80.0, 0.0), (80.0, 60.0), (-80.0, 60.0)])
  var text = "sheet polygon {sheet}"
  for (from, to) in [(-80.0, -20.0), (80.0, 20.0 + 2.0 * apart), (-9.0, 9.0)] {
    text += "\nfold {slanted(slant, [(from, 9.0)])} to {slanted(slant, [(to, 9.0)])}"
  }

  (start, expected) = each((20.0, (5, 3)), (0.0, (3, 1)), (-10.0, (3, 1)))
  notch: List<(F64, F64)> = [(x, start), (x, 40.0), (35.0, 40.0), (35.0, start)]
  expect creases_and_edges("{text}\nsnip {slanted(slant, each(notch, notch.reversed()))}")
    == expected
}
