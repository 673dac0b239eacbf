// The places that are expected here were worked out by hand.
import ./geometry { point }
import ./report
import ./testing/helpers { is_same_place, rounded, typed }
import ./testing/plans { follow }

// Where the plan's last mark is on the opened sheet, or why the plan is refused.
fn last_spot(text: Str) -> Text {
  done = follow(text)
  match done.ending {
    :opened(_, _) => rounded(done.marks[done.marks.size - 1].spot)
    :refused(_, _, why) | :mark_refused(_, why) => why.reason()
  }
}

// Where the plan's first mark lies after its last step.
fn first_position(text: Str) -> Text {
  done = follow(text)
  done.marks[0].position(done.last_stack()).map(rounded) else "cut off"
}

const square = "sheet square 200"
const book = "{square}\nfold -100,0 to 100,0"
const doors = "{square}\nfold -100,0 to 0,0\nfold 100,0 to 0,0"
const side_by_side = "flaps meet there side by side, so no one spot is outermost"

test "a mark goes on the top layer, or on the bottom one" {
  expect last_spot("{book}\nmark A at 30,10") == "-30,10"
  expect last_spot("{book}\nmark A at 30,10 behind") == "30,10"
  expect last_spot("{book}\nflip\nmark A at 30,10") == "70,10"
  expect last_spot("{book}\nmark A at 100,100") == "-100,100"
}

test "a place within 0.01 mm of a corner or an edge is put on it" {
  (place, expected) = each(
    ("{square}\nmark A at 99.995,100.005", point(100.0, 100.0)),
    ("{square}\nmark A at 100.01,7", point(100.0, 7.0)),
    ("{square}\nmark A at 99.99,7", point(100.0, 7.0)),
    ("{square}\nmark A at 99.98,7", point(99.98, 7.0)),
    ("{book}\nunfold\nmark A at 0.005,99.995", point(0.0, 100.0)),
    ("{square}\nfold 100,100 to 50,50\nmark A at 50.004,49.996 behind", point(50.0, 50.0)),
    ("{square}\nfold 100,100 to 50,50\nmark A at 49.996,70 behind", point(50.0, 70.0)),
  )
  expect is_same_place(follow(place).marks[0].spot, expected)
}

test "a mark that misses the outermost layer by a hair goes on its corner, or else its edge" {
  (place, expected) = each(
    ("{square}\nmark A at 100.04,7", point(100.0, 7.0)),
    ("{square}\nmark A at 100.03,99.97", point(100.0, 100.0)),
    ("{square}\nfold -100,0 to 0,0\nmark A at 0.04,7", point(-100.0, 7.0)),
    ("{square}\nfold -100,0 to 0,0\nmark A at 0.06,7", point(0.06, 7.0)),
  )
  expect is_same_place(follow(place).marks[0].spot, expected)
}

test "a mark needs paper" {
  steps = each("mark A at 100.06,0", "punch 0,0 1\nmark A at 0,0")
  expect last_spot("{square}\n{steps}") == "there's no paper at that point"
}

test "a circle's rim is only on the paper at its corners" {
  expect last_spot("sheet circle 200\nmark A at 100@75") == "25.88,96.59"
  step = each("mark A at 100@72", "fold top 1 at 100@72 to 50@72")
  expect last_spot("sheet circle 200\n{step}") == "there's no paper at that point"
}

test "a mark is refused between flaps, even if they cross or miss by a hair" {
  right = each("0", "-0.03", "0.01")
  steps = "fold -100,0 to 0,0\nfold 100,9 to {right},9"
  expect last_spot("{square}\n{steps}\nmark A at 0,20") == side_by_side
  expect last_spot("{doors}\nmark A at 0,20 behind") == "0,20"
  expect last_spot("{square}\nfold -100,0 to 0,0\nfold 100,0 to -1,0\nmark A at 0,20") == "99,20"
}

test "flaps that overlap somewhere else are still side by side where they only meet" {
  tabbed = "sheet polygon -100,-50 100,-50 100,30 120,30 120,50 -100,50"
  steps = "{tabbed}\nfold -100,0 to 0,0\nfold 100,0 to 0,0"
  expect last_spot("{steps}\nmark A at 0,0") == side_by_side
  expect last_spot("{steps}\nmark A at 0,40") == "100,40"
}

test "flaps that meet at one spot of the sheet can be marked there" {
  nose = "{square}\nfold -100,100 to 0,0\nfold 100,100 to 0,0"
  expect last_spot("{nose}\nmark A at 0,100") == "0,100"
  expect last_spot("{nose}\nmark A at 0,50") == side_by_side
}

test "a flap's edge is marked, though it lies along an opened crease" {
  expect last_spot("{book}\nunfold\nfold 100,0 to 0,0\nmark A at 0,20") == "100,20"
}

test "a folded edge is marked on its outer layer, from either end" {
  napkin = "{book}\nfold 0,-100 to 0,100"
  expect last_spot("{napkin}\nmark A at 30,0 {each("", "behind")}") == "30,0"
  expect last_spot("{napkin}\nmark A at 0,0") == "0,0"
}

test "a mark can go anywhere beside a hole, however finely that has divided the layers" (
  degrees: u8,
  gap: u8,
) {
  at = point(50.0, 0.0) + geometry.polar(2.02 + F64(gap) / 200.0, F64(degrees))
  done = follow("{book}\npunch 50,0 4\nmark A at {typed(at)}")
  expect done.marks is [mark] and is_same_place(mark.spot, point(-at.x, at.y))
}

test "a mark travels with its paper" {
  marked = "{square}\nmark A at -70,20\nfold -100,0 to 100,0"
  expect first_position(marked) == "70,20"
  expect first_position("{marked}\nflip") == "30,20"
  expect first_position("{marked}\nflip up\nunfold") == "-70,-20"
  expect first_position("{marked}\nfold bottom 1 at 100,0 to 0,0 behind") == "70,20"
}

test "a mark leaves with its scrap, but stays on the kept paper's edge" {
  (x, expected) = each((33.0, "33,0"), (33.333, "33.33,0"), (33.35, "cut off"), (90.0, "cut off"))
  cut = each("trim 90,0 along 33.33,0 33.33,1", "snip 33.33,-200 40,-200 40,200 33.33,200")
  expect first_position("{square}\nmark A at {x},0\n{cut}") == expected
}

test "a mark keeps to one side, where the paper touches itself but isn't joined" {
  // A hole reaches the top edge at the mark, and then the tip on one side of it is turned down.
  holed = "{square}\nmark A at 0,100\nsnip 0,100 -40,0 40,0"
  found = [-30, 30].map(x => first_position("{holed}\nfold top flap at {x},90 along 0,80 1,80"))
  expect found.sorted() == ["0,100", "0,60"]
}

test "near means the nearest corner of any layer, and marks the outermost layer there" {
  expect last_spot("{square}\nmark A near 500,-1") == "100,-100"
  expect last_spot("{book}\nmark A near 90,90") == "-100,100"
  expect last_spot("{book}\nmark A near 90,90 behind") == "100,100"
  expect last_spot("{square}\nfold 100,100 to 50,50 behind\nmark A near 40,40") == "50,50"
  expect last_spot("{square}\nsnip 0,0 30,0 0,30\nmark A near 25,5") == "30,0"
}

test "the end of an opened crease is a corner, and a seam between tiles isn't" {
  expect last_spot("{book}\nunfold\nmark A near 10,80") == "0,100"
  expect last_spot("{square}\nsnip 0,0 30,0 0,30\nmark A near 100,1") == "30,0"
}

test "near is refused between two corners, unless they're in one place" {
  expect last_spot("{square}\nmark A near 0,{each(0, 90, 500)}") == "two corners are equally near"
  expect last_spot("{square}\nmark A near 0.01,90") == "100,100"
  expect last_spot("{square}\nfold -100,0 to 99.996,0\nmark A near 99.998,110") == "-100,100"
}

test "a fraction is measured from the first point" {
  (fraction, expected) = each(("0/1", "-100,100"), ("1/3", "-33.33,100"), ("1/1", "100,100"))
  expect last_spot("{square}\nmark A {fraction} from -100,100 to 100,100") == expected
  expect last_spot("{square}\nmark A 1/2 from 90,0 to 130,0") == "there's no paper at that point"
}

// A is on the book's cover, which has taken it from -70,20 to 70,20.
const marked_book = "{square}\nmark A at -70,20\nfold -100,0 to 100,0"

const uses_of_a: List<Text> = [
  "fold A to 10,10",
  "fold top 1 at 100,20 to A",
  "fold top flap at A along 50,0 50,1",
  "fold 90,90 along A 0,50 behind",
  "trim A along 50,0 50,1",
  "trim 90,90 along 0,50 A",
  "snip 0,0 A 0,50",
  "punch A 5",
  "fold A onto 0,0 0,1",
  "fold 100,100 onto A 0,20",
  "fold 100,100 onto 0,0 0,1 about A",
  "mark B at A behind",
  "mark B near A",
  "mark B 1/4 from A to 0,0",
]

test "a name means where its spot lies just then" {
  line = uses_of_a[each(0..uses_of_a.size)]
  named = follow("{marked_book}\n{line}")
  expect named.ending is :opened(_, _)
  expect report.write(named) == report.write(follow("{marked_book}\n{line.replace("A", "70,20")}"))
}

test "every use of a mark that was cut off is refused" {
  line = uses_of_a[each(0..uses_of_a.size)]
  expect last_spot("{marked_book}\npunch A 1\n{line}") == "A was cut off"
}

test "marks that turn out too close together, or on the line whose side they pick, are refused" {
  marked = "{marked_book}\nmark B at 70,20.09 behind"
  close = each("fold A to B", "fold A to A", "fold 9,9 along A B", "mark C 1/2 from A to 70,20")
  expect last_spot("{marked}\n{close}") == "the two points have to be at least 0.1 apart"

  on_line = each("fold A along 0,20 1,20", "trim B along A 0,20", "fold 70,90 along A 70,0")
  expect last_spot("{marked}\n{on_line}").contains("can't be on it")
}

test "a step whose points can't be found still has its caption" {
  done = follow("{marked_book}\npunch A 1\nfold top flap at A to 0,0 behind")
  expect report.write(done)
    .contains("3. Fold the top flap behind along the line (refused: A was cut off)")
}

// U is under the book's cover.
const under_cover = "{book}\nmark U at 80,0 behind"

test "a mark can't stay behind, however short its way" {
  fold = "fold top {each("1", "flap")} at U to {each("20,0", "79.9,0")}"
  done = follow("{under_cover}\n{fold}")
  expect done.ending is :refused(_, _, :stays_behind("U"))
  expect done.paper.facets == done.scenes[0].after
}

test "a mark only has to move in a fold that says where to, and that could be made" {
  expect first_position("{under_cover}\nfold top 2 at U to 20,0") == "20,0"
  expect first_position("{under_cover}\nfold top 1 at U along 60,0 60,1") == "80,0"
  expect last_spot("{under_cover}\nfold top 1 at U to 20,0 behind").contains("pass through")
}
