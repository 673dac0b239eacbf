import ./testing/helpers { GridPoint, at, typed }
import ./testing/plans { follow }
import ./testing/viewer

fn film_of(steps: Str) -> Text { write(follow("sheet square 200\n{steps}")) }

const book = "fold -100,0 to 100,0\n"

test "the opened sheet has its crease, broken by the hole" {
  svg = film_of(book + "snip 0,50 50,0 0,-50")
  expect svg.contains("class='crease valley' d='M320,52 320,186M320,454 320,588'")
  expect not svg.contains("class='obstacle'")
}

test "a refusal highlights the layer that's in the way, and the crease that would rip" {
  expect film_of(book + "fold bottom 1 at 100,100 to 50,50").contains("class='obstacle' d='M")
  expect film_of(book + "fold top 1 at 0,100 to 50,50").contains("class='rip' d='M186,52 186,186'")
}

test "a refusal outlines the four layers that cover the flap, and not the two inside it" {
  svg = film_of(
    book + "fold 0,-100 to 0,100\nfold 0,50 to 70,50\nfold top flap at 90,50 along 60,0 60,10"
  )
  path = svg.cut_text("class='obstacle' d='").1 else panic("a refusal has an obstacle")
  expect path.cut_text("'").0.count("M") == 4
}

test "the teacher's words can't add markup" {
  svg = film_of("title: </title><script>\nunfold: <script> & \u{1}")
  expect not svg.contains("<script") and not svg.contains("\u{1}") and svg.contains("&amp;")
}

test "a flap is drawn in each half of its swing, as it folds and as it opens" {
  expect film_of(book).count("<path class='paper'><animate attributeName='d'") == 4
}

test "a film repeats, unless it ends in a refusal" {
  expect film_of(book).contains("clock.end") and not film_of("unfold").contains("clock.end")
}

test "an arrow runs from the lifted point to where it lands" {
  svg = film_of(book + "fold top 1 at 0,100 to 50,50 behind")
  expect svg.contains("class='arrow' d='M186,52Q")
    and svg.contains("class='arrow behind' d='M320,186 ")
}

test "a cut with no length is refused, and can still be drawn" {
  expect film_of("snip 1,1 1,1 1,1").contains("Step 1 is refused")
}

test "a fold isn't opened once either side of it has been cut off" {
  dog_ear = "fold 100,100 to 50,50\n"
  expect not film_of(dog_ear + "trim 90,90 along 0,0 1,-1").contains("Opening out")

  only_flap = film_of("fold -100,0 along 80,0 80,1\ntrim 0,0 along 120,0 120,1")
  expect only_flap.contains("Turn it over") and not only_flap.contains("Open the fold")
}

// What's in quotes after each place where the film has this text.
fn values_after(svg: Str, start: Str) -> List<Text> {
  svg.split_text(start).list()[1..].map(rest => "{rest.cut('\'').0}")
}

test "a fold's line and arrows say which way it goes, and which way it opens" {
  over = film_of(book)
  behind = film_of("fold -100,0 to 100,0 behind")
  expect values_after(over, "class='crease ")[0] == "valley"
  expect values_after(over, "class='arrow ") == ["over", "over"]
  expect values_after(behind, "class='crease ")[0] == "mountain"
  expect values_after(behind, "class='arrow ") == ["behind", "behind"]
}

test "opening the latest fold by its number is filmed as an unfold is" {
  steps = book + each("", "flip\n")
  expect film_of(steps + "open step 1: Open it") == film_of(steps + "unfold: Open it")
}

test "only the flap is tinted" {
  svg = film_of(book + "fold top 1 at 100,100 to 50,50")
  dog_ear = values_after(svg, "class='tint' d='")[1]
  expect viewer.outline(dog_ear).map(corners => corners.size) == [3]
}

test "the key shows each side's color" {
  svg = film_of("colors #0000ff #ff0000")
  expect svg.split_text("width='16' height='16' fill='")
      .list()[1..]
      .map(rest => "{rest.cut('\'').0} {rest.cut_text("</text>").0.cut_last('>').1 else ""}")
    == ["#0000ff front", "#ff0000 back"]
}

test "a cut draws the paper that it keeps just once" (spot: GridPoint) {
  folded = book + "fold 0,-100 to 0,100\n"
  cut = film_of("{folded}punch {typed(spot.point() + at(50, 50))} 4\nunfold\nunfold")
  step = cut.split_text("<text class='heading'").list()[2]

  // That's four layers before the cut, four after it, and four scraps.
  expect step.count("<path class='paper'") == 12
}
