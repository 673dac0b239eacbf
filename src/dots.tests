// Watches films of marked plans.
import ./film
import ./geometry { distance, point }
import ./rounded_plans { follow }
import ./viewer { Sighting, Take, blur }

fn watch(steps: Str) -> List<Take> {
  viewer.watch(film.write(follow("sheet square 200\n{steps}")))
}

// The names that show, with a hollow mark's in brackets.
fn names(shot: Take, part: F64 = 0.0) -> Text {
  shot.sightings(part).map(one => if one.is_hollow { "({one.name})" } else { one.name }).join(" ")
}

fn is_at(shot: Take, name: Str, x: F64, y: F64) -> Bool {
  shot.sightings(0.0)
    .any(one => one.name == name and distance(one.at, shot.pixel(point(x, y))) <= blur)
}

const book = "mark A at -70,20\nmark B at 50,-30\nfold -100,0 to 100,0"

test "a mark shows from when it's made, and on the opened sheet it's where a pencil dot would be" {
  takes = watch("{book}\nmark C at 20,60\nflip\nmark D at 10,10")
  expect [0, 3, 4, 7, 8].map(i => names(takes[i]))
    == ["A B", "A (B)", "A (B) C", "(A) B (C)", "(A) B (C) D"]
  expect is_at(takes[0], "A", -70.0, 20.0) and is_at(takes[3], "A", 70.0, 20.0)

  last = takes[takes.size - 1]
  shift = follow("sheet square 200\n{book}\nflip").paper.facets[0].placement.origin.x
  expect names(last) == "A B C D"
  expect is_at(last, "C", shift - 20.0, 60.0) and is_at(last, "D", shift + 90.0, 10.0)
}

test "a flap's edge covers a mark, but a flap beside it doesn't, and nor does its own paper" {
  marked = "mark L at -100,0\nmark R at 100,0\nmark M at 0,0\nmark Crease at 50,0 behind"
  expect names(watch("{marked}\nfold L to M\nfold R to M")[7]) == "L R (M) Crease"
}

test "a refused plan's last picture has the marks that were made and are left" {
  refused = each("unfold\nunfold", "mark C at -9,0", "fold B to 0,0")
  takes = watch("{book}\npunch B 5\n{refused}\nmark D at 9,9")
  expect names(takes[takes.size - 1]) == "A"
}

// A letter is at most 9 pixels wide and 15 high.
fn expect_readable(seen: [Sighting]) {
  for i, one in seen {
    half = 4.5 * F64(one.name.size)
    expect half <= one.label.x <= 640.0 - half and 8.0 <= one.label.y <= 632.0
    for j, other in seen {
      (to_dot, to_name) = ((other.at - one.label).abs(), (other.label - one.label).abs())
      expect to_dot.x >= half + 6.5 or to_dot.y >= 14.0
      expect i == j or to_name.x >= half + 4.5 * F64(other.name.size) or to_name.y >= 15.0
    }
  }
}

test "names are readable where many marks meet, even at the edge of the stage" {
  (x, y) = each((0, 0), (100, 100), (-100, -100))
  stem = each("M", "TheFarCornerOfTheSheet")
  steps = List.filled_by(16, i => "mark {stem}{i} at {x},{y - y.sign() * (i % 3)}")
  seen = watch(steps.join("\n"))[0].sightings(0.0)
  expect seen.size == 16
  expect_readable(seen)
}

test "a name with room around it is right beside its dot" {
  expect watch(book)[0].sightings(0.0).all(one => distance(one.at, one.label) < 20.0)
}
