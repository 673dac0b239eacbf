// Watches films of marked plans.
import random
import ./film
import ./geometry { distance, point }
import ./testing/helpers { typed }
import ./testing/plans { follow }
import ./testing/random_plans { random_plan }
import ./testing/viewer { Sighting, Take, blur, frame, is_near_edge, windings }

fn watch(steps: Str) -> List<Take> {
  viewer.watch(film.write(follow("sheet square 200\n{steps}")))
}

// The names that show, with a hollow mark's in brackets.
fn names(shot: Take, part: F64 = 0.0) -> Text {
  shot.sightings(part).map(one => if one.is_hollow { "({one.name})" } else { one.name }).join(" ")
}

fn is_at(shot: Take, name: Str, x: F64, y: F64) -> Bool {
  shot.sightings(0.0)
    .any(one => one.name == name and distance(one.at, shot.pixel(point(x, y))) <= blur)
}

const book = "mark A at -70,20\nmark B at 50,-30\nfold -100,0 to 100,0"

test "a mark shows from when it's made, and on the opened sheet it's where a pencil dot would be" {
  takes = watch("{book}\nmark C at 20,60\nflip\nmark D at 10,10")
  expect [0, 3, 4, 7, 8].map(i => names(takes[i]))
    == ["A B", "A (B)", "A (B) C", "(A) B (C)", "(A) B (C) D"]
  expect is_at(takes[0], "A", -70.0, 20.0) and is_at(takes[3], "A", 70.0, 20.0)

  last = takes[takes.size - 1]
  shift = follow("sheet square 200\n{book}\nflip").paper.facets[0].placement.origin.x
  expect names(last) == "A B C D"
  expect is_at(last, "C", shift - 20.0, 60.0) and is_at(last, "D", shift + 90.0, 10.0)
}

test "a flap's edge covers a mark, but a flap beside it doesn't, and nor does its own paper" {
  marked = "mark L at -100,0\nmark R at 100,0\nmark M at 0,0\nmark Crease at 50,0 behind"
  expect names(watch("{marked}\nfold L to M\nfold R to M")[7]) == "L R (M) Crease"
}

test "a refused plan's last picture has the marks that were made and are left" {
  refused = each("unfold\nunfold", "mark C at -9,0", "fold B to 0,0")
  takes = watch("{book}\npunch B 5\n{refused}\nmark D at 9,9")
  expect names(takes[takes.size - 1]) == "A"
}

// A letter is at most 9 pixels wide and 15 high.
fn expect_readable(seen: [Sighting]) {
  for i, one in seen {
    half = 4.5 * F64(one.name.size)
    expect half <= one.label.x <= 640.0 - half and 8.0 <= one.label.y <= 632.0
    for j, other in seen {
      (to_dot, to_name) = ((other.at - one.label).abs(), (other.label - one.label).abs())
      expect to_dot.x >= half + 6.5 or to_dot.y >= 14.0
      expect i == j or to_name.x >= half + 4.5 * F64(other.name.size) or to_name.y >= 15.0
    }
  }
}

test "names are readable where many marks meet, even at the edge of the stage" {
  (x, y) = each((0, 0), (100, 100), (-100, -100))
  stem = each("M", "TheFarCornerOfTheSheet")
  steps = List.filled_by(16, i => "mark {stem}{i} at {x},{y - y.sign() * (i % 3)}")
  seen = watch(steps.join("\n"))[0].sightings(0.0)
  expect seen.size == 16
  expect_readable(seen)
}

test "a name with room around it is right beside its dot" {
  expect watch(book)[0].sightings(0.0).all(one => distance(one.at, one.label) < 20.0)
}

test "a mark turns hollow as a flap comes over it, or as it goes behind" {
  over = watch(book)
  expect [names(over[1], 1.0), names(over[2], 0.0), names(over[2], 1.0)] == ["A B", "A B", "A (B)"]

  behind = watch("{book} behind")
  expect [names(behind[1], 0.5), names(behind[2], 1.0)] == ["A B", "(A) B"]
}

test "a mark stays on its corner all through a swing, and its name stays readable" {
  steps =
    "mark A at -100,100\nmark B at 100,100\nmark C at 100,100\nfold A to B {each("", "behind")}"
  for half in watch(steps)[1..3] {
    flap = half.with_class("paper").first_where(one => one.poses.size > 1) else panic("it swings")
    for i, pose in flap.poses {
      seen = half.sightings(F64(i) / 10.0)
      expect pose[0].any(corner => distance(corner, seen[0].at) <= 0.15)
      expect_readable(seen)
    }
  }
}

// Marks a few places that are well inside their layers, before each step.
fn with_marks(plain: Str, edit rng: random.Rng) -> Text {
  var text = ""
  for i, line in plain.lines() {
    text += "{line}\n"
    done = follow(text)
    stack = done.last_stack()
    tile = stack[rng.below(stack.size)].on_table().tiles[0]
    at = typed(tile.center().mix(tile.corners[0], 0.5 * rng.float()))
    text += "mark M{i} at {at} {["", "behind"][rng.below(2)]}\n"
  }

  text
}

// Each mark is on paper in every frame. It's solid if that's one layer, and hollow if the paper
// that moves as it does is under other paper. Returns how many were hollow for that reason.
fn check_half(half: Take) -> Int {
  var eclipsed = 0
  for i in 0..=10 {
    part = F64(i) / 10.0
    layers = half.with_class("paper")
    for j, one in half.sightings(part) {
      if layers.any(layer => is_near_edge(frame(layer.poses, part), one.at)) { continue }

      pile = layers.filter(layer => windings(frame(layer.poses, part), one.at) != 0)
      is_moving = half.sightings(0.0)[j].at != half.sightings(1.0)[j].at
      own = pile.filter(layer => (layer.poses.size > 1) == is_moving)
      expect not own.is_empty()
      if (pile[pile.size - 1].poses.size > 1) != is_moving {
        expect one.is_hollow
        eclipsed += 1
      } else if own.size == 1 {
        expect not one.is_hollow
      }
    }
  }

  eclipsed
}

// Nothing jumps or blinks between the end of one take and the start of the next.
fn expect_continuous(first: Take, second: Take) {
  (ending, starting) = (first.sightings(1.0), second.sightings(0.0))
  expect names(first, 1.0) == names(second)
  for i, one in ending { expect distance(one.at, starting[i].at) <= 0.15 }
}

test "in random films, marks ride on their paper, and are hollow just while it's covered" {
  set_time_limit(120s)
  var rng = random.new(9), eclipsed = 0
  for _ in 0..25 {
    done = follow(with_marks(random_plan(edit rng, tries: 8), edit rng))
    :opened(opening, _) = done.ending else panic("each mark has a spot")
    takes = viewer.watch(film.write(done))
    var start = 0
    for scene in done.scenes + opening {
      expect_continuous(takes[start], takes[start + 1])
      if scene.change is :snipped(_) {
        start += 3
        continue
      }

      expect_continuous(takes[start + 2], takes[start + 3])
      eclipsed += check_half(takes[start + 1]) + check_half(takes[start + 2])
      start += 4
    }
  }

  expect eclipsed >= 200
}

test "a mark slides away and fades with its scrap, and one on the kept edge stays" {
  [before, falling, after, ..] =
    watch("mark A at 90,0\nmark E at 50,0\ntrim A along E 50,1") else panic("a cut has three takes")
  (start, end) = (before.sightings(0.0), falling.sightings(1.0))
  scrap = falling.with_class("paper").first_where(one => one.is_fading) else panic("it has a scrap")
  expect distance(end[0].at, start[0].at + frame(scrap.slides, 1.0)) <= 0.15 and end[0].is_fading
  expect end[1].at == start[1].at and not end[1].is_fading
  expect names(after) == "E"
}

test "a mark is hollow until the scrap that covers it has slid off" {
  steps = "mark A at 60,60\nfold 100,100 to 50,50\ntrim 100,100 along 48,100 100,48"
  falling = watch(steps)[5]
  expect [names(falling, 0.0), names(falling, 1.0)] == ["(A)", "A"]
}

test "a mark on a scrap that's trapped in a fold fades where it lies" {
  steps = """
    mark A at -90,90
    fold -100,100 to -40,40
    fold 100,0 to -172,0
    trim -100,100 along -38,100 -100,38
    """
  falling = watch(steps)[9]
  expect falling.sightings(1.0) == falling.sightings(0.0)
  expect falling.sightings(0.0) is [one] and one.is_fading and one.is_hollow
}
