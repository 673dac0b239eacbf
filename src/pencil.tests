// Makes marks as random plans go along, and compares them with pencil dots on the model's
// triangles. They go on corners, edges and creases, and their places are typed a hair off.
import random
import ./facet { Facet }
import ./geometry { Point, distance, polar }
import ./lesson { Lesson }
import ./testing/helpers { is_same_place, typed }
import ./testing/model { Spot, center }
import ./testing/pair { Attempt, Move, Pair, Sheet, random_move_or_cut }
import ./testing/plans { follow }
import ./testing/random_plans { random_plan }
import ./testing/teacher { Teacher, reason_against }

// The model doubles the spots that can be marked. `dots` has each mark's spot in the opened sheet.
data Class { teacher: Teacher, text: Text, dots: List<Spot> = [], seen: List<Text> = [] }

fn Class.place(self, doubled: Spot) -> Point {
  @teacher.place(doubled).mix(@teacher.place((0, 0)), 0.5)
}

// There are several only if the paper touches itself at the dot, and none if that's been cut off.
fn Class.places_of(self, dot: Spot) -> List<Spot> {
  paper = @teacher.pair.model
  paper.ids()
    .flat_map(id => paper.triangles[id].spots())
    .filter_map(((home, now)) => if home == dot { now } else { none })
}

fn reason_of(done: Lesson) -> Text? {
  match done.ending {
    :opened(_, _) => none
    :refused(_, _, why) | :mark_refused(_, why) => why.reason()
  }
}

fn Class.compare_dots(edit self) {
  done = follow(@text)
  expect done.marks.size == @dots.size
  for i, mark in done.marks {
    expect is_same_place(mark.spot, @teacher.pair.point(@dots[i]) / 2.0)

    places = @places_of(@dots[i]).map(spot => @place(spot))
    match mark.position(done.last_stack()) {
      none => expect places.is_empty()
      some(at) => expect places.any(place => is_same_place(place, at))
    }

    if places.is_empty() { @seen.push("cut off") }
  }
}

fn Class.mark(edit self, edit rng: random.Rng) {
  paper = @teacher.pair.model
  (ids, is_from_above) = (paper.ids(), rng.below(2) == 0)

  // Flaps seldom meet, so it looks for a place where they do.
  places =
    List.filled_by(12, _ => paper.triangles[ids[rng.below(ids.size)]].spots()[rng.below(7)].1)
  place = places.first_where(one => paper.under_pencil(one, is_from_above).size != 1) else places[0]
  is_corner = paper.corners().any(corner => (2 * corner.0, 2 * corner.1) == place)
  at = typed(@place(place) + polar(if is_corner { 0.0099 } else { 0.0 }, 360.0 * rng.float()))
  site = if is_corner and rng.below(2) == 0 { "near" } else { "at" }
  longer = "{@text}\nmark M{@dots.size} {site} {at} {if is_from_above { "" } else { "behind" }}"
  if paper.under_pencil(place, is_from_above) is [dot] {
    @dots.push(dot)
    @text = longer
    @seen.push(site)
  } else {
    expect follow(longer).ending is :mark_refused(_, :flaps_meet(_, _))
    @seen.push("flaps meet")
  }
}

// Lifts a mark on the pile's top or bottom triangle, which the fold may or may not move.
fn Class.fold_by_mark(edit self, edit rng: random.Rng, attempt: Attempt) {
  var pair = copy @teacher.pair
  (from, rule) =
    (pair.spot(attempt.pile), pair.rule(attempt.pile, attempt.heading, attempt.rules_back))
  (pile, is_behind) = (pair.model.pile(from), rng.below(2) == 0)
  id = pile[if is_behind { 0 } else { pile.size - 1 }]
  var expected = pair.step(:fold(attempt))?.refusal?.reason()
  if expected is none and center(pair.model.triangles[id].now) == from {
    expected = "P would stay behind"
  }

  to = rule.mirror(from)
  beside = (to.0 - rule.b, to.1 + rule.a)
  aim = if rng.below(2) == 0 {
    "to {@teacher.exact([to])}"
  } else {
    "onto {@teacher.exact([beside, to])}"
  }

  done = follow("""
    {@text}
    mark P at {@teacher.exact([from])} {if is_behind { "behind" } else { "" }}
    fold {attempt.grip()} P {aim} {if attempt.direction is :behind { "behind" } else { "" }}
    """)
  expect reason_of(done) == expected
  @seen.push(expected else "arrives")
  if expected is none {
    expect done.marks[@dots.size].position(done.last_stack()) is some(at)
      and is_same_place(at, @teacher.place(to))
  }
}

// A step that's refused is left out of the plan.
fn Class.step(edit self, move: Move) {
  var next = copy @teacher
  (line, _) = next.write(move)
  verdict = next.pair.step(move)
  if verdict?.refusal is none and reason_against(move, @teacher.pair, next.pair) is none {
    @text += "\n{line}"
    @teacher = next
  }
}

fn compare(seed: u64) -> List<Text> {
  var rng = random.new(seed)
  sheet = Sheet.all[rng.below(Sheet.all.size)]
  teacher = Teacher { pair: Pair(sheet, u8(rng.below(256))), rng: random.new(seed) }
  var class = Class { text: "sheet polygon {teacher.exact(sheet.outline())}", teacher }
  for _ in 0..14 {
    for _ in 0..3 { class.mark(edit rng) }
    move = random_move_or_cut(edit rng)
    for tried in [move, class.teacher.pair.random_move_by_hand(edit rng)] {
      if tried is :fold(attempt) { class.fold_by_mark(edit rng, attempt) }
    }

    class.step(move)
    class.compare_dots()
  }

  class.seen
}

test "marks stay where the model's pencil dots are, and each thing happens to them often" {
  set_time_limit(120s)
  seen = List.filled_by(100, seed => compare(u64(seed))).flat_map(found => found)
  for event in ["at", "near", "flaps meet", "cut off", "arrives", "P would stay behind"] {
    expect seen.count(one => one == event) >= 10
  }
}

// A point on the top layer, or a hair from one of its corners, where it could pass for that corner.
fn somewhere_on(stack: [Facet], edit rng: random.Rng) -> Point {
  tile = stack[stack.size - 1].on_table().tiles[0]
  corner = tile.corners[rng.below(tile.corners.size)]
  corner.mix(
    tile.center(),
    [0.0, 0.015 / distance(corner, tile.center()), rng.float()][rng.below(3)],
  )
}

test "at any angle, a mark that nothing uses changes nothing, and one that's lifted arrives" {
  set_time_limit(120s)
  var rng = random.new(5), arrivals = 0
  for _ in 0..40 {
    plain = random_plan(edit rng, tries: 10)
    var text = ""
    for i, line in plain.lines() {
      text += "{line}\n"
      marked = "{text}mark M{i} at {typed(somewhere_on(follow(text).last_stack(), edit rng))}\n"
      if follow(marked).ending is :opened(_, _) { text = marked }
    }

    done = follow(text)
    expect done.scenes == follow(plain).scenes
    for mark in done.marks {
      (goal, along) =
        (polar(60.0 * rng.float(), 360.0 * rng.float()), polar(1.0, 360.0 * rng.float()))
      line = "{typed(goal)} {typed(goal + along)}"
      aim = ["to {typed(goal)}", "onto {line}", "onto {line} about 9,9"][rng.below(3)]
      folded = follow("{text}fold {["", "top flap at"][rng.below(2)]} {mark.name} {aim}")
      if folded.ending is not :opened(_, _) { continue }

      miss = (mark.position(folded.last_stack()) else panic("a fold cuts nothing off")) - goal
      expect (if aim.starts_with("to") { miss.length() } else { miss.cross(along).abs() }) <= 0.1
      arrivals += 1
    }
  }

  expect arrivals >= 50
}
