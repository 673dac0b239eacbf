// Watches each film, and checks that it shows the lesson's layers in order, with the right side up.
import colors { Color }
import random
import ./facet { Face, Facet }
import ./film
import ./geometry { Point, Segment, distance, point, polar }
import ./lesson { Lesson }
import ./scene { Scene }
import ./shape { Shape }
import ./swing { Swing }
import ./testing/helpers { typed }
import ./testing/plans { examples, follow }
import ./testing/random_plans { random_plan }
import ./testing/viewer { DrawnPath, Outline, Take, area, blur, is_near_edge, windings }

// A flap is shaded as it tilts, but it's still clear which of these it is.
const blue_and_red = "colors #0000ff #ff0000"

fn face_of(fill: Color) -> Face {
  if fill.blue() > fill.red() { :front } else { :back }
}

fn color_of(face: Face) -> Color {
  if face is :front { colors.rgb(0, 0, 255) } else { colors.rgb(255, 0, 0) }
}

// A layer of the picture, at one moment.
data Painted { outline: Outline, fill: Color }

fn first_moment(paths: [DrawnPath]) -> List<Painted> {
  paths.map(path => Painted { outline: path.poses[0], fill: path.fills[0] })
}

fn last_moment(paths: [DrawnPath]) -> List<Painted> {
  paths.map(path => Painted {
    outline: path.poses[path.poses.size - 1],
    fill: path.fills[path.fills.size - 1],
  })
}

// Places that are on the paper, and some that are in its holes or beside it.
fn probes(shapes: [Shape]) -> List<Point> {
  middles = shapes.flat_map(shape => shape.tiles.map(tile => tile.center()))
  some_middles = middles.chunks(middles.size.ceil_div(12)).map(run => run[0])
  some_middles + some_middles.map(at => at.mix(middles[middles.size - 1], 0.4))
}

// Counts the piles of several layers that it has compared, since it skips any that's at an edge.
data Audience { piles_seen: Int = 0 }

fn Audience.compare(edit self, shot: Take, layers: [Painted], stack: [Facet]) {
  @compare_at(probes(stack.map(facet => facet.on_table())), shot, layers, stack)
}

fn Audience.compare_at(edit self, places: [Point], shot: Take, layers: [Painted], stack: [Facet]) {
  shapes = stack.map(facet => facet.on_table())
  for probe in places {
    pixel = shot.pixel(probe)
    if layers.any(layer => is_near_edge(layer.outline, pixel)) { continue }

    pile = List.filled_by(stack.size, i => i).filter(i => shapes[i].contains(probe))
    expect layers.filter(layer => windings(layer.outline, pixel) != 0).map(layer => layer.fill)
      == pile.map(i => color_of(stack[i].face))
    if pile.size > 1 { @piles_seen += 1 }
  }
}

fn Audience.check_rest(edit self, rest: Take, stack: [Facet]) {
  paths = rest.with_class("paper")
  expect paths.all(path => path.playing.is_empty())
  @compare(rest, first_moment(paths), stack)
}

// A half is painted in one order throughout. So if that's right when the flap lies flat, it's right
// for as long as the same side faces the viewer, which has to be until the flap is edge-on.
fn check_half(half: Take, motion: Swing, is_rising: Bool) {
  paths = half.with_class("paper")
  expect paths.map(path => path.playing.is_empty() != (motion.direction == :over)).is_sorted()

  flying = paths.filter(path => not path.playing.is_empty())
  expect flying.size == motion.flap.size
  for path in flying {
    expect path.playing == [half.period, half.period]
    expect path.fills.all(fill => face_of(fill) == face_of(path.fills[0]))

    poses = if is_rising { path.poses } else { path.poses.reversed() }
    for i, pose in poses {
      // Rounding to a tenth of a pixel changes an area by less than that for each pixel of edge.
      slack = 0.1 * pose.sum(run => F64(run.size)) * 640.0
      seen = area(pose) * if is_rising { 1.0 } else { -1.0 }
      expect seen >= -slack and (i < poses.size - 1 or seen <= slack)
      expect pose.all(run => run.all(at => 0.0 <= at.x <= 640.0 and 0.0 <= at.y <= 640.0))
    }
  }
}

fn Audience.check_swing(edit self, rise: Take, fall: Take, scene: Scene, motion: Swing) {
  @compare(rise, first_moment(rise.with_class("paper")), scene.before)
  @compare(fall, last_moment(fall.with_class("paper")), scene.after)
  check_half(rise, motion, is_rising: true)
  check_half(fall, motion, is_rising: false)

  // Edge-on, the same layers carry on in reverse order, each with its other side showing.
  ending = last_moment(rise.paths.filter(path => not path.playing.is_empty()))
  starting = first_moment(fall.paths.filter(path => not path.playing.is_empty()))
  for i, layer in ending.reversed() {
    expect starting[i].outline == layer.outline and face_of(starting[i].fill) != face_of(layer.fill)
  }
}

// Returns how many takes it has.
fn Audience.check_scene(edit self, takes: [Take], scene: Scene) -> Int {
  @check_rest(takes[0], scene.before)
  match scene.change {
    :swung(motion) => {
      @check_swing(takes[1], takes[2], scene, motion)
      @check_rest(takes[3], scene.after)
      4
    }
    :snipped(snip) => {
      // Nothing changes places as the scraps start to fall, and only they fall.
      (scraps, paths) = (snip.scraps(), takes[1].with_class("paper"))
      places = probes((scene.after + scraps).map(facet => facet.on_table()))
        + scraps.map(scrap => scrap.on_table().tiles[0].center())
      expect paths.all(path => path.playing.is_empty())
      @compare_at(places, takes[1], first_moment(paths), scene.before)
      @compare_at(
        places,
        takes[1],
        first_moment(paths.filter(path => not path.is_fading)),
        scene.after,
      )
      @check_rest(takes[2], scene.after)
      3
    }
  }
}

fn check_strokes(last: Take, class: Str, segments: [Segment]) {
  strokes = last.with_class(class).flat_map(path => path.poses[0])
  expect strokes.size == segments.size
  for i, segment in segments {
    expect distance(strokes[i][0], last.pixel(segment.from)) <= blur
    expect distance(strokes[i][1], last.pixel(segment.to)) <= blur
  }
}

fn check_highlight(last: Take, obstacles: [Shape], stack: [Facet]) {
  expect last.paths.map(path => path.class != "paper").is_sorted()

  red = last.with_class("obstacle").flat_map(path => path.poses[0])
  for probe in probes(stack.map(facet => facet.on_table())) + probes(obstacles) {
    if not is_near_edge(red, last.pixel(probe)) {
      expect (windings(red, last.pixel(probe)) != 0) == obstacles.any(one => one.contains(probe))
    }
  }
}

fn Audience.check_ending(edit self, last: Take, done: Lesson) {
  stack = done.paper.facets
  @check_rest(last, stack)
  match done.ending {
    :opened(_, creases) => for kind in ["valley", "mountain"] {
      lines = creases.filter(crease => crease.kind.name == kind).map(crease => crease.along)
      check_strokes(
        last,
        "crease {kind}",
        lines.map(line => stack[0].placement.apply_to_segment(line)),
      )
    }
    :refused(_, _, :would_tear(held, rips)) => {
      check_highlight(last, held, stack)
      check_strokes(last, "rip", rips)
    }
    :refused(_, _, :blocked(shapes) | :overhangs(shapes))
      | :mark_refused(_, :flaps_meet(_, shapes)) => check_highlight(last, shapes, stack)
    :refused(_, _, _) | :mark_refused(_, _) => expect last.with_class("obstacle").is_empty()
  }
}

fn Audience.watch(edit self, text: Str) {
  done = follow("{text}\n{blue_and_red}")
  takes = viewer.watch(film.write(done))
  opening: List<Scene> = if done.ending is :opened(scenes, _) { scenes } else { [] }
  var watched = 0
  for scene in done.scenes + opening { watched += @check_scene(takes[watched..], scene) }
  expect takes.size == watched + 1
  @check_ending(takes[watched], done)
}

test "each example's film shows its layers" {
  var audience = Audience {}
  for (_, bytes) in examples {
    audience.watch(bytes.utf8() else panic("an example is text"))
  }

  expect audience.piles_seen >= 1000
}

test "the films of random plans show their layers, and what's in the way of a last fold" {
  set_time_limit(120s)
  var audience = Audience {}, rng = random.new(3)
  for _ in 0..30 {
    last = ["", "fold top 1 at 0,0 to 10,30", "fold bottom flap at 0,0 to 10,30"][rng.below(3)]
    audience.watch("{random_plan(edit rng, tries: 8)}\n{last}")
  }

  expect audience.piles_seen >= 1000
}

test "a scrap of a flap that's far from its fold line stays in view as that's undone" {
  var audience = Audience {}
  audience.watch("sheet rectangle 200 10\nfold -100,0 along 80,0 80,1\ntrim 0,0 along 240,0 240,1")
}

test "the film shows an earlier fold opening, or what keeps it shut" {
  var audience = Audience {}
  door = "sheet rectangle 200 100\nfold -100,0 to 0,0"
  since = each(
    "fold top 1 at -5,45 along -20,50 0,30\nfold 100,0 to 0,0",
    "fold 100,0 to -20,0",
    "fold -50,50 to -30,30",
    "fold top 1 at -5,0 along -30,0 -30,1",
  )
  audience.watch("{door}\n{since}\n{each("", "flip")}\nopen step 1")
}

// The take in which the scraps fall, for a plan of folds that ends with a cut.
fn last_fall(text: Str) -> Take {
  done = follow("{text}\n{blue_and_red}")
  viewer.watch(film.write(done))[4 * (done.scenes.size - 1) + 1]
}

// The sides that show at a place as the plan's last step starts to move, from the bottom up.
fn faces_as_it_falls(text: Str, at: Point) -> List<Face> {
  falling = last_fall(text)
  first_moment(falling.with_class("paper"))
    .filter(layer => windings(layer.outline, falling.pixel(at)) != 0)
    .map(layer => face_of(layer.fill))
}

test "a flap that comes loose behind the sheet stays behind it" {
  steps = "sheet rectangle 240 120\nfold 120,0 to 0,0 behind\ntrim 70,0 along 55,0 55,1"
  expect faces_as_it_falls(steps, point(30.0, 0.0)) == [:back, :front]
}

test "the films of plans whose last cut takes a crease off show their layers" {
  set_time_limit(120s)
  var audience = Audience {}, rng = random.new(8), trimmed = 0
  for _ in 0..50 {
    text = random_plan(edit rng, tries: 6)
    for scene in follow(text).scenes.last_items(2) {
      :fold(request) = scene.move else continue
      (outside, inward) = (request.axis.nearest(request.from), -request.axis.normal * 3.0)
      line = "{typed(outside + inward)} {typed(outside + inward + inward.perpendicular())}"
      audience.watch("{text}\ntrim {typed(outside)} along {line}")
      trimmed += 1
    }
  }

  expect trimmed >= 40
}

// What's at each of some places, from the bottom up, once the last step's scraps have slid a way.
fn piles_after_sliding(text: Str, slide: Point) -> List<Text?> {
  falling = last_fall(text)
  List.filled_by(120, i => {
    pixel = falling.pixel(point(F64(i % 12) * 4.5 + 1.0, F64(i / 12) * 11.0 - 50.0))
    var pile = ""
    for path in falling.with_class("paper") {
      at = if path.slides.is_empty() { pixel } else { pixel - slide }
      if is_near_edge(path.poses[0], at) { return none }
      if windings(path.poses[0], at) != 0 {
        pile.add(if path.is_fading { "scrap " } else { "kept " })
      }
    }

    some(pile)
  })
}

test "a covered scrap doesn't slide through an opened crease, in it or in the paper" (seed: u64) {
  // A small corner is folded in, behind the sheet or under a door, and cut loose.
  var rng = random.new(seed)
  folded =
    each("fold 80,60 along 20,60 80,0 behind", "fold 80,60 along 20,60 80,0\nfold -80,0 to 50,0")
  sheet = "sheet rectangle 160 120\n{folded}"
  cut = "trim 80,60 along 15,60 75,0"
  through = point(5.0 + 40.0 * rng.float(), 40.0 * rng.float() - 20.0)
  across = polar(9.0, 360.0 * rng.float())
  line = "{typed(through)} {typed(through + across.perpendicular())}"
  crease = "fold {typed(through + across)} along {line} {each("", "behind")}\nunfold"

  slide = point(12.0, 32.0)
  plain = piles_after_sliding("{sheet}\n{cut}", slide)
  expect plain.any(pile => pile is some(layers) and layers.contains("scrap kept"))
  for i, pile in piles_after_sliding("{sheet}\n{crease}\n{cut}", slide) {
    expect pile is none or plain[i] is none or pile == plain[i]
  }
}

// What becomes of each scrap of the last step, from the bottom up.
fn fates(text: Str) -> Text {
  scraps = last_fall(text).with_class("paper").filter(path => path.is_fading)
  scraps.map(path => if path.slides.is_empty() { "fades" } else { "slides" }).join(" ")
}

test "a scrap fades where it lies if it would slide out through a folded edge, and only then" {
  // A corner is folded in and covered by a door, and then its crease is trimmed off.
  (door, expected) = each(
    ("80,0 to -70,0", "slides"),
    ("80,0 to -116,0", "fades"),
    ("0,-60 to 0,50", "fades"),
    ("0,-60 to 0,50 behind", "slides"),
  )
  steps = "fold -80,60 to -20,0\nfold {door}\ntrim -80,60 along -15,60 -75,0"
  expect fates("sheet rectangle 160 120\n{steps}").starts_with("{expected} slides")
}

test "a loose piece fades whole, though only one of its facets is near the folded edge" {
  steps = """
    sheet rectangle 160 120
    fold -80,60 to -20,0
    fold top flap at -20,0 to -40,20
    fold 80,0 to -116,0
    trim -80,60 along -19.5,60 -79.5,0
    """
  expect fates(steps).starts_with("fades fades slides")
}

test "a loose piece doesn't drag its own folded edge through the paper that it's wrapped around" {
  // A tab is folded across the sheet and around its far edge, and then cut off at its root.
  (side, expected) = each((1, "fades fades"), (-1, "slides slides"))
  corners = [(-50, -50), (50, -50), (50, -10), (200, -10), (200, 10), (50, 10), (50, 50), (-50, 50)]
  steps = """
    sheet polygon {corners.map(((x, y)) => "{side * x},{y}").join(" ")}
    fold {side * 200},0 along {side * 55},0 {side * 55},1
    fold {side * -90},0 along {side * -51},0 {side * -51},1 behind
    trim {side * 60},0 along {side * 52},0 {side * 52},1
    """
  expect fates(steps) == "{expected} slides slides"
}
