// Reads a film back from its SVG, as a browser would show it. It shares no code with the drawing,
// and finds places on the table as the teacher does, by the rulers.
import colors { Color }
import ../geometry { Point, distance, point }

// The runs of points in a path, in pixels.
pub type Outline = List<List<Point>>

// In milliseconds.
pub data Period { start: Int = 0, end: Int = Int.max_value() }

// A path on the stage. If it's animated, it has several poses and fills, spread over `playing`.
pub data DrawnPath {
  class: Text,
  shown: Period,
  poses: List<Outline>,
  fills: List<Color>,
  playing: List<Period> = [],
  is_fading: Bool = false,
  slides: List<Point> = [],  // how far it has slid at each frame, if it's a scrap that does
}

// One of the teacher's marks: its dot, or else its name. The frames are spread over `shown`.
pub data MarkPart {
  name: Text? = none,
  shown: Period,
  places: List<Point>,
  are_hollow: List<Bool>,
  is_fading: Bool = false,
}

// A mark at one moment. `label` is the middle of its name.
pub data Sighting { name: Text, at: Point, label: Point, is_hollow: Bool, is_fading: Bool }

data Label { shown: Period, at: Point, millimeters: F64 }

// A time in which nothing appears or vanishes. The paths are in the order that they're painted.
pub data Take {
  period: Period,
  paths: List<DrawnPath>,
  mark_parts: List<MarkPart>,
  origin: Point,
  scale: F64,
}

pub fn Take.pixel(self, at: Point) -> Point { @origin + point(at.x, -at.y) * @scale }

pub fn Take.with_class(self, class: Str) -> List<DrawnPath> {
  @paths.filter(path => path.class == class)
}

// The marks that show at that part of the way through the take, from 0 to 1.
pub fn Take.sightings(self, part: F64) -> List<Sighting> {
  (dots, names) =
    (@mark_parts.filter(one => one.name is none), @mark_parts.filter(one => one.name is not none))
  expect dots.size == names.size and @mark_parts.all(one => one.shown == @period)
  List.filled_by(dots.size, i => {
    expect frame(names[i].are_hollow, part) == frame(dots[i].are_hollow, part)
    Sighting {
      name: names[i].name else "",
      at: frame(dots[i].places, part),
      label: frame(names[i].places, part),
      is_hollow: frame(dots[i].are_hollow, part),
      is_fading: dots[i].is_fading,
    }
  })
}

pub fn frame<T: Copy>(frames: [T], part: F64) -> T {
  frames[(F64(frames.size - 1) * part).round().to_int() else panic("it's from 0 to 1")]
}

// What an element's contents inherit from it.
data Scope {
  shown: Period = Period {},
  is_hidden: Bool = false,
  is_fading: Bool = false,
  class: Text = "",
  shifts: List<Point> = [],  // where the element itself is moved to, frame by frame
  slides: List<Point> = [],
}

pub fn attribute(tag: Str, name: Str) -> Str? { (try tag.cut_text(" {name}='").1).cut('\'').0 }

fn number(text: Str?) -> F64 { text?.to_float() else panic("it's a number") }

pub fn color(text: Str?) -> Color { colors.parse(text else "") else panic("it's a color") }

fn milliseconds(text: Str?) -> Int {
  text?.trim_prefix("clock.begin+").trim_suffix("ms").to_int() else panic("it's a time")
}

// A number ends at a comma or a space, or where a minus sign or a second point starts the next.
fn numbers(text: Str) -> List<F64> {
  var spaced = "", has_point = false
  for letter in text.chars {
    if letter == '-' or (letter == '.' and has_point) { spaced.add(" ") }
    has_point = letter == '.' or (has_point and letter.is_digit())
    spaced.push_char(if letter == ',' { ' ' } else { letter })
  }

  spaced.words().map(word => number(word))
}

fn points(text: Str) -> List<Point> { numbers(text).chunks(2).map(pair => point(pair[0], pair[1])) }

// The points after an "l" are steps from the one before.
pub fn outline(path: Str) -> Outline {
  path.split('M').filter(run => not run.is_empty()).map(run => {
    (start, steps) = run.trim_suffix("Z").cut('l')
    var found = points(start)
    for step in points(steps else "") { found.push(found[found.size - 1] + step) }
    found.map(at => point(at.x.round_to(1), at.y.round_to(1)))
  })
}

const read_classes: List<Text> = ["paper", "obstacle", "rip", "crease valley", "crease mountain"]

data Reader {
  scopes: List<Scope> = [Scope {}],
  paths: List<DrawnPath> = [],
  mark_parts: List<MarkPart> = [],
  labels: List<Label> = [],
}

fn Reader.read(edit self, tag: Str, text: Str) {
  if tag.starts_with("/") {
    _ = @scopes.pop()
    return
  }

  if tag.starts_with("animate ") and attribute(tag, "id") is none { return @animate(tag) }

  if tag.starts_with("animateTransform ") and attribute(tag, "type") == "translate" {
    edit scope = @scopes[@scopes.size - 1]
    scope.shifts = points((attribute(tag, "values") else "").replace(";", " "))
    if scope.class.starts_with("mark") { @mark_parts[@mark_parts.size - 1].places = scope.shifts }
    return
  }

  var scope = Scope { ..@scopes[@scopes.size - 1], shifts: [] }
  is_on_stage = not scope.is_hidden and not scope.class.starts_with("card")
  class = attribute(tag, "class") else ""
  if is_on_stage and tag.starts_with("path ") and read_classes.any(one => one == class) {
    poses: List<Outline> = if attribute(tag, "d") is some(path) { [outline(path)] } else { [] }
    fills: List<Color> = if attribute(tag, "fill") is some(fill) { [color(fill)] } else { [] }
    @paths.push(DrawnPath {
      class,
      shown: scope.shown,
      poses,
      fills,
      is_fading: scope.is_fading,
      slides: scope.slides,
    })
  } else if is_on_stage and class.starts_with("mark") {
    // It's only ever shifted, so a name is upright.
    shift = attribute(tag, "transform")?.strip_prefix("translate(") else panic("it's shifted")
    @mark_parts.push(MarkPart {
      name: if tag.starts_with("text ") { text } else { none },
      shown: scope.shown,
      places: points(shift.trim_suffix(")")),
      are_hollow: [class == "mark hollow"],
    })
  } else if is_on_stage and scope.class == "ruler" {
    at = point(number(attribute(tag, "x")), number(attribute(tag, "y")))
    @labels.push(Label { shown: scope.shown, at, millimeters: number(text) })
  }

  if is_on_stage { scope.class = class }
  if attribute(tag, "display") == "none" { scope.is_hidden = true }
  if not tag.ends_with("/") { @scopes.push(scope) }
}

// An animation changes the element that it's in.
fn Reader.animate(edit self, tag: Str) {
  start = milliseconds(attribute(tag, "begin"))
  period = Period { start, end: start + milliseconds(attribute(tag, "dur")) }
  values = (attribute(tag, "values") else panic("it has values")).split(';').list()
  edit scope = @scopes[@scopes.size - 1]
  name = attribute(tag, "attributeName")
  if name == "display" and values[0] == "inline" {
    scope.is_hidden = false
    scope.shown = Period {
      start: max(scope.shown.start, start),
      end: min(scope.shown.end, period.end),
    }
  } else if name == "display" {
    expect values[0] == "none" and start == 0
    scope.shown.start = max(scope.shown.start, period.end)
  } else if name == "class" {
    expect period == scope.shown
    @mark_parts[@mark_parts.size - 1].are_hollow = values.map(class => class == "mark hollow")
  } else if name == "opacity" and scope.class.starts_with("mark") {
    @mark_parts[@mark_parts.size - 1].is_fading = true
  } else if name == "opacity" {
    scope.is_fading = true
    scope.slides = scope.shifts
  } else if scope.class == "paper" {
    edit path = @paths[@paths.size - 1]
    path.playing.push(period)
    if name == "d" {
      path.poses = values.map(outline)
    } else {
      path.fills = values.map(fill => color(fill))
    }
  }
}

fn Period.has(self, time: Int) -> Bool { @start <= time < @end }

// The rulers are hidden while the camera glides, so a take goes by the next that are shown.
fn Reader.take_during(self, period: Period) -> Take {
  next = @labels.first_where(label => period.start < label.shown.end) else panic("it has rulers")
  labels = @labels.filter(label => label.shown == next.shown)
  (across, up) =
    (labels.filter(label => label.at.x != 20.0), labels.filter(label => label.at.x == 20.0))
  (left, right) = (across[0], across[across.size - 1])
  scale = (right.at.x - left.at.x) / (right.millimeters - left.millimeters)
  origin = point(
    across.sum(label => label.at.x - label.millimeters * scale) / F64(across.size),
    up.sum(label => label.at.y - 4.0 + label.millimeters * scale) / F64(up.size),
  )
  paths = @paths.filter(path => path.shown.has(period.start))
  Take {
    period,
    paths,
    mark_parts: @mark_parts.filter(one => one.shown.has(period.start)),
    origin,
    scale,
  }
}

// The whole film. The last take never ends.
pub fn watch(svg: Str) -> List<Take> {
  var reader = Reader {}
  for piece in svg.split('<').list()[1..] {
    (tag, text) = piece.cut('>')
    reader.read(tag, text else panic("a tag is closed"))
  }

  expect reader.scopes.size == 1
  paper = reader.paths.filter(path => path.class == "paper")
  times = Set.of(paper.flat_map(path => [path.shown.start, path.shown.end]) + [0]).keys().sorted()
  List.filled_by(times.size - 1, i => reader.take_during(Period {
    start: times[i],
    end: times[i + 1],
  }))
}

fn sides(shape: Outline) -> List<(Point, Point)> {
  shape.flat_map(run => List.filled_by(run.size, i => (run[i], run[(i + 1) % run.size])))
}

// SVG fills wherever this isn't 0.
pub fn windings(shape: Outline, at: Point) -> Int {
  sides(shape).sum(((from, to)) => {
    if (from.y > at.y) == (to.y > at.y) { return 0 }
    x = from.x + (to.x - from.x) * (at.y - from.y) / (to.y - from.y)
    if x < at.x { 0 } else if from.y > to.y { 1 } else { -1 }
  })
}

// In square pixels. Its sign changes when the other side is turned to the viewer.
pub fn area(shape: Outline) -> F64 { sides(shape).sum(((from, to)) => to.cross(from) / 2.0) }

// The rulers' labels are at whole pixels, so a place that's found by them may be this far off.
pub const blur = 1.5

pub fn is_near_edge(shape: Outline, at: Point) -> Bool {
  sides(shape).any(((from, to)) => {
    part = (at - from).dot(to - from) / max((to - from).length_squared(), 0.000001)
    distance(from.mix(to, part.clamp(0.0, 1.0)), at) <= blur
  })
}
