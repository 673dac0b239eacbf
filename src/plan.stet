// The teacher's plan, and the text that it's written in. README.md describes the format.
import colors { Color }
import ./facet { Face }
import ./fingers { End, Grip }
import ./geometry { Line, Point, distance, point, polar }
import ./refusal { Refusal }
import ./shape { Shape }
import ./swing { Direction }
import ./words { Mistake, Place, Words, smallest_length }

pub data Plan {
  title: Text = "Folding, layer by layer",
  front: Color = colors.rgb(255, 250, 240),
  back: Color = colors.rgb(244, 185, 96),
  sheet: Shape = Shape {},
  steps: List<Step> = [],
  markings: List<Marking> = [],
}

pub fn Plan.color(self, face: Face) -> Color {
  if face is :front { @front } else { @back }
}

pub data Step { line_number: Int, action: Action, caption: Text? }

pub type Action =
  | fold(grip: Grip, from: Place, aim: Aim, direction: Direction)
  | unfold
  | open(step: Int)
  | flip(Turn)
  | snip(List<Place>)
  | punch(center: Place, diameter: F64)
  | trim(scrap: Place, along: Ends)

pub data Ends { from: Place, to: Place }

// A fold's line is given by where it takes the lifted point, or by two points on it.
pub type Aim = to(Target) | along(Ends)

// The crease that takes a point onto a line may have to run through a pivot.
pub type Target = point(Place) | line(Ends, about: Place?)

pub type Turn = sideways | upward

// A line that makes a mark, on the outermost layer at that end of the stack.
pub data Marking { line_number: Int, steps_before: Int, name: Text, site: Site, end: End }

pub type Site = at(Place) | near(Place) | between(fraction: F64, Ends)

pub fn Action.places(self) -> List<Place> {
  match self {
    :fold(_, from, :to(:point(target)), _) => [from, target]
    :fold(_, from, :to(:line(ends, none)), _) => [from, ends.from, ends.to]
    :fold(_, from, :to(:line(ends, some(pivot))), _) => [from, ends.from, ends.to, pivot]
    :fold(_, side, :along(ends), _) | :trim(side, ends) => [side, ends.from, ends.to]
    :unfold | :open(_) | :flip(_) => []
    :snip(polygon) => polygon
    :punch(center, _) => [center]
  }
}

fn Site.places(self) -> List<Place> {
  match self {
    :at(place) | :near(place) => [place]
    :between(_, ends) => [ends.from, ends.to]
  }
}

// The line number is none if the mistake is something that no line says.
pub data PlanError { line_number: Int?, message: Text }

pub fn parse(text: Str) -> Plan {
  var plan = Plan {}
  for index, line in text.trim_prefix("\u{feff}").lines() {
    plan.add_line(index + 1, line.trim()) catch mistake {
      fail PlanError { line_number: index + 1, message: mistake.message }
    }
  }

  if plan.sheet.is_empty() {
    fail PlanError {
      line_number: none,
      message: "the plan needs a line such as \"sheet square 200\"",
    }
  }

  plan
}

fn Plan.add_line(edit self, line_number: Int, line: Str) {
  if line.is_empty() or line.starts_with("#") { return }

  (command, rest) = line.cut(':')
  caption: Text? = if rest is some(text) and not text.is_blank() { text.trim() } else { none }
  var input = Words(command)
  if input.accept("title") {
    @title = caption else fail Mistake { message: "expected a title, as in \"title: Paper star\"" }
  } else if input.accept("colors") {
    @front = input.color()
    @back = input.color()
  } else if input.accept("sheet") {
    if not @sheet.is_empty() { fail Mistake { message: "the plan already has a sheet" } }
    @sheet = read_sheet(edit input)
  } else if input.accept("mark") {
    @markings.push(@read_marking(line_number, edit input))
  } else {
    action = read_action(edit input)
    @check_names(action.places())
    if action is :open(step) { @check_fold(step) }
    @steps.push(Step { line_number, action, caption })
  }

  if not input.is_empty() { fail input.unexpected("nothing more") }
}

fn Plan.has_mark(self, name: Str) -> Bool { @markings.any(marking => marking.name == name) }

fn Plan.check_names(self, places: [Place]) {
  for place in places {
    if place is :named(name) and not @has_mark(name) {
      fail Mistake { message: "{name} hasn't been marked yet" }
    }
  }
}

fn Plan.check_fold(self, step: Int) {
  if @steps.get(step - 1)?.action is not some(:fold(_, _, _, _)) {
    fail Mistake { message: "step {step} isn't an earlier fold" }
  }
}

fn Plan.read_marking(self, line_number: Int, edit input: Words) -> Marking {
  name = input.name()
  if @has_mark(name) { fail Mistake { message: "{name} is already marked" } }

  site = read_site(edit input)
  @check_names(site.places())
  end: End = if input.accept("behind") { :bottom } else { :top }
  Marking { line_number, steps_before: @steps.size, name, site, end }
}

fn read_site(edit input: Words) -> Site {
  if input.accept("at") { return :at(input.place()) }
  if input.accept("near") { return :near(input.place()) }

  fraction = input.accept_fraction()
    else fail input.unexpected("\"at\", \"near\" or a fraction from 0/1 to 1/1")
  input.keyword("from")
  from = input.place()
  input.keyword("to")
  :between(fraction, Ends { from, to: read_point_apart(edit input, from) })
}

fn read_sheet(edit input: Words) -> Shape {
  outline = if input.accept("square") {
    side = input.length()
    rectangle(side, side)
  } else if input.accept("rectangle") {
    rectangle(input.length(), input.length())
  } else if input.accept("circle") {
    circle(point(0.0, 0.0), input.length())
  } else if input.accept("polygon") {
    input.polygon((edit rest) => rest.point())
  } else {
    fail input.unexpected("square, rectangle, circle or polygon")
  }

  sheet = Shape.inside(outline)
  if sheet.pieces().size != 1 {
    fail Mistake { message: "the corners don't enclose one piece" }
  }

  sheet
}

fn read_action(edit input: Words) -> Action {
  if input.accept("fold") { return read_fold(edit input) }
  if input.accept("unfold") { return :unfold }
  if input.accept("open") {
    input.keyword("step")
    return :open(input.step_number())
  }

  if input.accept("flip") {
    return :flip(if input.accept("up") { :upward } else { :sideways })
  }

  if input.accept("snip") { return :snip(input.polygon((edit rest) => rest.place())) }
  if input.accept("punch") { return :punch(input.place(), input.length()) }
  if input.accept("trim") {
    scrap = input.place()
    input.keyword("along")
    return :trim(scrap, read_line_beside(edit input, scrap))
  }

  fail input.unexpected("title, sheet, colors, mark, fold, unfold, open, flip, snip, punch or trim")
}

fn read_fold(edit input: Words) -> Action {
  grip = read_grip(edit input)
  from = input.place()
  aim: Aim = if input.accept("to") {
    :to(:point(read_point_apart(edit input, from)))
  } else if input.accept("onto") {
    ends = read_line(edit input)
    :to(:line(ends, if input.accept("about") { input.place() } else { none }))
  } else if input.accept("along") {
    :along(read_line_beside(edit input, from))
  } else {
    fail input.unexpected("\"to\", \"onto\" or \"along\"")
  }

  :fold(grip, from, aim, if input.accept("behind") { :behind } else { :over })
}

fn read_grip(edit input: Words) -> Grip {
  for end in End.all {
    if not input.accept(end.name) { continue }
    grip: Grip = if input.accept("flap") { :flap(end) } else { :layers(end, input.count()) }
    input.keyword("at")
    return grip
  }

  :everything
}

// Where a mark will lie isn't known yet, so only typed points are checked as they're read.
fn read_point_apart(edit input: Words, other: Place) -> Place {
  found = input.place()
  if (found, other) is (:typed(a), :typed(b)) and distance(a, b) < smallest_length {
    fail Mistake { message: Refusal.too_close(a).reason() }
  }

  found
}

fn read_line(edit input: Words) -> Ends {
  from = input.place()
  Ends { from, to: read_point_apart(edit input, from) }
}

// Reads a line that has the point clearly on one side.
fn read_line_beside(edit input: Words, side: Place) -> Ends {
  ends = read_line(edit input)
  if (side, ends.from, ends.to) is (:typed(at), :typed(a), :typed(b))
      and Line.through(a, b).height(at).abs() < smallest_length {
    fail Mistake { message: Refusal.on_the_line(at).reason() }
  }

  ends
}

fn rectangle(width: F64, height: F64) -> List<Point> {
  (x, y) = (width / 2.0, height / 2.0)
  [point(-x, -y), point(x, -y), point(x, y), point(-x, y)]
}

// With 48 sides, there's a corner at every multiple of 15 degrees, and of 22.5.
pub fn circle(center: Point, diameter: F64) -> List<Point> {
  List.filled_by(48, i => center + polar(diameter / 2.0, F64(i) * 7.5))
}
