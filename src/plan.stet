// The teacher's plan, and the text that it's written in. README.md describes the format.
import colors { Color }
import ./facet { Face }
import ./fold { End, Grip }
import ./geometry { Point, Segment, distance, point, polar }
import ./shape { Shape }
import ./swing { Direction }
import ./words { Mistake, Words, smallest_length }

pub data Plan {
  title: Text = "Folding, layer by layer",
  front: Color = colors.rgb(255, 250, 240),
  back: Color = colors.rgb(244, 185, 96),
  sheet: Shape = Shape {},
  steps: List<Step> = [],
  markings: List<Marking> = [],
}

pub fn Plan.color(self, face: Face) -> Color {
  if face is :front { @front } else { @back }
}

pub data Step { line_number: Int, action: Action, caption: Text? }

pub type Action =
  | fold(grip: Grip, from: Point, aim: Aim, direction: Direction)
  | unfold
  | flip(Turn)
  | snip(List<Point>)
  | punch(rim: List<Point>)
  | trim(scrap: Point, along: Segment)

// A fold's line is given by where it takes the lifted point, or by two points on it.
pub type Aim = to(Point) | along(Segment)

pub type Turn = sideways | upward

// A line that makes a mark, on the outermost layer at that end of the stack.
pub data Marking { line_number: Int, steps_before: Int, name: Text, site: Site, end: End }

pub type Site = at(Point) | near(Point) | between(fraction: F64, Segment)

// The line number is none if the mistake is something that no line says.
pub data PlanError { line_number: Int?, message: Text }

pub fn parse(text: Str) -> Plan {
  var plan = Plan {}
  for index, line in text.trim_prefix("\u{feff}").lines() {
    plan.add_line(index + 1, line.trim()) catch mistake {
      fail PlanError { line_number: index + 1, message: mistake.message }
    }
  }

  if plan.sheet.is_empty() {
    fail PlanError {
      line_number: none,
      message: "the plan needs a line such as \"sheet square 200\"",
    }
  }

  plan
}

fn Plan.add_line(edit self, line_number: Int, line: Str) {
  if line.is_empty() or line.starts_with("#") { return }

  (command, rest) = line.cut(':')
  caption: Text? = if rest is some(text) and not text.is_blank() { text.trim() } else { none }
  var input = Words(command)
  if input.accept("title") {
    @title = caption else fail Mistake { message: "expected a title, as in \"title: Paper star\"" }
  } else if input.accept("colors") {
    @front = input.color()
    @back = input.color()
  } else if input.accept("sheet") {
    if not @sheet.is_empty() { fail Mistake { message: "the plan already has a sheet" } }
    @sheet = read_sheet(edit input)
  } else if input.accept("mark") {
    @markings.push(@read_marking(line_number, edit input))
  } else {
    @steps.push(Step { line_number, action: read_action(edit input), caption })
  }

  if not input.is_empty() { fail input.unexpected("nothing more") }
}

fn Plan.has_mark(self, name: Str) -> Bool { @markings.any(marking => marking.name == name) }

fn Plan.read_marking(self, line_number: Int, edit input: Words) -> Marking {
  name = input.name()
  if @has_mark(name) { fail Mistake { message: "{name} is already marked" } }

  site = read_site(edit input)
  end: End = if input.accept("behind") { :bottom } else { :top }
  Marking { line_number, steps_before: @steps.size, name, site, end }
}

fn read_site(edit input: Words) -> Site {
  if input.accept("at") { return :at(input.point()) }
  if input.accept("near") { return :near(input.point()) }

  fraction = input.accept_fraction()
    else fail input.unexpected("\"at\", \"near\" or a fraction from 0/1 to 1/1")
  input.keyword("from")
  from = input.point()
  input.keyword("to")
  :between(fraction, Segment { from, to: read_point_apart(edit input, from) })
}

fn read_sheet(edit input: Words) -> Shape {
  outline = if input.accept("square") {
    side = input.length()
    rectangle(side, side)
  } else if input.accept("rectangle") {
    rectangle(input.length(), input.length())
  } else if input.accept("circle") {
    circle(point(0.0, 0.0), input.length())
  } else if input.accept("polygon") {
    input.polygon()
  } else {
    fail input.unexpected("square, rectangle, circle or polygon")
  }

  sheet = Shape.inside(outline)
  if sheet.pieces().size != 1 {
    fail Mistake { message: "the corners don't enclose one piece" }
  }

  sheet
}

fn read_action(edit input: Words) -> Action {
  if input.accept("fold") { return read_fold(edit input) }
  if input.accept("unfold") { return :unfold }
  if input.accept("flip") {
    return :flip(if input.accept("up") { :upward } else { :sideways })
  }

  if input.accept("snip") { return :snip(input.polygon()) }
  if input.accept("punch") { return :punch(circle(input.point(), input.length())) }
  if input.accept("trim") {
    scrap = input.point()
    input.keyword("along")
    return :trim(scrap, read_line_beside(edit input, scrap))
  }

  fail input.unexpected("title, sheet, colors, mark, fold, unfold, flip, snip, punch or trim")
}

fn read_fold(edit input: Words) -> Action {
  grip = read_grip(edit input)
  from = input.point()
  aim: Aim = if input.accept("to") {
    :to(read_point_apart(edit input, from))
  } else if input.accept("along") {
    :along(read_line_beside(edit input, from))
  } else {
    fail input.unexpected("\"to\" or \"along\"")
  }

  :fold(grip, from, aim, if input.accept("behind") { :behind } else { :over })
}

fn read_grip(edit input: Words) -> Grip {
  for end in End.all {
    if not input.accept(end.name) { continue }
    grip: Grip = if input.accept("flap") { :flap(end) } else { :layers(end, input.count()) }
    input.keyword("at")
    return grip
  }

  :everything
}

fn read_point_apart(edit input: Words, other: Point) -> Point {
  found = input.point()
  if distance(found, other) < smallest_length {
    fail Mistake { message: "the two points have to be at least {smallest_length} apart" }
  }

  found
}

// Reads a line that has the point clearly on one side.
fn read_line_beside(edit input: Words, side: Point) -> Segment {
  from = input.point()
  along = Segment { from, to: read_point_apart(edit input, from) }
  if along.line().height(side).abs() < smallest_length {
    fail Mistake { message: "the first point picks a side of the line, so it can't be on it" }
  }

  along
}

fn rectangle(width: F64, height: F64) -> List<Point> {
  (x, y) = (width / 2.0, height / 2.0)
  [point(-x, -y), point(x, -y), point(x, y), point(-x, y)]
}

// With 48 sides, there's a corner at every multiple of 15 degrees, and of 22.5.
fn circle(center: Point, diameter: F64) -> List<Point> {
  List.filled_by(48, i => center + polar(diameter / 2.0, F64(i) * 7.5))
}
