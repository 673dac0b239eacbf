// Which part of the table the square stage shows.
import ./geometry { Bounds, Point, Segment, point }
import ./wording { decimal }

pub const stage_size = 640.0
const margin = 52.0

// `scale` is in pixels to the millimeter.
pub data Camera { center: Point, scale: F64 }

pub fn Camera.framing(points: [Point]) -> Camera {
  box = Bounds.around(points)
  Camera {
    center: box.center(),
    scale: (stage_size - 2.0 * margin) / box.extent().max_abs_component(),
  }
}

// The width of what's on the stage, in millimeters.
pub fn Camera.span(self) -> F64 { stage_size / @scale }

pub fn Camera.pixel(self, at: Point) -> Point {
  point(at.x - @center.x, @center.y - at.y) * @scale + point(stage_size, stage_size) / 2.0
}

// SVG path data for closed polygons. Each corner is given as a step from the one before it, which
// takes half the room around a hole. They're rounded first, so that errors don't add up.
pub fn Camera.trace(self, loops: [List<Point>]) -> Text {
  var path = PathData {}
  for corners in loops {
    var last = (0, 0)
    for i, at in corners {
      if i < 2 {
        path.add_command(if i == 0 { "M" } else { "l" })
      }

      (x, y) = (tenths(@pixel(at).x), tenths(@pixel(at).y))
      path.add(x - last.0)
      path.add(y - last.1)
      last = (x, y)
    }

    path.add_command("Z")
  }

  path.text
}

fn tenths(pixels: F64) -> Int {
  (pixels * 10.0).round().to_int() else panic("it's near the stage")
}

// Path data with no character that SVG can do without, as in "l1-.5.2 3".
type PathData { text: Text = "", ending: Ending = :command }

type Ending = command | whole_number | fraction

fn PathData.add_command(edit self, letter: Str) {
  @text.add(letter)
  @ending = :command
}

fn PathData.add(edit self, count_of_tenths: Int) {
  (whole, fraction) = (count_of_tenths.abs() / 10, count_of_tenths.abs() % 10)
  starts_with_point = whole == 0 and fraction > 0
  if count_of_tenths < 0 {
    @text.push('-')
  } else if @ending is :whole_number or (@ending is :fraction and not starts_with_point) {
    @text.push(' ')
  }

  if not starts_with_point { @text.add_int(whole) }
  if fraction > 0 { @text.add(".{fraction}") }
  @ending = if fraction > 0 { :fraction } else { :whole_number }
}

// SVG path data for separate strokes.
pub fn Camera.strokes(self, segments: [Segment]) -> Text {
  segments.map(one => stroke(Segment { from: @pixel(one.from), to: @pixel(one.to) })).join("")
}

pub fn stroke(pixels: Segment) -> Text { "M{pair(pixels.from)} {pair(pixels.to)}" }

pub fn pair(pixel: Point) -> Text { "{decimal(pixel.x, 1)},{decimal(pixel.y, 1)}" }

test "what's framed fills the stage, with y up" {
  corners: List<Point> = [point(0.0, 0.0), point(2.0, 0.0), point(2.0, 1.0)]
  expect Camera.framing(corners).trace([corners]) == "M52 454l536 0 0-268Z"
}
