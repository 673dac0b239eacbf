// Which part of the table the square stage shows.
import ./geometry { Bounds, Point, Segment, point }
import ./wording { decimal }

pub const stage_size = 640.0
const margin = 52.0

// `scale` is in pixels to the millimeter.
pub data Camera { center: Point, scale: F64 }

pub fn Camera.framing(points: [Point]) -> Camera {
  box = Bounds.around(points)
  Camera {
    center: box.center(),
    scale: (stage_size - 2.0 * margin) / box.extent().max_abs_component(),
  }
}

// The width of what's on the stage, in millimeters.
pub fn Camera.span(self) -> F64 { stage_size / @scale }

pub fn Camera.pixel(self, at: Point) -> Point {
  point(at.x - @center.x, @center.y - at.y) * @scale + point(stage_size, stage_size) / 2.0
}

// SVG path data for closed polygons.
pub fn Camera.trace(self, loops: [List<Point>]) -> Text {
  loops.map(corners => "M{corners.map(at => pair(@pixel(at))).join(" ")}Z").join("")
}

// SVG path data for separate strokes.
pub fn Camera.strokes(self, segments: [Segment]) -> Text {
  segments.map(segment => "M{pair(@pixel(segment.from))} {pair(@pixel(segment.to))}").join("")
}

pub fn pair(pixel: Point) -> Text { "{decimal(pixel.x, 1)},{decimal(pixel.y, 1)}" }

test "what's framed fills the stage, with y up" {
  corners: List<Point> = [point(0.0, 0.0), point(2.0, 0.0), point(2.0, 1.0)]
  expect Camera.framing(corners).trace([corners]) == "M52,454 588,454 588,186Z"
}
