// The lines, arrows and scissors that show a move before it's made.
import markup
import ./camera { Camera, pair }
import ./facet { Facet, table_corners }
import ./geometry { Bounds, Line, Point, Segment, tolerance }
import ./outline
import ./scene { Move, Scene }
import ./stage { haloed }
import ./swing { Direction }
import ./tile

// How far a line runs past the paper, in pixels.
const overhang = 18.0

// Shows a move that's about to be made.
pub fn preview(view: Camera, scene: Scene) -> Html {
  match scene.change {
    :swung(motion) if scene.move is :unfold | :open(_) | :take_back(_) => {
      arrow(view, motion.axis, tip(motion.axis, table_corners(motion.flap)), motion.direction)
    }
    :swung(motion) => "{tint(view, motion.flap)}{draw(view, scene.move, motion.flap)}"
    :snipped(snip) => "{tint(view, snip.scraps())}{draw(view, scene.move, snip.scraps())}"
  }
}

// `affected` is the paper that the move is about: the flap, the scraps or the whole stack.
pub fn draw(view: Camera, move: Move, affected: [Facet]) -> Html {
  corners = table_corners(affected)
  match move {
    :fold(request) => {
      kind = if request.direction is :over { "valley" } else { "mountain" }
      is_on_paper = affected.any(facet => facet.on_table().contains(request.from))
      from = if is_on_paper { request.from } else { tip(request.axis, corners) }
      line = haloed(view.strokes([stretch(view, request.axis, affected)]), "crease {kind}")
      "{line}{arrow(view, request.axis, from, request.direction)}"
    }
    :unfold | :open(_) | :take_back(_) => ""
    :flip(axis) => arrow(view, axis, tip(axis, corners), :over)
    :snip(:inside(polygon)) =>
      "{haloed(view.trace([polygon]), "cut")}{scissors(view, tile.sides(polygon))}"
    :snip(:beyond(line)) => {
      path = stretch(view, line, affected)
      "{haloed(view.strokes([path]), "cut")}{scissors(view, [path])}"
    }
  }
}

// What has to be in view to see where a move was aimed, even if it misses the paper.
pub fn reach(move: Move, facets: [Facet]) -> List<Point> {
  corners = table_corners(facets)
  aimed_at: List<Point> = match move {
    :fold(request) => [request.from, request.axis.reflect(request.from)]
    :unfold | :open(_) | :take_back(_) | :flip(_) => []
    :snip(:inside(polygon)) => polygon
    :snip(:beyond(line)) => [line.nearest(Bounds.around(corners).center())]
  }

  corners + aimed_at
}

// A wash of gray over the paper that's about to go.
fn tint(view: Camera, affected: [Facet]) -> Html {
  "<path class='tint' d='{view.trace(affected.flat_map(facet => outline.loops(facet.on_table())))}'/>"
}

// The middle of the corners that are farthest beyond the line.
fn tip(line: Line, corners: [Point]) -> Point {
  farthest = corners.max_by(at => line.height(at)) else panic("paper has corners")
  Bounds.around(corners.filter(at => line.height(at) >= line.height(farthest) - tolerance)).center()
}

// The part of the line that crosses the paper, or runs beside it if it misses.
fn stretch(view: Camera, line: Line, affected: [Facet]) -> Segment {
  corners =
    table_corners(affected) + affected.flat_map(facet => facet.on_table().split(line).1.corners())
  along = line.normal.perpendicular()
  on_line = corners.filter(at => line.touches(at))
  ends = (if on_line.size >= 2 { on_line } else { corners }).sorted_by(at => along.dot(at))
  extra = along * (overhang / view.scale)
  Segment { from: line.nearest(ends[0]) - extra, to: line.nearest(ends[ends.size - 1]) + extra }
}

// Runs from a point to where it lands. As in origami books, a hollow head means "behind".
fn arrow(view: Camera, axis: Line, from: Point, direction: Direction) -> Html {
  (start, end) = (view.pixel(from), view.pixel(axis.reflect(from)))
  bend = start.mix(end, 0.5) + (end - start).perpendicular() * 0.18
  heading = (end - bend).normalize_or_zero()
  (neck, wing) = (end - heading * 18.0, heading.perpendicular() * 7.0)
  shaft = haloed("M{pair(start)}Q{pair(bend)} {pair(neck)}", "arrow")
  "{shaft}{haloed("M{pair(end)} {pair(neck + wing)} {pair(neck - wing)}Z", "arrow {direction.name}")}"
}

// They wait at the start of the cut, pointing along it.
fn scissors(view: Camera, path: [Segment]) -> Html {
  first = path.first() else return ""
  heading = view.pixel(first.to) - view.pixel(first.from)
  degrees = heading.y.atan2(heading.x).to_degrees().round()
  icon = haloed("M2,-6 -20,4a5,5 0 1 0 .1,.05M2,6 -20,-4a5,5 0 1 1 .1,-.05", "arrow")
  "<g transform='translate({pair(view.pixel(first.from))}) rotate({degrees})'>{icon}</g>"
}
