// Why a step can't be done, or a mark made, with real paper.
import ./geometry { Point, Segment }
import ./shape { Shape }
import ./words { smallest_length }

// The shapes, the segments and the points are where the obstacle lies on the table.
pub type Refusal =
  | would_tear(pinned: List<Shape>, creases: List<Segment>)
  | blocked(covers: List<Shape>)
  | overhangs(parts: List<Shape>)
  | line_misses
  | too_few_layers(found: Int)
  | nothing_to_unfold
  | not_closed(step: Int)
  | cut_misses
  | cut_takes_all
  | no_paper(Point)
  | corners_tie(Point, Point)
  | flaps_meet(Point, flaps: List<Shape>)
  | cut_off(name: Text)
  | too_close(Point)
  | on_the_line(Point)
  | stays_behind(name: Text)
  | falls_short(from: Point, nearest: Point)
  | barely_moves(Point)

pub fn Refusal.reason(self) -> Text {
  match self {
    :would_tear(_, _) => "the sheet would tear where the flap is joined to a layer that's held down"
    :blocked(covers) => "the flap would pass through {covers.size.with_noun("layer", "layers")}"
    :overhangs(_) => "part of the flap has been folded back past its crease"
    :line_misses => "the line doesn't cross the paper"
    :too_few_layers(0) | :no_paper(_) => "there's no paper at that point"
    :too_few_layers(found) => "that point has only {found.with_noun("layer", "layers")}"
    :nothing_to_unfold => "there's no fold to open"
    :not_closed(step) => "step {step} isn't a closed fold"
    :cut_misses => "the cut takes nothing off"
    :cut_takes_all => "the cut would leave nothing"
    :corners_tie(_, _) => "two corners are equally near"
    :flaps_meet(_, _) => "flaps meet there side by side, so no one spot is outermost"
    :cut_off(name) => "{name} was cut off"
    :too_close(_) => "the two points have to be at least {smallest_length} apart"
    :on_the_line(_) => "the first point picks a side of the line, so it can't be on it"
    :stays_behind(name) => "{name} would stay behind"
    :falls_short(_, _) => "the point can't reach the line by a crease through the pivot"
    :barely_moves(_) => "the point would move less than {smallest_length} mm"
  }
}

// The places on the table that it's about.
pub fn Refusal.places(self) -> List<Point> {
  match self {
    :no_paper(at) | :flaps_meet(at, _) | :too_close(at) | :on_the_line(at) | :barely_moves(at) => [
      at,
    ]
    :corners_tie(one, other) | :falls_short(one, other) => [one, other]
    else => []
  }
}
