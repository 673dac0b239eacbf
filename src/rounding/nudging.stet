// Why a fold or a trim isn't made exactly where its points say. Once snapping.stet has put those on
// their corners, the line may still miss others by a hair. So:
// 1. The step is rehearsed, to learn which paper goes and where it hinges.
// 2. The line is nudged onto the corners that it was meant to run through.
// 3. The stack is divided along it, and slivers.stet hands over what's still left across it.
import ../facet { Division, Facet, table_corners }
import ../fold { Fold }
import ../geometry { Line, Point, Segment, distance, tolerance }
import ../outline
import ../shape { Joint }
import ../split { Split }
import ./margins { hair, landing_margin, skims, snap_distance }
import ./slivers

// The line that the fold is made on. `path` is from the lifted point to where it's asked to land,
// and `landmarks` are the paper's corners.
pub fn fold_line(request: Fold, path: Segment, landmarks: [Point], facets: [Facet]) -> Line {
  hinges = rehearse_fold(request, facets).hinge_points(request.axis, facets)
  settle(request.axis, path, hinges, landmarks, crossings(request.axis, facets))
}

// The line that the trim is made on. It's where a fold that lifted every layer at `scrap` would be.
pub fn trim_line(line: Line, scrap: Point, landmarks: [Point], facets: [Facet]) -> Line {
  path = Segment { from: scrap, to: line.reflect(scrap) }
  hinges = rehearse_every_layer(line, facets).hinge_points(line, facets)
  settle(line, path, hinges, landmarks, crossings(line, facets))
}

// Divides each facet along a fold's line, after that has been nudged. It may skim other corners
// than it did before, so the fold is rehearsed again.
pub fn divide(request: Fold, facets: [Facet]) -> List<Division> {
  // If every layer is lifted, there's none that a sliver could tear away from.
  rehearsal: Rehearsal = if request.grip is :everything {
    :not_needed
  } else {
    rehearse_fold(request, facets)
  }

  slivers.divide(facets, request.axis, rehearsal.may_lose_slivers(facets.size))
}

// What a step would do if its line were a hair further on, clear of all the corners that it skims.
type Rehearsal =
  | not_needed         // the line runs exactly through every corner that it's near
  | moves(List<Bool>)  // whether any of each facet would go
  | refused

// The line that a step is rehearsed on, and the stack divided along that.
fn trial(line: Line, facets: [Facet]) -> (Line, List<Division>)? {
  if not table_corners(facets).any(at => skims(line, at) and not line.touches(at)) { return none }

  clear = Line { ..line, offset: line.offset + hair }
  (clear, slivers.divide(facets, clear, List.filled(facets.size, false)))
}

fn rehearse_every_layer(line: Line, facets: [Facet]) -> Rehearsal {
  (_, halves) = trial(line, facets) else return :not_needed
  :moves(halves.map(half => not half.leaves.is_empty()))
}

fn rehearse_fold(request: Fold, facets: [Facet]) -> Rehearsal {
  (axis, halves) = trial(request.axis, facets) else return :not_needed
  layers = Split.of(facets, halves).layers
  moves = Fold { ..request, axis }.choose(facets, layers) catch _ { return :refused }
  var goes = List.filled(facets.size, false)
  for i, layer in layers {
    if moves[i] { goes[layer.facet] = true }
  }

  :moves(goes)
}

// The corners where paper that would move meets paper that would stay. If the line skims one, it
// has to run exactly through it, or it would leave a sliver there that can't be moved without a
// tear.
fn Rehearsal.hinge_points(self, line: Line, facets: [Facet]) -> List<Point> {
  goes = match self {
    :not_needed => return []
    :moves(moving) => moving

    // Any crease could be the hinge, and the fold mustn't be refused just for missing one. So each
    // facet counts as both going and staying.
    :refused => List.filled(facets.size, true)
  }

  stays = List.filled_by(facets.size, i => {
    self is :refused
      or not goes[i]
      or facets[i].on_table().corners().any(at => line.height(at) < -hair)
  })

  var points = List<Point>()
  for i, facet in facets {
    if goes[i] and stays[i] { points += outline.tips(facet.on_table()) }
  }

  for Joint { first, second, along } in shape.joints(facets.map(facet => facet.shape)) {
    if (goes[first] and stays[second]) or (goes[second] and stays[first]) {
      points += [along.from, along.to].map(end => facets[first].placement.apply(end))
    }
  }

  points
}

// Whether each facet's slivers that are short of the line may leave with the flap.
fn Rehearsal.may_lose_slivers(self, facet_count: Size) -> List<Bool> {
  match self {
    :not_needed => List.filled(facet_count, true)
    :moves(goes) => goes

    // Any sliver could have the hinge in it. So none leaves, since that could make a false tear.
    :refused => List.filled(facet_count, false)
  }
}

// Points along the line, out to the ends of each stretch of it that's on paper.
fn crossings(line: Line, facets: [Facet]) -> List<Point> {
  facets.flat_map(facet => facet.on_table().split(line).1.corners()).filter(at => line.touches(at))
}

// A line that all but runs through corners is meant to. It's put on the `hinge_points` that it
// skims, and on any corner that it's as near as a typed point would be. `path` is from the lifted
// point to where it's asked to land.
fn settle(
  axis: Line,
  path: Segment,
  hinge_points: [Point],
  landmarks: [Point],
  on_paper: [Point],
) -> Line {
  // The teacher's line is only changed near a corner. Then the landing is within 0.1 mm of hers,
  // and the line moves 0.05 mm at most, wherever it's on the paper.
  claim identical(result, axis)
    or ((hinge_points.any(at => axis.height(at).abs() <= 0.05)
        or landmarks.any(at => axis.height(at).abs() <= 0.01))
      and distance(result.reflect(path.from), path.to) <= 0.1
      and on_paper.all(at => result.height(at).abs() <= 0.05))

  needed = hinge_points.filter(at => skims(axis, at))
  near = landmarks.filter(at => axis.height(at).abs() <= snap_distance)
  anchor = nearest_to(axis, needed) else nearest_to(axis, near) else return axis

  // Turning to follow a short edge can move things too far, and then the line is only shifted.
  turned = [needed, near].filter_map(others => least_turned(axis, anchor, others))
  (turned + [clear_of([anchor], axis)]).map(line => clear_of(needed, line)).first_where(line => {
    distance(line.reflect(path.from), path.to) <= landing_margin - tolerance
      and on_paper.all(at => line.height(at).abs() <= hair)
  }) else axis
}

fn nearest_to(line: Line, places: [Point]) -> Point? { places.min_by(at => line.height(at).abs()) }

// Of the lines from the anchor through one of the others, the one that's most like the axis.
fn least_turned(axis: Line, anchor: Point, others: [Point]) -> Line? {
  others
    .filter(at => distance(at, anchor) > hair)
    .map(at => Line.through(anchor, at).facing(anchor + axis.normal))
    .min_by(line => distance(line.normal, axis.normal))
}

// Earlier rounding may have left the corners a little out of line, so this leaves them all behind.
fn clear_of(near: [Point], line: Line) -> Line {
  farthest = near.max_by(at => line.height(at)) else return line
  Line { ..line, offset: line.offset + line.height(farthest) }
}
