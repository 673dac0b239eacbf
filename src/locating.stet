// Finds a step's points and lines on the paper.
import ./errand { Errand }
import ./facet { Facet, table_corners }
import ./fold { Fold }
import ./geometry { Bounds, Line, Segment, point }
import ./landing
import ./marks { Marked }
import ./plan { Action, Turn }
import ./rounding/cuts { snap_cut }
import ./rounding/nudging
import ./rounding/snapping { corners, snap, snap_ends }
import ./scene { Move }

pub fn locate(action: Action, marked: Marked) -> (Move, Errand?) {
  // Each fold that takes a mark to a point or onto a line has that for its errand.
  claim if succeeds and action is :fold(_, :named(name), :to(target), _) {
    result.1 is some(errand)
      and errand.mark.name == name
      and if target is :point(place) { identical(errand.goal, marked.point(place)) }
  }

  facets = marked.stack
  var errand: Errand? = none
  move: Move = match action {
    :fold(grip, lifted, aim, direction) => {
      landmarks = corners(facets)
      (from, axis, asked) = match aim {
        :to(target) => {
          aimed = landing.path(lifted, target, marked, landmarks)
          if lifted is :named(name) { errand = Errand { mark: marked.named(name), goal: aimed.to } }
          path = snap_ends(aimed, landmarks)
          (path.from, Line.between(path.from, path.to), aimed)
        }
        :along(ends) => {
          at = marked.point(lifted)
          side = snap(at, landmarks)
          line = snap_ends(marked.segment_beside(at, ends), landmarks).line().facing(side)
          (side, line, Segment { from: side, to: line.reflect(side) })
        }
      }

      rough = Fold { axis, from, grip, direction }
      :fold(Fold { ..rough, axis: nudging.fold_line(rough, asked, landmarks, facets) })
    }
    :unfold => :unfold
    :open(step) => :open(step)
    :flip(turn) => :flip(flip_axis(turn, facets))
    :snip(polygon) => :snip(:inside(snap_cut(polygon.map(place => marked.point(place)), facets)))
    :punch(center, diameter) => :snip(:inside(plan.circle(marked.point(center), diameter)))
    :trim(side, ends) => {
      (scrap, landmarks) = (marked.point(side), corners(facets))
      line = snap_ends(marked.segment_beside(scrap, ends), landmarks).line().facing(scrap)
      :snip(:beyond(nudging.trim_line(line, scrap, landmarks, facets)))
    }
  }

  (move, errand)
}

// The stack turns about its own middle, so that it stays where it is.
pub fn flip_axis(turn: Turn, facets: [Facet]) -> Line {
  middle = Bounds.around(table_corners(facets)).center()
  Line.through(middle, middle + if turn is :sideways { point(0.0, 1.0) } else { point(-1.0, 0.0) })
}
