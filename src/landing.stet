// Where a fold that's given by its landing takes its point.
import ./geometry { Point, Segment, distance, tolerance }
import ./marks { Marked }
import ./plan { Ends, Target }
import ./refusal { Refusal }
import ./rounding/margins { shortfall }
import ./rounding/snapping { snap, snap_ends }
import ./words { Place, smallest_length }

// From the lifted point to its landing. `landmarks` are the paper's corners.
pub fn path(lifted: Place, target: Target, marked: Marked, landmarks: [Point]) -> Segment {
  match target {
    :point(place) => marked.segment(Ends { from: lifted, to: place })
    :line(ends, about) => {
      from = snap(marked.point(lifted), landmarks)
      line = line_through(ends, marked, landmarks)
      to = match about {
        none => line.line().nearest(from)
        some(pivot) => swung_onto(line, from, snap(marked.point(pivot), landmarks))
      }

      if distance(from, to) < smallest_length - tolerance { fail Refusal.barely_moves(from) }
      Segment { from, to }
    }
  }
}

// A mark isn't taken for a corner here. If the two were close together, that would tilt their line.
fn line_through(ends: Ends, marked: Marked, landmarks: [Point]) -> Segment {
  named = [ends.from, ends.to].filter(place => place is :named(_))
  snap_ends(marked.segment(ends), landmarks + named.map(place => marked.point(place)))
}

// Of the points on the line that are as far from the pivot as `from` is, the one farther along.
fn swung_onto(line: Segment, from: Point, pivot: Point) -> Point {
  foot = line.line().nearest(pivot)
  (radius, gap) = (distance(from, pivot), distance(foot, pivot))
  if gap - radius > shortfall + tolerance { fail Refusal.falls_short(from, foot) }

  // If it only just reaches, the square root would turn rounding into a sliver.
  if radius - gap <= tolerance { return foot }
  foot + (line.to - line.from) * ((radius * radius - gap * gap).sqrt() / line.length())
}
