// The creases that a run of swings leaves in the sheet.
import ./facet { Facet }
import ./geometry { Line, Segment, tolerance }
import ./rounding/margins { hair }
import ./shape { Shape }
import ./swing { Swing }

pub type Kind = valley | mountain

// `along` is in the opened sheet, and `kind` is as seen from its front.
pub data Crease { along: Segment, kind: Kind }

// The creases in the facets that remain. One that was folded both ways keeps the later.
pub fn pattern(facets: [Facet], swings: [Swing]) -> List<Crease> {
  joints = shape.joints(facets.map(facet => facet.shape)).map(joint => joint.along)
  pressed = swings.flat_map(pressed_by)

  // Sorting puts each joint's latest pressing last.
  var kinds = Map<Int, Kind>()
  segments = joints + pressed.map(crease => crease.along)
  stretches = shape.left_to_right(shape.shared_stretches(segments), segments)
  for stretch in stretches.sorted_by(stretch => stretch.second) {
    if stretch.first < joints.size <= stretch.second {
      kinds[stretch.first] = pressed[stretch.second - joints.size].kind
    }
  }

  Kind.all.flat_map(kind => {
    parts = kinds.filter_map((i, found) => if found == kind { joints[i] } else { none })
    merged(parts).map(along => Crease { along, kind })
  })
}

// The hinges that a swing closes. One whose sides face different ways is being opened.
pub fn pressed_by(motion: Swing) -> List<Crease> {
  facets = motion.still + motion.flap
  shape.joints(facets.map(facet => beside(facet, motion.axis))).filter_map(joint => {
    face = facets[joint.first].face
    is_hinge = joint.first < motion.still.size <= joint.second
    if not is_hinge or facets[joint.second].face != face { return none }

    closes_on_front = (motion.direction == :over) == (face == :front)
    Crease { along: joint.along, kind: if closes_on_front { :valley } else { :mountain } }
  })
}

// Just the tiles that reach the line on the table, since a hinge can't be on any other.
fn beside(facet: Facet, axis: Line) -> Shape {
  line = facet.placement.inverse().apply_to_line(axis)
  Shape {
    tiles: facet.shape.tiles.filter(tile => tile.corners.any(at => line.height(at).abs() <= hair)),
  }
}

// Joins up the segments that continue one another in a straight line.
fn merged(segments: [Segment]) -> List<Segment> {
  lengthened = segments.map(segment => segment.part(-tolerance, segment.length() + tolerance))
  shape.groups(segments.size, shape.shared_stretches(lengthened)).map(run => {
    ends = run
      .flat_map(i => [segments[i].from, segments[i].to])
      .sorted_by(end => segments[run[0]].progress(end))
    Segment { from: ends[0], to: ends[ends.size - 1] }
  })
}
