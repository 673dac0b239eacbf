// How far off the teacher's rounded points may be, in millimeters unless it says otherwise. The
// claims spell their numbers out instead, so that they notice a change here.
import ../geometry { Line, Point, tolerance }

// A point this near a corner means that corner, whose exact place often can't be typed.
pub const snap_distance = 0.01

// A corner or an edge this near a mark's place is at that place.
pub const mark_reach = snap_distance + tolerance

// A point that falls this far short of the line that it's folded onto still reaches it.
pub const shortfall = 0.01

// Paper that's meant to meet may miss or cross by this much, and a line may be moved this far.
pub const hair = 0.05

// How far a fold may land from where it was asked to. Moving its line moves that twice as far.
pub const landing_margin = 2.0 * hair

// In radians. Two facets that are turned by less than this from each other may lie flat together.
pub const flat_turn = 0.001

// Whether the point is less than a hair from the line, and so may be meant to be on it.
pub fn skims(line: Line, at: Point) -> Bool { line.height(at).abs() < hair - tolerance }
