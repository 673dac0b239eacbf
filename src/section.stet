// The stack as it would look from the side, if it were sliced across the fold line.
import colors { Color }
import markup
import ./camera { pair }
import ./card
import ./facet { Facet }
import ./geometry { Line, Point, distance, point, tolerance }
import ./outline
import ./swing { Swing }

// Where the slice goes through the edge of a facet: how far along the slice, and where in the
// sheet.
data Crossing { position: F64, in_sheet: Point }

// A run of one facet along the slice. `layer` is its position in the stack, and level 0 is the
// table.
data Strip { layer: Int, left: Crossing, right: Crossing, level: Int }

const height = 84.0
const side_room = 16.0  // for the creases, which bulge

// The stack before and after a swing. Each layer of the flap keeps its shade, which shows them
// landing in reverse order.
pub fn draw(motion: Swing) -> Html {
  slice = slice_through(motion)
  shades = List.filled_by(motion.flap.size, i => shade(i, motion.flap.size))
  grays = List.filled(motion.still.size, colors.rgb(165, 158, 146))
  (stack, before, after) = match motion.direction {
    :over => (motion.still + motion.flap, grays + shades, grays + shades.reversed())
    :behind => (motion.flap + motion.still, shades + grays, shades.reversed() + grays)
  }

  (first, second) = (strips(stack, slice), strips(motion.landed(), slice))
  positions = (first + second).flat_map(strip => [strip.left.position, strip.right.position])
  [left, .., right] = positions.sorted_by(position => position) else return ""
  ruler = Ruler { left, scale: (card.width - 2.0 * side_room) / (right - left) }
  """
    <text class='label' y='316'>The layers from the side, before</text>
    <g transform='translate(0,332)'>{ruler.draw(first, before)}</g>
    <text class='label' y='452'>and after</text>
    <g transform='translate(0,468)'>{ruler.draw(second, after)}</g>
    """
}

// From dark blue for a flap's lowest layer to orange for its highest.
fn shade(layer: Int, count: Int) -> Color {
  rank = (F64(layer) + 0.5) / F64(count)
  hue = geometry.polar(0.16, 250.0 + 170.0 * rank)
  colors.oklab(0.42 + 0.34 * rank, hue.x, hue.y)
}

// A point on the longest stretch of the hinge, or for a flip, in the largest tile. It's a little
// off center, since edges often run through the exact middle.
fn focus(motion: Swing) -> Point {
  tiles = motion.flap.flat_map(facet => facet.on_table().tiles)
  hinges = tiles
    .flat_map(part => part.edges())
    .filter(edge => motion.axis.touches(edge.from) and motion.axis.touches(edge.to))
  if hinges.max_by(edge => edge.length()) is some(hinge) { return hinge.from.mix(hinge.to, 0.483) }

  largest = tiles.max_by(part => part.area()) else panic("a flap isn't empty")
  largest.center().mix(largest.corners[0], 0.031).mix(largest.corners[1], 0.017)
}

// It runs from left to right, or from top to bottom.
fn slice_through(motion: Swing) -> Line {
  through = focus(motion)
  across = motion.axis.normal
  Line.through(
    through,
    through + if across.dot(point(1.0, -0.01)) > 0.0 { across } else { -across },
  )
}

fn strips(stack: [Facet], slice: Line) -> List<Strip> {
  var found = List<Strip>()
  for layer, facet in stack {
    for ends in crossings(facet, slice).chunks(2) {
      (left, right) = (ends[0], ends[1])
      if right.position - left.position <= tolerance { continue }

      var level = 0
      for lower in found {
        shared = min(right.position, lower.right.position) - max(left.position, lower.left.position)
        if shared > tolerance { level = max(level, lower.level + 1) }
      }

      found.push(Strip { layer, left, right, level })
    }
  }

  found
}

// They're in order along the slice, so they go into the facet and out of it by turns.
fn crossings(facet: Facet, slice: Line) -> List<Crossing> {
  var found = List<Crossing>()
  for corners in outline.loops(facet.on_table()) {
    for i, from in corners {
      to = corners[(i + 1) % corners.size]
      (start, end) = (slice.height(from), slice.height(to))
      if (start > 0.0) == (end > 0.0) { continue }

      at = from.mix(to, start / (start - end))
      found.push(Crossing {
        position: at.cross(slice.normal),
        in_sheet: facet.placement.inverse().apply(at),
      })
    }
  }

  found.sorted_by(crossing => crossing.position)
}

fn Crossing.is_joined_to(self, other: Crossing) -> Bool {
  distance(@in_sheet, other.in_sheet) <= tolerance
}

// Turns positions along the slice into pixels.
data Ruler { left: F64, scale: F64 }

fn Ruler.x(self, crossing: Crossing) -> F64 { side_room + (crossing.position - @left) * @scale }

fn Ruler.draw(self, found: [Strip], shades: [Color]) -> Html {
  top = F64(found.map(strip => strip.level).max() else 0)
  spacing = min(11.0, height / (top + 1.0))
  ends = found.map(strip => {
    y = height / 2.0 + (top / 2.0 - F64(strip.level)) * spacing
    inset = min(4.0, (@x(strip.right) - @x(strip.left)) / 2.0)
    (point(@x(strip.left) + inset, y), point(@x(strip.right) - inset, y))
  })

  var drawn: Html = ""
  for i, strip in found {
    (left, right) = ends[i]
    var path = "M{pair(left)} {pair(right)}"
    for j, other in found[..i] {
      if strip.left.is_joined_to(other.left) { path += bend(left, -1.0, ends[j].0, -1.0) }
      if strip.left.is_joined_to(other.right) { path += bend(left, -1.0, ends[j].1, 1.0) }
      if strip.right.is_joined_to(other.left) { path += bend(right, 1.0, ends[j].0, -1.0) }
      if strip.right.is_joined_to(other.right) { path += bend(right, 1.0, ends[j].1, 1.0) }
    }

    drawn.add("<path stroke='{shades[strip.layer]}' d='{path}'/>")
  }

  "<g fill='none' stroke-width='{min(3.0, spacing * 0.6).to_fixed(2)}'>{drawn}</g>"
}

// Joins two ends, each of which points left (-1) or right (1). A taller bend bulges further, so
// that it goes around the ones inside it.
fn bend(from: Point, from_side: F64, to: Point, to_side: F64) -> Text {
  bulge = point(if from_side == to_side { 3.0 + 0.3 * (from.y - to.y).abs() } else { 5.0 }, 0.0)
  "M{pair(from)}C{pair(from + bulge * from_side)} {pair(to + bulge * to_side)} {pair(to)}"
}
