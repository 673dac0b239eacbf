// The stack as it would look from the side, if it were sliced across the fold line.
import colors { Color }
import graph { Graph }
import markup
import ./camera { pair }
import ./card
import ./facet { Facet }
import ./geometry { Line, Point, distance, point, tolerance }
import ./outline
import ./rounding/margins { hair }
import ./swing { Swing }

// A stretch of the slice, by how far along it each end is.
data Stretch { start: F64, end: F64 }

// Where the slice goes through the edge of a facet: how far along the slice, and where in the
// sheet. `blur` is the stretch that's within a hair of that edge.
data Crossing { position: F64, in_sheet: Point, blur: Stretch }

// A run of one facet along the slice. `layer` is its position in the stack.
data Run { layer: Int, left: Crossing, right: Crossing }

// Edges that are only a hair apart are drawn at one stop. A strip is a run from one stop to a later
// one, and level 0 is the table.
data Strip { run: Run, left_stop: Int, right_stop: Int, level: Int = 0 }

type Side = left | right

// A fold, which joins the ends of two strips on that side.
data Bend { upper: Int, lower: Int, side: Side }

// The stack at one moment. Each of `flats` is two strips, from left to right, that are joined by a
// crease which lies open.
data Picture { strips: List<Strip>, bends: List<Bend>, flats: List<(Int, Int)> }

const height = 84.0

// The stack before and after a swing. Each layer of the flap keeps its shade, which shows them
// landing in reverse order.
pub fn draw(motion: Swing) -> Html {
  shades = List.filled_by(motion.flap.size, i => shade(i, motion.flap.size))
  grays = List.filled(motion.still.size, colors.rgb(165, 158, 146))
  (stack, before, after) = match motion.direction {
    :over => (motion.still + motion.flap, grays + shades, grays + shades.reversed())
    :behind => (motion.flap + motion.still, shades + grays, shades.reversed() + grays)
  }

  for slice in slices(motion) {
    (earlier, later) = (runs(stack, slice), runs(motion.landed(), slice))
    places = stops(earlier + later)
    (first, second) = (Picture(earlier, places), Picture(later, places))

    // There may only be a thread of paper there, which is too narrow to draw.
    if first.strips.is_empty() or second.strips.is_empty() { continue }

    ruler = Ruler(places, [first, second])
    return """
      <text class='label' y='316'>The layers from the side, before</text>
      <g transform='translate(0,332)'>{ruler.draw(first, before)}</g>
      <text class='label' y='452'>and after</text>
      <g transform='translate(0,468)'>{ruler.draw(second, after)}</g>
      """
  }

  ""
}

// From dark blue for a flap's lowest layer to orange for its highest.
fn shade(layer: Int, count: Int) -> Color {
  rank = (F64(layer) + 0.5) / F64(count)
  hue = geometry.polar(0.16, 250.0 + 170.0 * rank)
  colors.oklab(0.42 + 0.34 * rank, hue.x, hue.y)
}

// The first is across the longest stretch of the hinge, unless it's a flip, and the last is across
// the largest tile. They're a little off center, since edges often run through the exact middle.
fn slices(motion: Swing) -> List<Line> {
  tiles = motion.flap.flat_map(facet => facet.on_table().tiles)
  hinges = tiles
    .flat_map(part => part.edges())
    .filter(edge => motion.axis.touches(edge.from) and motion.axis.touches(edge.to))
  var places = List<Point>()
  if hinges.max_by(edge => edge.length()) is some(hinge) {
    places.push(hinge.from.mix(hinge.to, 0.483))
  }

  largest = tiles.max_by(part => part.area()) else panic("a flap isn't empty")
  places.push(largest.center().mix(largest.corners[0], 0.031).mix(largest.corners[1], 0.017))
  places.map(through => across(motion.axis, through))
}

// It runs from left to right, or from top to bottom.
fn across(axis: Line, through: Point) -> Line {
  is_rightward = axis.normal.dot(point(1.0, -0.01)) > 0.0
  Line.through(through, through + if is_rightward { axis.normal } else { -axis.normal })
}

// From the bottom up.
fn runs(stack: [Facet], slice: Line) -> List<Run> {
  var found = List<Run>()
  for layer, facet in stack {
    for ends in crossings(facet, slice).chunks(2) {
      found.push(Run { layer, left: ends[0], right: ends[1] })
    }
  }

  found
}

// They're in order along the slice, so they go into the facet and out of it by turns.
fn crossings(facet: Facet, slice: Line) -> List<Crossing> {
  var found = List<Crossing>()
  for corners in outline.loops(facet.on_table()) {
    for i, from in corners {
      to = corners[(i + 1) % corners.size]
      (start, end) = (slice.height(from), slice.height(to))
      if (start > 0.0) == (end > 0.0) { continue }

      at = from.mix(to, start / (start - end))
      position = at.cross(slice.normal)
      (one, other) = (from.cross(slice.normal), to.cross(slice.normal))
      doubt = hair * distance(from, to) / (start - end).abs()
      blur = Stretch {
        start: max(position - doubt, min(one, other) - hair),
        end: min(position + doubt, max(one, other) + hair),
      }

      found.push(Crossing { position, in_sheet: facet.placement.inverse().apply(at), blur })
    }
  }

  found.sorted_by(crossing => crossing.position)
}

fn Crossing.is_joined_to(self, other: Crossing) -> Bool {
  distance(@in_sheet, other.in_sheet) <= tolerance
}

// The places where runs end, from left to right.
fn stops(found: [Run]) -> List<Stretch> {
  var merged = List<Stretch>()
  for blur in found.flat_map(run => [run.left.blur, run.right.blur]).sorted_by(one => one.start) {
    if edit merged.last() is some(last) and blur.start <= last.end {
      last.end = max(last.end, blur.end)
    } else {
      merged.push(blur)
    }
  }

  merged
}

fn Picture.new(found: [Run], places: [Stretch]) -> Picture {
  strips = found
    .map(run => Strip {
      run,
      left_stop: places.partition_point(stop => stop.end < run.left.position),
      right_stop: places.partition_point(stop => stop.end < run.right.position),
    })
    .filter(strip => strip.left_stop < strip.right_stop)

  var picture = Picture { strips, bends: [], flats: [] }
  for upper, Strip { run, .. } in strips {
    for lower, Strip { run: other, .. } in strips[..upper] {
      if run.left.is_joined_to(other.left) {
        picture.bends.push(Bend { upper, lower, side: :left })
      }

      if run.right.is_joined_to(other.right) {
        picture.bends.push(Bend { upper, lower, side: :right })
      }

      if run.left.is_joined_to(other.right) { picture.flats.push((lower, upper)) }
      if run.right.is_joined_to(other.left) { picture.flats.push((upper, lower)) }
    }
  }

  picture.stack_up(places.size)
  picture
}

// Lays each panel on those that are under any part of it. It's level all the way, whatever creases
// it has, since a part that sank could cut through the fold under it.
fn Picture.stack_up(edit self, stop_count: Size) {
  panels = (Graph.from_edges(@strips.size, @flats)
    else panic("a crease joins two strips")).connected_components()

  // These lists have an item for the way from each stop to the next.
  var latest = List<Int?>.filled(stop_count, none), rests_on = List<(Int, Int)>()
  for i, strip in @strips {
    for way in strip.left_stop..strip.right_stop {
      if latest[way] is some(under) { rests_on.push((panels.labels[i], under)) }
      latest[way] = panels.labels[i]
    }
  }

  var depths = List.filled(stop_count, 0)
  supports = Graph.from_edges(panels.count, rests_on) else panic("each strip has a panel")
  for panel in supports.postorder(List.filled_by(panels.count, i => i)) {
    members = panels.members(panel)
    (start, end) =
      (members.map(i => @strips[i].left_stop).min(), members.map(i => @strips[i].right_stop).max())
    (some(left), some(right)) = (start, end) else panic("a panel has a strip")
    level = depths[left..right].max() else panic("a strip has some length")
    for i in members { @strips[i].level = level }
    for edit depth in depths[left..right] { depth = level + 1 }
  }
}

fn Picture.levels(self) -> F64 { F64(@strips.map(strip => strip.level + 1).max() else 1) }

fn Picture.spacing(self) -> F64 { min(11.0, height / @levels()) }

// A taller bend bulges further, so that it goes around the ones inside it.
fn Picture.bulge(self, bend: Bend, spacing: F64) -> F64 {
  3.0 + 0.3 * spacing * F64((@strips[bend.upper].level - @strips[bend.lower].level).abs())
}

// Where strips end and where they start at each stop, in pixels. The room between is for its bends,
// so that they keep clear of all that's beside them. If there are many, they're all squeezed.
data Ruler { ends: List<F64>, starts: List<F64>, squeeze: F64 }

const stop_gap = 3.0

fn Ruler.new(places: [Stretch], pictures: [Picture]) -> Ruler {
  var leftward = List.filled(places.size, 0.0), rightward = List.filled(places.size, 0.0)
  for picture in pictures {
    spacing = picture.spacing()
    for bend in picture.bends {
      strip = picture.strips[bend.upper]
      edit reach = if bend.side is :left {
        leftward[strip.left_stop]
      } else {
        rightward[strip.right_stop]
      }

      reach = max(reach, 0.75 * picture.bulge(bend, spacing))  // as far as its curve gets
    }
  }

  rooms = List.filled_by(places.size, i => leftward[i] + stop_gap + rightward[i])
  squeeze = min(1.0, card.width / 2.0 / rooms.sum())
  middles = places.map(stop => (stop.start + stop.end) / 2.0)
  scale = (card.width - squeeze * rooms.sum()) / (middles[middles.size - 1] - middles[0])
  var ruler = Ruler { ends: [], starts: [], squeeze }, taken = 0.0
  for i, middle in middles {
    ruler.ends.push((middle - middles[0]) * scale + taken)
    taken += squeeze * rooms[i]
    ruler.starts.push((middle - middles[0]) * scale + taken)
  }

  ruler
}

fn Ruler.draw(self, picture: Picture, shades: [Color]) -> Html {
  (top, spacing) = (picture.levels() - 1.0, picture.spacing())
  tips = picture.strips.map(strip => {
    y = height / 2.0 + (top / 2.0 - F64(strip.level)) * spacing
    (point(@starts[strip.left_stop], y), point(@ends[strip.right_stop], y))
  })

  var paths: List<Text> = tips.map(((left, right)) => "M{pair(left)} {pair(right)}")
  for (left, right) in picture.flats {
    paths[max(left, right)] += curve(tips[left].1, tips[right].0, 0.0)
  }

  for bend in picture.bends {
    (upper, lower) = (tips[bend.upper], tips[bend.lower])
    bulge = @squeeze * picture.bulge(bend, spacing)
    paths[bend.upper] += match bend.side {
      :left => curve(upper.0, lower.0, -bulge)
      :right => curve(upper.1, lower.1, bulge)
    }
  }

  var drawn: Html = ""
  for i, strip in picture.strips {
    drawn.add("<path stroke='{shades[strip.run.layer]}' d='{paths[i]}'/>")
  }

  "<g fill='none' stroke-width='{min(3.0, spacing * 0.6).to_fixed(2)}'>{drawn}</g>"
}

fn curve(from: Point, to: Point, bulge: F64) -> Text {
  "M{pair(from)}C{pair(from + point(bulge, 0.0))} {pair(to + point(bulge, 0.0))} {pair(to)}"
}
