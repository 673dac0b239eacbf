// Scraps falling away from the paper that's kept.
import markup
import ./camera { Camera }
import ./dots { Dot }
import ./facet { Facet }
import ./geometry { Bounds, Point, Segment, point }
import ./marks { Mark }
import ./panel
import ./paper { Snip }
import ./plan { Plan }
import ./shape { Shape }
import ./smil { Span }
import ./stage { Silhouette, silhouettes }
import ./travel

type Fate = kept | slides | fades

// `position` is in the stack that the scissors left, with what they cut out on top of that.
data CutFacet { facet: Facet, position: Int, fate: Fate }

// The layers are in the order that they're painted.
pub type Fall { view: Camera, snip: Snip, layers: List<CutFacet> }

pub fn Fall.new(view: Camera, snip: Snip, kept: [Facet]) -> Fall {
  stack = snip.in_stack_order(kept, snip.loose)
  var layers = painting_order(stack, snip.is_loose).map(position => {
    fate: Fate = if snip.is_loose[position] { :slides } else { :kept }
    CutFacet { facet: stack[position], position, fate }
  })

  hold_back(edit layers, slides(view))

  // Nothing can be over what the scissors cut out, since they go through every layer.
  for facet in snip.cut_out {
    layers.push(CutFacet { facet, position: layers.size, fate: :slides })
  }

  Fall { view, snip, layers }
}

// The scraps are only there during the span. `shown` has the silhouettes of the facets that are
// kept.
pub fn Fall.draw(self, span: Span, shown: [Silhouette], instructions: Plan) -> Html {
  looks = @snip.in_stack_order(shown, silhouettes(@snip.loose)) + silhouettes(@snip.cut_out)
  var picture: Html = ""
  for run in @layers.chunks_by(layer => layer.fate) {
    drawn = stage.stack(@view, run.map(layer => looks[layer.position]), instructions)
    picture.add(match run[0].fate {
      :kept => drawn
      :slides => smil.during(span, "{smil.shift(span, drops)}{smil.fade(span)}{drawn}")
      :fades => smil.during(span, "{smil.fade(span)}{drawn}")
    })
  }

  picture
}

// A mark that's cut off leaves with its scrap.
pub fn Fall.draw_marks(self, span: Span, made: [Mark]) -> Html {
  if made.is_empty() { return "" }

  kept = @layers.filter(layer => layer.fate is :kept).map(layer => layer.facet)
  frames = slides(@view).map(slide => {
    stack = @layers.map(layer => layer.after(slide))
    made.filter_map(mark => {
      at = mark.position(kept)
      place = at else try mark.position(stack)
      Dot {
        name: mark.name,
        at: place,
        is_hollow: mark.is_covered(stack, place),
        is_fading: at is none,
      }
    })
  })

  dots.in_motion(@view, span, frames)
}

fn CutFacet.after(self, slide: Point) -> Facet {
  var facet = @facet
  if @fate is :slides { facet.placement.origin += slide }
  facet
}

// How far a scrap has slid at each frame, in pixels.
const drops: List<Point> = List.filled_by(9, i => point(F64(3 * i), F64(2 * i * i)))

// The same, on the table.
fn slides(view: Camera) -> List<Point> { drops.map(drop => point(drop.x, -drop.y) / view.scale) }

// Loose pieces fall in front, unless kept paper covers one. Then each stays at its own depth, and
// flat paper is painted together, or a piece could slide through it at an opened crease.
fn painting_order(stack: [Facet], is_loose: [Bool]) -> List<Int> {
  positions = List.filled_by(stack.size, i => i)
  shapes = stack.map(facet => facet.on_table())
  if travel.covering(shapes, is_loose, :over).is_empty() {
    return positions.sorted_by(i => is_loose[i])
  }

  joints = shape.joints(stack.map(facet => facet.shape))
  panel.gathered(positions, shapes, panel.find(stack.map(facet => facet.face), joints))
}

// A closed fold's edge on the table, and the positions of the layers that it joins.
data FoldedEdge { lower: Int, upper: Int, along: Segment }

// A layer on the table. Its box rules out most overlaps quickly, which matters in a thick stack.
data Footprint { shape: Shape, box: Bounds }

// Lets each loose piece fade where it lies, if sliding would take paper through a folded edge.
fn hold_back(edit layers: List<CutFacet>, path: [Point]) {
  if layers.map(layer => layer.fate is :slides).is_sorted() { return }

  joints = shape.joints(layers.map(layer => layer.facet.shape))
  pieces = shape.groups(layers.size, joints)
  footprints = layers
    .map(layer => layer.facet.on_table())
    .map(region => Footprint { box: Bounds.around(region.corners()), shape: region })
  edges = joints
    .filter(joint => layers[joint.first].facet.face != layers[joint.second].facet.face)
    .map(joint => FoldedEdge {
      lower: min(joint.first, joint.second),
      upper: max(joint.first, joint.second),
      along: layers[joint.first].facet.placement.apply_to_segment(joint.along),
    })

  // A piece that's held back may be in the way of another.
  loop {
    is_sliding = layers.map(layer => layer.fate is :slides)
    stuck = Set.of(edges.flat_map(edge => edge.stopped(footprints, is_sliding, path)))
    if stuck.is_empty() { return }
    for piece in pieces.filter(one => one.any(i => stuck.has(i))) {
      for i in piece { layers[i].fate = :fades }
    }
  }
}

// The sliding layers that this edge stops. If it's the edge that slides, that's one of its own.
fn FoldedEdge.stopped(self, layers: [Footprint], is_sliding: [Bool], path: [Point]) -> List<Int> {
  is_moving = is_sliding[@lower]
  if not is_sliding[@lower + 1..@upper].has(not is_moving) { return [] }

  swept = @swept(if is_moving { copy path } else { path.map(slide => -slide) })
  if swept.is_empty() { return [] }

  var found = List<Int>()
  reach = Bounds.around(swept.corners())
  for i in @lower + 1..@upper {
    if is_sliding[i] != is_moving
        and layers[i].box.touches(reach)
        and layers[i].shape.overlaps(swept) {
      if is_moving { return [@lower] }
      found.push(i)
    }
  }

  found
}

// All that the edge passes over. Its tiles may overlap each other.
fn FoldedEdge.swept(self, path: [Point]) -> Shape {
  Segment { from, to } = @along
  strips = List.filled_by(path.size - 1, i => {
    Shape.inside([from + path[i], to + path[i], to + path[i + 1], from + path[i + 1]])
  })

  Shape { tiles: strips.flat_map(strip => strip.tiles) }
}
