// Still pictures of the table, from above.
import colors { Color }
import markup
import ./camera { Camera, stage_size }
import ./creases { Crease, Kind }
import ./facet { Face, Facet }
import ./geometry { Placement, Point, Segment, point }
import ./outline
import ./plan { Plan }
import ./refusal { Refusal }
import ./shape { Shape }
import ./wording { decimal }

// What's drawn of a facet. It's slow to find if there are many holes, so it's worth keeping.
pub data Silhouette { loops: List<List<Point>>, face: Face }

pub fn silhouettes(facets: [Facet]) -> List<Silhouette> {
  facets.map(facet => Silhouette { loops: outline.loops(facet.on_table()), face: facet.face })
}

pub fn stack(view: Camera, layers: [Silhouette], instructions: Plan) -> Html {
  Html.join(layers.map(layer => paper(view, layer, instructions.color(layer.face))))
}

fn paper(view: Camera, layer: Silhouette, color: Color) -> Html {
  "<path class='paper' fill='{color}' d='{view.trace(layer.loops)}'/>"
}

// A pale edge makes a line show on the mat, and on paper of any color.
pub fn haloed(path: Str, class: Str) -> Html { "{halo(path)}<path class='{class}' d='{path}'/>" }

fn halo(path: Str) -> Html { "<path class='halo' d='{path}'/>" }

// `placement` is where the opened sheet lies.
pub fn crease_pattern(view: Camera, pattern: [Crease], placement: Placement) -> Html {
  // The halos all go first, so that none covers a crease.
  var halos: Html = "", lines: Html = ""
  for kind in Kind.all {
    segments = pattern
      .filter(crease => crease.kind == kind)
      .map(crease => placement.apply_to_segment(crease.along))
    path = view.strokes(segments)
    halos.add(halo(path))
    lines.add("<path class='crease {kind.name}' d='{path}'/>")
  }

  "{halos}{lines}"
}

// The style fills an obstacle with these. Where the red ones are lost, the white ones show.
const stripes: Html = """
  <pattern id='stripes' width='16' height='16' patternUnits='userSpaceOnUse' patternTransform='rotate(35)'>
  <rect class='stripe-edge' width='10' height='16'/><rect class='stripe' x='3' width='4' height='16'/>
  </pattern>
  """

// It's drawn over the whole stack, so that it shows even if it's buried.
pub fn obstacle(view: Camera, why: Refusal) -> Html {
  layers: Html = match why {
    :would_tear(pinned, ripped) => {
      path = view.strokes(ripped)
      "{highlight(view, pinned)}<path class='rip-edge' d='{path}'/><path class='rip' d='{path}'/>"
    }
    :blocked(shapes) | :overhangs(shapes) | :flaps_meet(_, shapes) => highlight(view, shapes)
    else => ""
  }

  rings = why.places().map(at => ring(camera.pair(view.pixel(at))))
  "{stripes}{layers}{rings}"
}

fn highlight(view: Camera, layers: [Shape]) -> Html {
  path = view.trace(layers.flat_map(outline.loops))
  "<path class='obstacle-edge' d='{path}'/><path class='obstacle' d='{path}'/>"
}

fn ring(pixel: Str) -> Html {
  """
    <circle class='obstacle-edge' r='9' transform='translate({pixel})'/>
    <circle class='obstacle' r='9' transform='translate({pixel})'/>
    """
}

// The cutting mat's lines. They run well past the stage, for when the camera moves in.
pub fn grid(view: Camera) -> Html {
  reach = 2.0 * view.span()
  (low, high) = (view.center - point(reach, reach), view.center + point(reach, reach))
  upright = ticks(view, view.center.x, reach)
    .map(x => Segment { from: point(x, low.y), to: point(x, high.y) })
  level = ticks(view, view.center.y, reach)
    .map(y => Segment { from: point(low.x, y), to: point(high.x, y) })
  "<path class='grid' d='{view.strokes(upright + level)}'/>"
}

// The plan's coordinates, along the bottom and the left of the mat.
pub fn rulers(view: Camera) -> Html {
  reach = 0.45 * view.span()
  var labels: Html = ""
  for x in ticks(view, view.center.x, reach) {
    across = view.pixel(point(x, 0.0)).x.round()
    labels.add("<text x='{across}' y='{stage_size - 10.0}'>{decimal(x, 3)}</text>")
  }

  for y in ticks(view, view.center.y, reach) {
    down = view.pixel(point(0.0, y)).y.round()
    labels.add("<text x='20' y='{down + 4.0}'>{decimal(y, 3)}</text>")
  }

  "<g class='ruler'>{labels}</g>"
}

// Round numbers within `reach` of `middle`, spaced so that at most 14 fit on the stage.
fn ticks(view: Camera, middle: F64, reach: F64) -> List<F64> {
  least = view.span() / 14.0
  power = 10.0.pow(least.log10().floor())
  spacing = power * ([1.0, 2.0, 5.0].first_where(factor => power * factor >= least) else 10.0)
  var found = List<F64>(), tick = ((middle - reach) / spacing).ceil() * spacing
  while tick <= middle + reach {
    found.push(tick)
    tick += spacing
  }

  found
}

expect ticks(Camera { center: point(0.0, 0.0), scale: 3.0 }, 5.0, 40.0) == [-20.0, 0.0, 20.0, 40.0]
