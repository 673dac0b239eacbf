// Scraps falling away from the paper that's kept.
import markup
import ./camera { Camera }
import ./facet { Facet }
import ./panel
import ./paper { Snip }
import ./plan { Plan }
import ./shape
import ./smil { Span }
import ./stage { Silhouette, silhouettes }
import ./travel

// The scraps are only there during the span. `shown` has the silhouettes of the facets that are
// kept.
pub fn draw(
  view: Camera,
  span: Span,
  snip: Snip,
  kept: [Facet],
  shown: [Silhouette],
  instructions: Plan,
) -> Html {
  looks = snip.in_stack_order(shown, silhouettes(snip.loose))
  order = painting_order(snip.in_stack_order(kept, snip.loose), snip.is_loose)

  // Nothing can be over what the scissors cut out, since they go through every layer.
  layers = order.map(i => (snip.is_loose[i], looks[i]))
    + silhouettes(snip.cut_out).map(look => (true, look))

  var picture: Html = ""
  for run in layers.chunks_by(((is_scrap, _)) => is_scrap) {
    drawn = stage.stack(view, run.map(((_, look)) => look), instructions)
    picture.add(if run[0].0 { smil.during(span, "{smil.fall_away(span)}{drawn}") } else { drawn })
  }

  picture
}

// Loose pieces fall in front, unless kept paper covers one. Then each stays at its own depth, and
// flat paper is painted together, or a piece could slide through it at an opened crease.
fn painting_order(stack: [Facet], is_loose: [Bool]) -> List<Int> {
  positions = List.filled_by(stack.size, i => i)
  shapes = stack.map(facet => facet.on_table())
  if travel.covering(shapes, is_loose, :over).is_empty() {
    return positions.sorted_by(i => is_loose[i])
  }

  joints = shape.joints(stack.map(facet => facet.shape))
  panel.gathered(positions, shapes, panel.find(stack.map(facet => facet.face), joints))
}
