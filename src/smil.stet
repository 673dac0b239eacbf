// SVG's animation elements. Every time is counted from the start of one clock, so that when the
// clock starts again, they all do.
import colors { Color }
import markup
import ./camera { Camera }
import ./geometry { Point, Segment }

pub data Span { start: Duration, length: Duration }

pub fn Span.end(self) -> Duration { @start + @length }

// The span that comes straight after this one.
pub fn Span.then(self, length: Duration) -> Span { Span { start: @end(), length } }

pub fn clock(length: Duration, repeats: Bool) -> Html {
  begin = if repeats { "0s;clock.end" } else { "0s" }
  "<g>{element("animate id='clock' attributeName='opacity'", begin, length, ["1", "1"])}</g>"
}

pub fn during(span: Span, content: Html) -> Html {
  "<g display='none'>{animation("animate attributeName='display'", span, ["inline"])}\n{content}</g>"
}

// A viewer that can't animate shows only what's in here.
pub fn from_then_on(start: Duration, content: Html) -> Html {
  if start == 0s { return content }

  until_then = Span { start: 0s, length: start }
  "<g>{animation("animate attributeName='display'", until_then, ["none"])}\n{content}</g>"
}

// Shows what was drawn for the camera `to` as `from` would see it, and moves smoothly between them.
pub fn glide(span: Span, from: Camera, to: Camera, content: Html) -> Html {
  zoom = from.scale / to.scale
  offset = from.pixel(to.center) - to.pixel(to.center) * zoom
  remaining = [1.0, 0.96, 0.85, 0.69, 0.5, 0.31, 0.15, 0.04, 0.0]
  zooms = remaining.map(part => (1.0 + (zoom - 1.0) * part).to_fixed(4))
  sliding = shift(span, remaining.map(part => offset * part))
  zooming = animation("animateTransform attributeName='transform' type='scale'", span, zooms)
  "<g>{sliding}<g>{zooming}{content}</g></g>"
}

// Each of these goes inside the element that it changes, and spreads its values evenly over the
// span.
pub fn morph(span: Span, view: Camera, outlines: [List<List<Point>>]) -> Html {
  animation("animate attributeName='d'", span, outlines.map(loops => view.trace(loops)))
}

pub fn recolor(span: Span, fills: [Color]) -> Html {
  animation("animate attributeName='fill'", span, fills.map(fill => "{fill}"))
}

pub fn restroke(span: Span, pixels: [Segment]) -> Html {
  animation("animate attributeName='d'", span, pixels.map(camera.stroke))
}

pub fn restyle(span: Span, classes: [Literal]) -> Html {
  animation("animate attributeName='class'", span, classes.map(class => "{class}"))
}

pub fn shift(span: Span, pixels: [Point]) -> Html {
  shifts = pixels.map(camera.pair)
  animation("animateTransform attributeName='transform' type='translate'", span, shifts)
}

pub fn fade(span: Span) -> Html {
  animation("animate attributeName='opacity'", span, ["1", "1", "0.6", "0"])
}

fn animation(tag: Literal, span: Span, values: [Text]) -> Html {
  element(tag, "clock.begin+{span.start.ms()}ms", span.length, values)
}

// Html's templates take no data in these attributes, so this skips their escaping. That's safe as
// long as the values are made in this module from numbers, colors and literals, and never from
// text.
fn element(tag: Literal, begin: Str, length: Duration, values: [Text]) -> Html {
  markup.any_html("<{tag} begin='{begin}' dur='{length.ms()}ms' values='{values.join(";")}'/>")
}
