// Marks as the film shows them: a dot with its name, which is hollow while other paper covers it.
import markup
import ./camera { Camera, pair }
import ./facet { Facet }
import ./geometry { Bounds, Point, Segment }
import ./labels { dot_radius }
import ./marks { Mark }
import ./smil { Span }

// `at` is on the table.
pub data Dot { name: Text, at: Point, is_hollow: Bool, is_fading: Bool = false }

// It's none if the mark isn't on that paper.
pub fn Dot.of(mark: Mark, stack: [Facet]) -> Dot? {
  at = try mark.position(stack)
  Dot { name: mark.name, at, is_hollow: mark.is_covered(stack, at) }
}

// A dot at one moment, in pixels, with the box that its name is in.
data Pose { at: Point, box: Bounds, is_hollow: Bool }

fn Pose.class(self) -> Literal {
  if @is_hollow { "mark hollow" } else { "mark" }
}

// The line from the dot's rim to its name, which may have had to move some way off.
fn Pose.leader(self) -> Segment {
  to = @at.max(@box.low).min(@box.high)
  Segment { from: @at + (to - @at).normalize_or_zero() * dot_radius, to }
}

fn poses(view: Camera, dots: [Dot]) -> List<Pose> {
  pixels = dots.map(dot => view.pixel(dot.at))
  boxes = labels.place(dots.map(dot => dot.name), pixels)
  List.filled_by(dots.size, i => Pose {
    at: pixels[i],
    box: boxes[i],
    is_hollow: dots[i].is_hollow,
  })
}

// Marks are drawn over all the paper, and their names over all the marks.
data Picture { leaders: Html = "", dots: Html = "", names: Html = "" }

// The mark is drawn in its first pose. If it has more, they're spread over the span.
fn Picture.add(edit self, dot: Dot, track: [Pose], span: Span?) {
  var stretch: Html = "", travel: Html = "", follow: Html = ""
  if span is some(playing) {
    fading: Html = if dot.is_fading { smil.fade(playing) } else { "" }
    effects: Html = "{fading}{smil.restyle(playing, track.map(pose => pose.class()))}"
    stretch = "{fading}{smil.restroke(playing, track.map(pose => pose.leader()))}"
    travel = "{effects}{smil.shift(playing, track.map(pose => pose.at))}"
    follow = "{effects}{smil.shift(playing, track.map(pose => pose.box.center()))}"
  }

  pose = track[0]
  (at, label) = (pair(pose.at), pair(pose.box.center()))
  @leaders.add("<path class='leader' d='{camera.stroke(pose.leader())}'>{stretch}</path>")
  @dots.add("<g class='{pose.class()}' transform='translate({at})'>{travel}{circles}</g>")
  @names.add(
    "<text class='{pose.class()}' transform='translate({label})' y='5'>{dot.name}{follow}</text>"
  )
}

// The style shows either the dot or the ring. The ring is larger, so both show where marks meet.
const circles: Html =
  "<circle class='rim' r='6.5'/><circle class='ring' r='6.5'/><circle class='dot' r='4.5'/>"

fn Picture.html(self) -> Html { "{@leaders}{@dots}{@names}" }

pub fn at_rest(view: Camera, made: [Mark], stack: [Facet]) -> Html {
  dots = made.filter_map(mark => Dot.of(mark, stack))
  var picture = Picture {}
  for i, pose in poses(view, dots) { picture.add(dots[i], [pose], none) }
  picture.html()
}

// Each frame has the same marks. Their names make way for each other as they go.
pub fn in_motion(view: Camera, span: Span, frames: [List<Dot>]) -> Html {
  if frames[0].is_empty() { return "" }

  laid_out = frames.map(dots => poses(view, dots))
  var picture = Picture {}
  for i, dot in frames[0] { picture.add(dot, laid_out.map(frame => frame[i]), span) }
  smil.during(span, picture.html())
}
