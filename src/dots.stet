// Marks as the film shows them: a dot with its name, which is hollow while other paper covers it.
import markup
import ./camera { Camera, pair }
import ./facet { Facet }
import ./geometry { Bounds, Point, Segment }
import ./labels { dot_radius }
import ./marks { Mark }

// `at` is on the table.
pub data Dot { name: Text, at: Point, is_hollow: Bool }

// It's none if the mark isn't on that paper.
pub fn Dot.of(mark: Mark, stack: [Facet]) -> Dot? {
  at = try mark.position(stack)
  Dot { name: mark.name, at, is_hollow: mark.is_covered(stack, at) }
}

// A dot at one moment, in pixels, with the box that its name is in.
data Pose { at: Point, box: Bounds, is_hollow: Bool }

fn Pose.class(self) -> Text {
  if @is_hollow { "mark hollow" } else { "mark" }
}

// The line from the dot's rim to its name, which may have had to move some way off.
fn Pose.leader(self) -> Segment {
  to = @at.max(@box.low).min(@box.high)
  Segment { from: @at + (to - @at).normalize_or_zero() * dot_radius, to }
}

fn poses(view: Camera, dots: [Dot]) -> List<Pose> {
  pixels = dots.map(dot => view.pixel(dot.at))
  boxes = labels.place(dots.map(dot => dot.name), pixels)
  List.filled_by(dots.size, i => Pose {
    at: pixels[i],
    box: boxes[i],
    is_hollow: dots[i].is_hollow,
  })
}

// Marks are drawn over all the paper, and their names over all the marks.
data Picture { leaders: Html = "", dots: Html = "", names: Html = "" }

fn Picture.add(edit self, name: Str, pose: Pose) {
  @leaders.add("<path class='leader' d='M{pair(pose.leader().from)} {pair(pose.leader().to)}'/>")
  @dots.add("<g class='{pose.class()}' transform='translate({pair(pose.at)})'>{circles}</g>")
  @names.add(
    "<text class='{pose.class()}' transform='translate({pair(pose.box.center())})' y='5'>{name}</text>"
  )
}

// The style shows either the dot or the ring. The ring is larger, so both show where marks meet.
const circles: Html =
  "<circle class='rim' r='6.5'/><circle class='ring' r='6.5'/><circle class='dot' r='4.5'/>"

fn Picture.html(self) -> Html { "{@leaders}{@dots}{@names}" }

pub fn at_rest(view: Camera, made: [Mark], stack: [Facet]) -> Html {
  dots = made.filter_map(mark => Dot.of(mark, stack))
  var picture = Picture {}
  for i, pose in poses(view, dots) { picture.add(dots[i].name, pose) }
  picture.html()
}
