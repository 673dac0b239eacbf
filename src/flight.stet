// A flap in the air, drawn in perspective. Progress runs from 0 at takeoff to 1 at landing.
import colors { Color }
import markup
import math { pi }
import ./camera { Camera }
import ./dots { Dot }
import ./facet { Facet, table_corners }
import ./geometry { Bounds, Point, point, tolerance }
import ./marks { Mark }
import ./plan { Plan }
import ./rounding/margins { hair }
import ./smil { Span }
import ./stage { Silhouette, silhouettes }
import ./swing { Swing }

// The viewer fills in between these.
const frames_per_half = 10

// The eye is above the point `eye`. It's off center, so that a flap that stands up has some height.
pub type Flight { motion: Swing, eye: Point, eye_height: F64 }

pub fn Flight.new(motion: Swing) -> Flight {
  box = Bounds.around(table_corners(motion.still + motion.flap))

  // If only a flap's tip is left, it's farther from its axis than it's wide, and the eye has to be
  // well above that too.
  radii = table_corners(motion.flap).map(at => motion.axis.height(at).abs())
  size = max(box.extent().length(), radii.max_by(radius => radius) else 0.0)
  Flight { motion, eye: box.center() + point(0.15, -0.7) * size, eye_height: 3.0 * size }
}

// Enough of the places that the paper passes through for a camera to keep it all in view.
pub fn Flight.reach(self) -> List<Point> {
  corners = table_corners(@motion.flap)
  table_corners(@motion.still)
    + frames(0.0, 1.0).flat_map(progress => corners.map(at => @seen(at, progress)))
}

// The time before the flap is edge-on, and the time after.
fn Flight.halves(self, span: Span) -> (Span, Span) {
  rise_ms = (F64(span.length.ms()) * @edge_on()).to_int() else panic("progress is from 0 to 1")
  rising = Span { start: span.start, length: Duration.from_ms(rise_ms) }
  (rising, rising.then(span.length - rising.length))
}

pub fn Flight.draw(self, view: Camera, span: Span, instructions: Plan) -> Html {
  // As the flap passes edge-on, its other side comes into view, with its layers in reverse order.
  turning = @edge_on()
  (rising, falling) = @halves(span)
  layers = silhouettes(@motion.flap)
  var up: Html = "", down: Html = ""
  for layer in layers {
    up.add(@layer(view, rising, frames(0.0, turning), layer, instructions.color(layer.face)))
  }

  for layer in reverse layers {
    color = instructions.color(layer.face.opposite())
    down.add(@layer(view, falling, frames(turning, 1.0), layer, color))
  }

  flap: Html = "{smil.during(rising, up)}{smil.during(falling, down)}"
  if @motion.still.is_empty() { return flap }

  still = stage.stack(view, silhouettes(@motion.still), instructions)
  match @motion.direction {
    :over => "{still}{@shadow(view, span, layers)}{flap}"
    :behind => "{flap}{still}"
  }
}

fn Flight.layer(
  self,
  view: Camera,
  span: Span,
  moments: [F64],
  layer: Silhouette,
  color: Color,
) -> Html {
  poses =
    moments.map(progress => layer.loops.map(corners => corners.map(at => @seen(at, progress))))
  fills = moments.map(progress => shaded(color, angle(progress).sin()))
  "<path class='paper'>{smil.morph(span, view, poses)}{smil.recolor(span, fills)}</path>\n"
}

fn Flight.shadow(self, view: Camera, span: Span, layers: [Silhouette]) -> Html {
  loops = layers.flat_map(layer => layer.loops)
  moments = frames(0.0, 0.5) + frames(0.5, 1.0)[1..]
  poses = moments.map(progress => loops.map(corners => corners.map(at => @cast(at, progress))))
  "<path class='shadow'>{smil.morph(span, view, poses)}</path>"
}

// `before` is the whole stack at takeoff.
pub fn Flight.draw_marks(self, view: Camera, span: Span, made: [Mark], before: [Facet]) -> Html {
  if made.is_empty() { return "" }

  (parted, after) = (@motion.still + @motion.flap, @motion.landed())
  turned = @motion.flap.map(facet => facet.turned_over(@motion.axis)).reversed()
  riders = made.filter_map(mark => {
    is_carried = (try mark.holder(parted)) >= @motion.still.size
    start = try Dot.of(mark, before)
    end = try Dot.of(mark, after)
    Rider {
      start,
      end,
      is_carried,
      is_buried_rising: mark.is_covered(
        if is_carried { @motion.flap } else { @motion.still },
        start.at,
      ),
      is_buried_falling: mark.is_covered(if is_carried { turned } else { @motion.still }, end.at),
    }
  })

  (rising, falling) = @halves(span)
  up = frames(0.0, @edge_on()).map(progress => riders.map(one => @dot(one, progress, true)))
  down = frames(@edge_on(), 1.0).map(progress => riders.map(one => @dot(one, progress, false)))
  "{dots.in_motion(view, rising, up)}{dots.in_motion(view, falling, down)}"
}

// A mark during a swing. It's buried if it's covered by paper that moves as it does.
data Rider {
  start: Dot,
  end: Dot,
  is_carried: Bool,
  is_buried_rising: Bool,
  is_buried_falling: Bool,
}

fn Flight.dot(self, rider: Rider, progress: F64, is_rising: Bool) -> Dot {
  // Paper that's lying flat, or at the hinge, is covered as it is at rest.
  at = if rider.is_carried { @seen(rider.start.at, progress) } else { rider.start.at }
  if angle(progress).sin() <= tolerance or @motion.axis.height(rider.start.at).abs() <= hair {
    return Dot { ..if is_rising { rider.start } else { rider.end }, at }
  }

  is_eclipsed = match @motion.direction {
    :over => not rider.is_carried and has_paper(@motion.flap, @in_line_with(at, progress))
    :behind => rider.is_carried and has_paper(@motion.still, at)
  }

  is_buried = if is_rising { rider.is_buried_rising } else { rider.is_buried_falling }
  Dot { name: rider.start.name, at, is_hollow: is_buried or is_eclipsed }
}

fn has_paper(facets: [Facet], at: Point) -> Bool {
  facets.any(facet => facet.shape.contains(facet.placement.inverse().apply(at)))
}

// The place on the table under a point of the flap, and its height above that.
fn Flight.lifted(self, at: Point, progress: F64) -> (Point, F64) {
  axis = @motion.axis
  radius = axis.height(at)
  under = axis.nearest(at) + axis.normal * (radius * angle(progress).cos())
  (under, @upward() * radius * angle(progress).sin())
}

// The place on the table that's in line with the eye and a point of the flap.
fn Flight.seen(self, at: Point, progress: F64) -> Point {
  (under, height) = @lifted(at, progress)
  @eye + (under - @eye) * (@eye_height / (@eye_height - height))
}

// This undoes `seen`. The point is as it lay before takeoff, and may be far from any paper.
fn Flight.in_line_with(self, at: Point, progress: F64) -> Point {
  (axis, lift) = (@motion.axis, @upward() * angle(progress).sin() / @eye_height)
  radius = axis.height(at) / (angle(progress).cos() + lift * (axis.height(at) - axis.height(@eye)))
  axis.nearest(at.mix(@eye, lift * radius)) + axis.normal * radius
}

// Where the shadow of a point of the flap falls.
fn Flight.cast(self, at: Point, progress: F64) -> Point {
  (under, height) = @lifted(at, progress)
  under + point(0.2, -0.15) * height
}

fn Flight.upward(self) -> F64 {
  if @motion.direction is :over { 1.0 } else { -1.0 }
}

// The progress at which the flap is in line with the eye.
fn Flight.edge_on(self) -> F64 {
  standing = @eye_height.atan2(@upward() * @motion.axis.height(@eye))
  (1.0 - 2.0 * standing / pi).acos() / pi  // This undoes `angle`.
}

// A flap starts and lands gently.
fn angle(progress: F64) -> F64 { pi * (1.0 - (pi * progress).cos()) / 2.0 }

fn frames(from: F64, to: F64) -> List<F64> {
  List.filled_by(frames_per_half + 1, i => from + (to - from) * F64(i) / F64(frames_per_half))
}

// `tilt` runs from 0 when flat to 1 when upright.
fn shaded(color: Color, tilt: F64) -> Color {
  (lightness, a, b) = color.to_oklab()
  colors.oklab(lightness * (1.0 - 0.16 * tilt), a, b).with_alpha(color.alpha())
}
