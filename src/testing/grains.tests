// A second model, for any outline and any angle. It knows nothing of facets, and only follows one
// grain of the sheet at a time, so its folds have to take every layer.
import ../geometry { Point }

// A line, by a point on it and a direction across it that has length 1.
pub data Mirror { through: Point, across: Point }

pub fn Mirror.depth(self, at: Point) -> F64 { (at - @through).dot(@across) }

fn Mirror.image(self, at: Point) -> Point { at - @across * (2.0 * @depth(at)) }

pub type Region = polygon(List<Point>) | disc(center: Point, diameter: F64) | beyond(Mirror)

pub fn Region.has(self, at: Point) -> Bool {
  match self {
    :polygon(corners) => {
      var turned = 0.0
      for i, corner in corners {
        (from, to) = (corner - at, corners[(i + 1) % corners.size] - at)
        turned += from.cross(to).atan2(from.dot(to)).to_degrees()
      }

      turned.abs() > 180.0
    }
    :disc(center, diameter) => {
      // It has 48 sides, each of which spans 7.5 degrees.
      arm = at - center
      sides = arm.y.atan2(arm.x).to_degrees() / 7.5
      off_middle = (sides - sides.floor() - 0.5) * 7.5
      arm.length() * off_middle.to_radians().cos() < diameter / 2.0 * 3.75.to_radians().cos()
    }
    :beyond(mirror) => mirror.depth(at) > 0.0
  }
}

pub type Event = fold(Mirror, is_over: Bool) | flip(Mirror) | cut(Region)

// Of two grains at one place, the one with the greater height is on top.
pub data Grain { at: Point, is_face_up: Bool = true, height: Int = 0, is_cut: Bool = false }

pub fn trace_grain(home: Point, events: [Event]) -> Grain {
  var grain = Grain { at: home }, thickness = 1
  for event in events {
    match event {
      :fold(mirror, is_over) => {
        is_moving = mirror.depth(grain.at) > 0.0
        if is_moving { grain.turn(mirror, thickness) }
        if is_moving == is_over { grain.height += thickness }
        thickness *= 2
      }
      :flip(mirror) => grain.turn(mirror, thickness)
      :cut(region) => if region.has(grain.at) { grain.is_cut = true }
    }
  }

  grain
}

fn Grain.turn(edit self, mirror: Mirror, thickness: Int) {
  @at = mirror.image(@at)
  @is_face_up = not @is_face_up
  @height = thickness - 1 - @height
}
