// Finds room on the stage for each mark's name. Everything here is in pixels.
import unicode
import ./camera { stage_size }
import ./geometry { Bounds, Point, point }

// These go with the sizes in style.html. The font is monospaced, so that a name's width is known.
pub const dot_radius = 8.0
const letter_width = 9.0
const row_height = 17.0

// This leaves out the rulers.
const room = Bounds { low: point(34.0, 2.0), high: point(stage_size - 2.0, stage_size - 22.0) }
const rows = 36

// The box for each name: beside its dot, in the nearest row where it hides no dot and no other
// name. If every row is taken, it goes in the first.
pub fn place(names: [Text], dots: [Point]) -> List<Bounds> {
  var taken = dots.map(dot => box_around(dot, point(2.0, 2.0) * dot_radius))
  var boxes = List<Bounds>()
  for i, name in names {
    width = F64(unicode.display_width(name)) * letter_width + 4.0
    choices = List.filled_by(4 * rows, rank => beside(dots[i], width, rank))
    free = choices.first_where(box => {
      room.low.y <= box.low.y
        and box.high.y <= room.high.y
        and not taken.any(other => overlap(box, other))
    })

    if free is some(box) { taken.push(box) }
    boxes.push(free else choices[0])
  }

  boxes
}

// Each row has four places: up and to the right, down and to the right, and the same to the left.
fn beside(dot: Point, width: F64, rank: Int) -> Bounds {
  across = (dot_radius + width / 2.0) * if rank % 4 < 2 { 1.0 } else { -1.0 }
  down = (F64(rank / 4) + 0.5) * row_height * if rank % 2 == 0 { -1.0 } else { 1.0 }
  x = max(min(dot.x + across, room.high.x - width / 2.0), room.low.x + width / 2.0)
  box_around(point(x, dot.y + down), point(width, row_height))
}

fn box_around(center: Point, size: Point) -> Bounds {
  Bounds { low: center - size / 2.0, high: center + size / 2.0 }
}

// Boxes may touch, or cross by less than the blank that's around their letters.
fn overlap(one: Bounds, other: Bounds) -> Bool {
  shared = one.high.min(other.high) - one.low.max(other.low)
  shared.x > 1.0 and shared.y > 1.0
}
