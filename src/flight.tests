import ./facet { Facet }
import ./shape { Shape }
import ./swing { Direction }
import ./testing/helpers { GridLine, GridPoint, is_near, is_same_place, rectangle }
import ./tile { signed_area }

fn square_flight(axis: GridLine, direction: Direction) -> Flight {
  square = Facet { shape: Shape.inside(rectangle(-12, -12, 12, 12)), share: 1 }
  Flight(Swing { axis: axis.line(), direction, still: [], flap: [square] })
}

test "a flap takes off from where it lay, and lands where the fold puts it" (
  axis: GridLine,
  direction: Direction,
  spot: GridPoint,
) {
  flight = square_flight(axis, direction)
  expect is_same_place(flight.seen(spot.point(), 0.0), spot.point())
  expect is_same_place(flight.seen(spot.point(), 1.0), axis.line().reflect(spot.point()))
}

test "the layers are swapped just as the other side comes into view" (
  axis: GridLine,
  direction: Direction,
) {
  flight = square_flight(axis, direction)
  corners = rectangle(-12, -12, 12, 12)
  expect signed_area(corners.map(at => flight.seen(at, flight.edge_on() - 0.001))) > 0.0
  expect signed_area(corners.map(at => flight.seen(at, flight.edge_on() + 0.001))) < 0.0
}

test "a flap rises toward the eye as it goes over, and sinks as it goes behind" (
  axis: GridLine,
  direction: Direction,
) {
  beyond = axis.from.point() + axis.line().normal
  (_, height) = square_flight(axis, direction).lifted(beyond, 0.5)
  expect is_near(height, if direction is :over { 1.0 } else { -1.0 })
}
