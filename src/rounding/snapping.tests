import ../geometry { point }
import ../testing/helpers { at }

test "a point means the nearest corner, but only within 0.01 mm" {
  landmarks = [point(0.0, 0.008), point(0.005, 0.0), point(-0.009, 0.0)]
  expect snap(at(0, 0), landmarks) == landmarks[1]
  expect snap(point(0.0151, 0.0), landmarks) == point(0.0151, 0.0)
}
