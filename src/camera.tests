import ./geometry { polar }
import ./testing/helpers { GridPoint }
import ./testing/viewer

const view = Camera { center: point(0.0, 0.0), scale: 25.0 }

// Each corner is read back to the nearest tenth of a pixel, however far along its loop it is.
fn expect_traced(loops: [List<Point>]) {
  read = viewer.outline(view.trace(loops))
  expect read.map(corners => corners.size) == loops.map(corners => corners.size)
  for i, corners in loops {
    for j, at in corners {
      expect (read[i][j] - view.pixel(at)).max_abs_component() <= 0.0501
    }
  }
}

test "any outline is read back as it was traced" (loops: List<[GridPoint; 5]>, shrink: u8) {
  expect_traced(loops.map(corners => corners.map(at => at.point() * 2.0 / (1.0 + F64(shrink)))))
}

test "a small hole takes under 7 bytes a corner, wherever it is" (center: GridPoint, size: u8) {
  radius = (1.0 + F64(size) / 32.0) / view.scale
  rim = List.filled_by(48, i => center.point() + polar(radius, 7.5 * F64(i)))
  expect_traced([rim])
  expect view.trace([rim]).size < 7 * rim.size
}
