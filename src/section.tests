import ./testing/plans { follow }

fn last_swing(steps: Str) -> Swing {
  scenes = follow("sheet square 12\n{steps}").scenes
  :swung(motion) = scenes[scenes.size - 1].change else panic("the last step is a fold")
  motion
}

fn strips(stack: [Facet], slice: Line) -> List<Strip> {
  found = runs(stack, slice)
  Picture(found, stops(found)).strips
}

test "a letter fold is three layers, with the top one joined to the bottom" {
  motion = last_swing("fold -6,0 to 2,0\nfold 6,0 to -2,0")
  found = strips(motion.landed(), slices(motion)[0])
  expect found.map(strip => strip.level) == [0, 1, 2]
  expect found[1].run.left.is_joined_to(found[0].run.left)
    and found[2].run.right.is_joined_to(found[0].run.right)
  expect not found[2].run.right.is_joined_to(found[1].run.right)
}

test "two doors lie at the same level, and aren't joined where they meet" {
  motion = last_swing("fold -6,0 to 0,0\nfold 6,0 to 0,0")
  found = strips(motion.landed(), slices(motion)[0])
  expect found.map(strip => strip.level) == [0, 1, 1]
  expect not found[1].run.right.is_joined_to(found[2].run.left)
}

test "a layer is level across an opened crease, though only one side of that lies on others" {
  motion = last_swing("fold -6,0 to -4,0\nfold 6,0 to 0,0\nunfold\nfold 6,0 to -6,0")
  found = strips(motion.landed(), slices(motion)[0])
  expect found.map(strip => strip.level) == [0, 1, 2, 2]
}

test "the slice goes through the hinge, and not through a notch in it" {
  motion = last_swing("fold -6,0 to 6,0\nsnip 0,-4 1,-4 1,4 0,4\nunfold")
  found = strips(motion.still + motion.flap, slices(motion)[0])
  expect found[0].run.left.is_joined_to(found[1].run.left)
}

// The color of each strip that a pin meets in the first or second picture, from the top down.
fn pinned_shades(motion: Swing, picture: Int, across: F64) -> List<Text> {
  drawn = "{draw(motion).text()}"
  paths = drawn.split_text("<g fill='none'").list()[picture + 1].split_text("<path stroke='").list()
  var found = List<(F64, Text)>()
  for path in paths[1..] {
    (color, some(run)) = path.cut_text("' d='M") else panic("a strip has a color and a run")
    numbers = run.split_in(ascii_set(", M'")).list()[..4].filter_map(number => number.to_float())
    if numbers[0] < across * card.width < numbers[2] { found.push((numbers[1], "{color}")) }
  }

  found.sorted_by(strip => strip.0).map(strip => "{strip.1}")
}

test "each layer of the flap keeps its shade, and they land in reverse order, over or behind" {
  behind = each("", "behind")
  motion = last_swing("fold -6,0 to 6,0\nfold 6,0 to 0,0 {behind}")
  (upper, lower, gray) = ("{shade(1, 2)}", "{shade(0, 2)}", "#a59e92")
  expect pinned_shades(motion, 0, across: 0.25) == [gray, gray]
  expect pinned_shades(motion, 0, across: 0.75) == [upper, lower]
  expect pinned_shades(motion, 1, across: 0.25)
    == if behind.is_empty() { [lower, upper, gray, gray] } else { [gray, gray, lower, upper] }
}
