import ./lesson
import ./plan

fn last_swing(steps: Str) -> Swing {
  scenes = lesson.follow(plan.parse("sheet square 12\n{steps}")).scenes
  :swung(motion) = scenes[scenes.size - 1].change else panic("the last step is a fold")
  motion
}

test "a letter fold is three layers, with the top one joined to the bottom" {
  motion = last_swing("fold -6,0 to 2,0\nfold 6,0 to -2,0")
  found = strips(motion.landed(), slice_through(motion))
  expect found.map(strip => strip.level) == [0, 1, 2]
  expect found[1].left.is_joined_to(found[0].left) and found[2].right.is_joined_to(found[0].right)
  expect not found[2].right.is_joined_to(found[1].right)
}

test "two doors lie at the same level, and aren't joined where they meet" {
  motion = last_swing("fold -6,0 to 0,0\nfold 6,0 to 0,0")
  found = strips(motion.landed(), slice_through(motion))
  expect found.map(strip => strip.level) == [0, 1, 1]
  expect not found[1].right.is_joined_to(found[2].left)
}

test "the slice goes through the hinge, and not through a notch in it" {
  motion = last_swing("fold -6,0 to 6,0\nsnip 0,-4 1,-4 1,4 0,4\nunfold")
  found = strips(motion.still + motion.flap, slice_through(motion))
  expect found[0].left.is_joined_to(found[1].left)
}
