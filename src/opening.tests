// A teacher can open a fold by hand, with a `fold` along its crease, as well as by `unfold`.
import ./lesson { Lesson }
import ./rounded_plans { follow }

fn opening_steps(done: Lesson) -> Int {
  :opened(scenes, _) = done.ending else panic("the plan isn't refused")
  scenes.count(scene => scene.move is :unfold)
}

const card = "sheet square 200\nfold 100,100 to 50,50\nfold -100,0 to 100,0"

test "after a card is opened by hand, unfold opens its corner, and doesn't close the card" {
  done = follow("{card}\nfold top 1 at 100,0 to -100,0\nunfold")
  expect done.scenes[3].after.all(facet => facet.face == :front)
}

test "the ending doesn't close a fold that was opened by hand, by either of its sides" {
  opened = each("fold top 1 at 100,0 to -100,0", "flip\nfold top 1 at 0,0 to 200,0")
  expect opening_steps(follow("{card}\n{opened}")) == 1
}
