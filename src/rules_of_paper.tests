// What holds for any plan, at angles and places that the model of ruled triangles can't follow.
import random
import ./testing/plans { check_rules, follow }
import ./testing/random_plans { near_misses, random_plan }

test "random plans never tear the sheet or lose any of it" {
  set_time_limit(120s)
  var rng = random.new(7), steps_done = 0
  for _ in 0..40 {
    done = follow(random_plan(edit rng, tries: 14))
    check_rules(done)
    steps_done += done.scenes.size
  }

  expect steps_done >= 200
}

test "folds that just miss the corners never tear the sheet, and it opens flat" (seed: u64) {
  check_rules(follow(near_misses(seed)))
}
