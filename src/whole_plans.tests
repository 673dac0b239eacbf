// Runs whole plans, at angles and places that the model of ruled triangles can't follow.
import random
import ./testing/plans { check_rules, example, examples, follow }
import ./wording

fn random_step(edit rng: random.Rng) -> Text {
  spots = List.filled_by(4, _ => "{rng.below(11) * 10}@{rng.below(48) * 15 / 2}")
  grip = ["", "", "top 1 at", "top 2 at", "top flap at", "bottom flap at"][rng.below(6)]
  match rng.below(12) {
    0 => "unfold"
    1 => "flip"
    2 => "snip {spots.join(" ")}"
    3 => "punch {spots[0]} 25"
    else => "fold {grip} {spots[0]} to 5@{rng.below(360)} {["", "behind"][rng.below(2)]}"
  }
}

// The steps that are refused are left out.
pub fn random_plan(edit rng: random.Rng, tries: Int) -> Text {
  var text = "sheet polygon -100,-100 100,-100 70,0 100,100 -100,100"
  for _ in 0..tries {
    longer = "{text}\n{random_step(edit rng)}"
    if follow(longer).ending is :opened(_, _) { text = longer }
  }

  text
}

test "random plans never tear the sheet or lose any of it" {
  set_time_limit(120s)
  var rng = random.new(7), steps_done = 0
  for _ in 0..40 {
    done = follow(random_plan(edit rng, tries: 14))
    check_rules(done)
    steps_done += done.scenes.size
  }

  expect steps_done >= 200
}

test "each example ends as it should" {
  endings = examples.map(((name, bytes)) => {
    done = follow(bytes.utf8() else panic("an example is text"))
    check_rules(done)
    ending = if done.ending is :refused(_, _, why) {
      why.reason()
    } else {
      wording.account(done.paper)
    }

    "{name}: {ending}"
  })

  expect endings.join("\n") == """
    cup.fold: 100% of the sheet is in 10 facets, and 0% in 0 scraps
    dart.fold: 100% of the sheet is in 12 facets, and 0% in 0 scraps
    snowflake.fold: 25.28% of the sheet is in 12 facets, and 74.72% in 72 scraps
    torn.fold: the sheet would tear where the flap is joined to a layer that's held down
    trapped.fold: the flap would pass through 1 layer
    wrapper.fold: 100% of the sheet is in 16 facets, and 0% in 0 scraps
    """
}
