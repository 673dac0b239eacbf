// Makes up plans that can be followed to their end.
import random
import ../geometry { Line, distance, polar }
import ../lesson { Lesson }
import ../rounding/snapping
import ./helpers { typed }
import ./plans { follow }

// A plan that grows a step at a time, and what comes of it so far.
pub type Draft { pub readonly text: Text, pub readonly done: Lesson }

pub fn Draft.new(text: Str) -> Draft { Draft { text, done: follow(text) } }

// Adds the step unless it's refused, and returns whether it did.
pub fn Draft.try_step(edit self, step: Str) -> Bool {
  longer = Draft("{@text}\n{step}")
  if longer.done.ending is not :opened(_, _) { return false }

  self = longer
  true
}

fn random_step(edit rng: random.Rng) -> Text {
  spots = List.filled_by(4, _ => "{rng.below(11) * 10}@{rng.below(48) * 15 / 2}")
  grip = ["", "", "top 1 at", "top 2 at", "top flap at", "bottom flap at"][rng.below(6)]
  match rng.below(12) {
    0 => "unfold"
    1 => "flip"
    2 => "snip {spots.join(" ")}"
    3 => "punch {spots[0]} 25"
    else => "fold {grip} {spots[0]} to 5@{rng.below(360)} {["", "behind"][rng.below(2)]}"
  }
}

// The steps that are refused are left out.
pub fn random_plan(edit rng: random.Rng, tries: Int) -> Text {
  var draft = Draft("sheet polygon -100,-100 100,-100 70,0 100,100 -100,100")
  for _ in 0..tries { _ = draft.try_step(random_step(edit rng)) }
  draft.text
}

// Its lines all just miss two corners. The steps that are refused are left out.
pub fn near_misses(seed: u64) -> Text {
  var rng = random.new(seed), draft = Draft("sheet square 200")
  for _ in 0..7 {
    corners = snapping.corners(draft.done.last_stack())
    [one, other, side] = List.filled_by(3, _ => {
      corners[rng.below(corners.size)] + polar(0.06 * rng.float(), 360.0 * rng.float())
    }) else panic("there are three")

    if distance(one, other) < 1.0 or Line.through(one, other).height(side).abs() < 1.0 { continue }

    aim = "{typed(side)} along {typed(one)} {typed(other)}"
    steps = [
      "fold {aim}",
      "fold top flap at {aim}",
      "fold bottom 1 at {aim} behind",
      "fold {typed(one)} to {typed(other)} behind",
      "trim {aim}",
    ]
    _ = draft.try_step(steps[rng.below(steps.size)])
  }

  draft.text
}
