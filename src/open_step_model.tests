// Random plans that open folds by their numbers, compared with the model after each step.
import random
import ./refusal { Refusal }
import ./testing/pair { Pair, Sheet }
import ./testing/plans { follow, outcome }
import ./testing/teacher { Teacher, reason_against }

// What came of an `open step`.
type Event = latest | early | trapping | not_closed | would_tear | blocked | overhangs

fn event_of(step: Int, refusal: Refusal?, before: Pair, after: Pair) -> Event {
  match refusal {
    some(:would_tear(_, _)) => :would_tear
    some(:blocked(_)) => :blocked
    some(:overhangs(_)) => :overhangs
    some(_) => :not_closed
    none if before.closed.last()?.step == step => :latest
    none if after.closed.size > before.closed.size => :trapping
    none => :early
  }
}

// A step that's refused is left out of the plan.
data Class { teacher: Teacher, text: Text, events: List<Event> = [] }

fn Class.open(edit self, step: Int) {
  var next = copy @teacher
  refusal = next.pair.open(step)
  @events.push(event_of(step, refusal, @teacher.pair, next.pair))

  longer = "{@text}\nopen step {step}"
  done = follow(longer)
  if done.ending is :refused(_, _, why) {
    // Which part of a bent crease is held can be a tie, and so can what's then in the way.
    expect refusal is some(expected) and (why is :not_closed(_)) == (expected is :not_closed(_))
    return
  }

  expect refusal is none and done.ending is :opened(_, _)
  next.compare_piles(done.last_stack())
  if done.ending is :opened(ending, creases) {
    next.pair.compare_creases(creases)
    expect 0 <= ending.size - next.pair.closed.size <= 1  // It may have to be turned face up.
  }

  (@text, @teacher) = (longer, next)
}

fn Class.step(edit self, edit rng: random.Rng) {
  move = @teacher.pair.random_move_by_hand(edit rng)
  var next = copy @teacher
  (line, _) = next.write(move)
  verdict = next.pair.step(move)
  if verdict?.refusal is none and reason_against(move, @teacher.pair, next.pair) is none {
    next.pair.compare_piles(next.pair.real.facets)
    (@text, @teacher) = ("{@text}\n{line}", next)
  }
}

fn compare(seed: u64) -> List<Event> {
  var rng = random.new(seed)
  sheet = Sheet.all[rng.below(Sheet.all.size)]
  teacher = Teacher { pair: Pair(sheet, u8(rng.below(256))), rng: random.new(seed) }
  var class = Class { text: "sheet polygon {teacher.exact(sheet.outline())}", teacher }
  for _ in 0..4 {
    for _ in 0..8 { class.step(edit rng) }
    for _ in 0..4 {
      if rng.choice(class.teacher.pair.folds.keys()) is some(step) { class.open(step) }
    }
  }

  class.teacher.pair.finish()
  class.events
}

test "folds that are opened by their numbers agree with the model, and meet each outcome often" {
  set_time_limit(120s)
  events = List.filled_by(300, seed => compare(u64(seed))).flat_map(found => found)
  for event in Event.all { expect events.count(one => one == event) >= 10 }
}
