// Random plans whose points are a hair off the corners, compared with the model of triangles.
import random
import ./testing/pair { Pair, Sheet, random_move_or_cut }
import ./testing/plans { follow }
import ./testing/teacher { Teacher, Typing, reason_against }

// Returns how each step was typed. One that's refused is left out of the plan from then on.
fn compare(seed: u64) -> List<Typing> {
  var rng = random.new(seed), typings = List<Typing>()
  sheet = Sheet.all[rng.below(Sheet.all.size)]
  var teacher = Teacher { pair: Pair(sheet, u8(rng.below(256))), rng: random.new(seed) }
  var text = "sheet polygon {teacher.exact(sheet.outline())}"
  for _ in 0..14 {
    move = random_move_or_cut(edit rng)
    var next = copy teacher
    (line, typing) = next.write(move)
    verdict = next.pair.step(move)
    done = follow("{text}\n{line}")
    expected = verdict?.refusal?.reason() else reason_against(move, teacher.pair, next.pair)
    typings.push(typing)
    match done.ending {
      :refused(_, _, why) | :mark_refused(_, why) => expect expected == why.reason()
      :opened(_, creases) => {
        expect expected is none
        next.compare_piles(done.last_stack())
        next.pair.compare_creases(creases)
        text = "{text}\n{line}"
        teacher = next
      }
    }
  }

  typings
}

test "any plan that's typed roughly agrees with the model" (seed: u64) { _ = compare(seed) }

test "plans agree with the model, and are often typed in each way" {
  set_time_limit(120s)
  typings = List.filled_by(150, seed => compare(u64(seed))).flat_map(found => found)
  for typing in Typing.all { expect typings.count(one => one == typing) >= 50 }
}
