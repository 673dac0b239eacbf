// Random steps, taken straight on the paper with no plan, compared with the model of triangles.
import random
import ./testing/model { Outcome }
import ./testing/pair { Move, Pair, Sheet, Verdict, random_move, random_move_or_cut }

// Returns how each of the folds ended.
fn compare(sheet: Sheet, degrees: u8, moves: [Move]) -> List<Verdict> {
  var pair = Pair(sheet, degrees), verdicts = List<Verdict>()
  for move in moves {
    if pair.model.piles.is_empty() { break }
    if pair.step(move) is some(verdict) { verdicts.push(verdict) }
    pair.compare_piles(pair.real.facets)
  }

  pair.finish()
  verdicts
}

test "any steps agree with the model" (sheet: Sheet, degrees: u8, moves: List<Move>) {
  _ = compare(sheet, degrees, moves)
}

test "long runs agree with the model, and meet each refusal often" {
  set_time_limit(120s)
  var rng = random.new(1), verdicts = List<Verdict>()
  for degrees in 0..200 {
    verdicts += compare(:square, u8(degrees), List.filled_by(40, _ => random_move(edit rng)))
  }

  for outcome in Outcome.all { expect verdicts.count(one => one.outcome == outcome) >= 100 }
  for outcome in [Outcome.done, :tears, :blocked] {
    expect verdicts.count(one => one.outcome == outcome and one.has_caught) >= 25
  }
}

test "concave sheets, concave cuts and trims agree with the model" {
  set_time_limit(120s)
  var rng = random.new(2), verdicts = List<Verdict>()
  for run in 0..400 {
    sheet = Sheet.all[run % Sheet.all.size]
    verdicts += compare(sheet, u8.wrap(run), List.filled_by(20, _ => random_move_or_cut(edit rng)))
  }

  for outcome in Outcome.all { expect verdicts.count(one => one.outcome == outcome) >= 100 }
}

test "folds that are opened by hand, in any order, agree with the model" {
  set_time_limit(120s)
  var rng = random.new(4), opened_early = 0
  for run in 0..400 {
    var pair = Pair(Sheet.all[run % Sheet.all.size], u8.wrap(run))
    for _ in 0..16 {
      if pair.model.piles.is_empty() { break }
      _ = pair.step(pair.random_move_by_hand(edit rng))
      pair.compare_piles(pair.real.facets)
    }

    pair.finish()
    opened_early += pair.opened_early
  }

  expect opened_early >= 100
}
