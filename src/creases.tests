import ./fold { Fold }
import ./geometry { Point }
import ./paper { Paper }
import ./testing/helpers { at, rectangle }

fn square() -> Paper { Paper(Shape.inside(rectangle(-4, -4, 4, 4))) }

fn halve(from: Point) -> Fold { Fold { axis: Line.between(from, -from), from } }

fn describe(sheet: Paper, swings: [Swing]) -> Text {
  pattern(sheet.facets, swings)
    .map(crease => "{crease.kind.name} {crease.along.length()}")
    .join(", ")
}

test "folding in quarters leaves three valleys and a mountain around the center" {
  var sheet = square()
  swings = [halve(at(-4, 0)).make(edit sheet, 1), halve(at(0, 4)).make(edit sheet, 2)]
  expect describe(sheet, swings) == "valley 8, valley 4, mountain 4"

  _ = sheet.snip(:inside(rectangle(-1, -1, 1, 1)))
  expect describe(sheet, swings) == "valley 3, valley 3, valley 3, mountain 3"
}

test "a crease that's folded both ways keeps the later" {
  var sheet = square()
  swings = [
    halve(at(-4, 0)).make(edit sheet, 1),
    sheet.unfold() else panic("it was just folded"),
    Fold { ..halve(at(-4, 0)), direction: :behind }.make(edit sheet, 3),
  ]
  expect describe(sheet, swings) == "mountain 8"
}
