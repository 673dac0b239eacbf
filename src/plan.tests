import ./testing/helpers { at, is_same_place }

fn action(line: Str) -> Action { parse("sheet square 10\n{line}").steps[0].action }

fn complaint(text: Str) -> Text {
  _ = parse(text) catch e { return "{e.line_number else 0}: {e.message}" }
  "none"
}

test "a whole plan" {
  plan = parse(
    "\u{feff}title: Tart: 2\r\n# Butter it.\nsheet rectangle 4 6\ncolors red #00f\n\nflip: Over!"
  )
  expect plan.title == "Tart: 2" and plan.sheet.area() == 24.0
  expect plan.front == colors.rgb(255, 0, 0) and plan.back == colors.rgb(0, 0, 255)
  expect plan.steps == [Step { line_number: 6, action: :flip(:sideways), caption: "Over!" }]
}

fn typed(x: Int, y: Int) -> Place { :typed(at(x, y)) }

test "each kind of step" {
  upright = Ends { from: typed(0, 0), to: typed(0, 1) }
  expect action("fold -5,0 to 5,0")
    == :fold(:everything, typed(-5, 0), :to(:point(typed(5, 0))), :over)
  expect action("fold bottom 2 at 1,1 along 0,0 0,1 behind")
    == :fold(:layers(:bottom, 2), typed(1, 1), :along(upright), :behind)
  expect action("fold 1,1 onto 0,0 0,1 about 0,5 behind")
    == :fold(:everything, typed(1, 1), :to(:line(upright, typed(0, 5))), :behind)
  expect action("fold top flap at 1,1 to 0,0") is :fold(:flap(:top), _, _, _)
  expect action("unfold") == :unfold and action("flip up") == :flip(:upward)
  expect action("snip 0,0 1,0 0,1") == :snip([typed(0, 0), typed(1, 0), typed(0, 1)])
  expect action("punch 2@90 2") is :punch(:typed(center), size)
    and is_same_place(circle(center, size)[0], at(1, 2))
  expect action("trim 3,3 along 0,0 0,1") == :trim(typed(3, 3), upright)
}

test "a mistake is explained, with its line" {
  expect complaint("") == "0: the plan needs a line such as \"sheet square 200\""
  expect complaint("\nsheet square 0") == "2: expected a length from 0.1 to 100000, but found \"0\""
  expect complaint("sheet circle 1\nsheet circle 1") == "2: the plan already has a sheet"
  expect complaint("sheet polygon 0,0 1,1 2,2") == "1: the corners don't enclose one piece"
  expect complaint("sheet polygon 0,0 0,0 0,0") == "1: the corners don't enclose one piece"
  expect complaint("fold 1,1") == "1: expected \"to\", \"onto\" or \"along\", but the line ends"
  expect complaint("fold 1,1 to 1,1") == "1: the two points have to be at least 0.1 apart"
  expect complaint("fold 1,1 along 0,0 2,2").contains("can't be on it")
  expect complaint("fold top 0 at 1,1 to 0,0").contains("a number of layers")
  expect complaint("fold 1e300,0 to 0,0").contains("numbers up to 100000")
  expect complaint("snip 0,0 1,1").contains("expected a point")
  expect complaint("unfold twice") == "1: expected nothing more, but found \"twice\""
}

test "a mark has a name of its own, and isn't a step" {
  plan = parse("sheet square 10\nflip\nmark Éck2 at 1,2 behind\nflip")
  expect plan.steps.size == 2
    and plan.markings == [
      Marking {
        line_number: 3,
        steps_before: 1,
        name: "Éck2",
        site: :at(typed(1, 2)),
        end: :bottom,
      },
    ]
  expect complaint("mark A at 0,0\nmark A at 1,1") == "2: A is already marked"
  expect complaint("mark {each("a", "2A", "A-B", "A_", "")} at 0,0").contains("expected a name")
}

test "a mark's fraction is from 0/1 to 1/1" {
  expect complaint("sheet square 9\nmark A {each("0/1", "1/1", "7/7", "5/12")} from 0,0 to 1,0")
    == "none"
  expect complaint(
    "mark A {each("4/3", "1/0", "0/0", "-1/2", "0.5", "1/", "1/2/3")} from 0,0 to 1,0"
  ).contains("a fraction from 0/1 to 1/1")
  expect complaint("mark A 1/2 from 1,1 to 1,1").contains("at least 0.1 apart")
}

test "a name can stand for any point, but only once it's marked" {
  line = each(
    "fold A to 1,1",
    "fold top 1 at 1,1 to A",
    "fold A along 0,0 0,1",
    "fold 1,1 along A 0,1",
    "trim A along 0,0 0,1",
    "trim 1,1 along 0,0 A",
    "snip 0,0 1,0 A",
    "punch A 2",
    "fold A onto 0,0 0,1",
    "fold 1,1 onto 0,0 A",
    "fold 1,1 onto A 0,1 about 2,2",
    "fold 1,1 onto 0,0 0,1 about A",
    "mark B at A",
    "mark B near A",
    "mark B 1/2 from A to 1,1",
    "mark B 1/2 from 1,1 to A",
  )
  expect complaint("sheet square 9\nmark A at 0,0\n{line}") == "none"
  expect complaint("sheet square 9\n{line}\nmark A at 0,0") == "2: A hasn't been marked yet"
  expect complaint("mark A near A") == "1: A hasn't been marked yet"
  expect complaint("mark A at 0,0\nsheet polygon A 1,0 0,1").contains("expected a point")
}

test "only an earlier fold can be opened, and a mark has no number" {
  start = "sheet square 9\nflip\nmark A at 0,0\nfold A to 1,1\nopen step 2\nunfold"
  expect parse(start).steps[2].action == :open(2)

  step = each(1, 3, 4, 5, 6, Int.max_value())
  expect complaint("{start}\nopen step {step}\nfold A to 2,2")
    == "7: step {step} isn't an earlier fold"
  expect complaint("{start}\nopen step {each("", "0", "-2", "2.0", "A", "99999999999999999999")}")
    .starts_with("7: expected the number of an earlier fold")
  expect complaint("{start}\nopen 2") == "7: expected \"step\", but found \"2\""
}
