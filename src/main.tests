// The command line, its files and its exit codes. Its answers to each kind of plan are in cases/.
import server/scenarios { CommandResult, read_file, run_command }
import ./testing/command { with_files }

const card =
  "title: Card\nsheet rectangle 20 10\nfold -10,0 to 10,0: Close it\ntrim 9,0 along 8,0 8,1\n"

fn with_card(scene: fn()) { with_files([("card", card)], scene) }

test "the report lists the steps, the stack and the whole sheet" with scenarios {
  expected = """
    Card

    1. Close it (moves 1 of 2 facets)
    2. Cut along the line (takes off 2 scraps)

    The stack, from the top down:
      back     40%  8,-5 8,5 0,5 0,-5
      front    40%  0,5 0,-5 8,-5 8,5

    80% of the sheet is in 2 facets, and 20% in 2 scraps.

    """
  with_card(() => {
    expect run_command("card --text") == CommandResult { stdout: expected }
    expect run_command("card").stdout.starts_with("<svg ")
    expect run_command("--text -o saved", input: card) == CommandResult {}
    expect read_file("saved") == expected
  })
}

test "a refused step is named, and what came before it is still written" with scenarios {
  with_card(() => {
    outcome = run_command("--text", input: card + "fold bottom 1 at 8,5 to 6,3")
    expect outcome.exit_code == 1 and outcome.stdout.contains("Close it")
    expect outcome.stderr == "folding: line 5: refused: the flap would pass through 1 layer\n"
  })
}

test "bad input writes nothing" with scenarios {
  with_card(() => {
    expect run_command("x")
      == CommandResult { exit_code: 2, stderr: "folding: \"x\": no such file or folder\n" }
    expect run_command("-o card", input: "flip it") == CommandResult {
      exit_code: 2,
      stderr: "folding: line 1: expected nothing more, but found \"it\"\n",
    }

    expect run_command("card -o card")
      == CommandResult { exit_code: 2, stderr: "folding: --out would overwrite the plan\n" }
    expect read_file("card") == card
  })
}

test "output that can't be saved has its own exit code" with scenarios {
  with_card(() => { expect run_command("card -o nowhere/saved").exit_code == 3 })
}

test "a plan is read from its file, and is never saved over" with scenarios {
  window = """
    # A card with a window.
    title: Window card
    sheet rectangle 200 100
    colors white #bcdcf5

    fold -100,0 to 100,0: Close the card
    snip 40,-10 60,-10 60,10 40,10

    """
  expected = """
    Window card

    1. Close the card (moves 1 of 2 facets)
    2. Snip through every layer (takes off 2 scraps)

    The stack, from the top down:
      back     48%  0,50 0,-50 100,-50 100,50 | 40,10 60,10 60,-10 40,-10
      front    48%  40,10 60,10 60,-10 40,-10 | 100,-50 100,50 0,50 0,-50

    96% of the sheet is in 2 facets, and 4% in 2 scraps.

    """
  with_files([("card.fold", window)], () => {
    expect run_command("card.fold --text") == CommandResult { stdout: expected }
    expect run_command("card.fold --out card.fold")
      == CommandResult { exit_code: 2, stderr: "folding: --out would overwrite the plan\n" }
  })
}
