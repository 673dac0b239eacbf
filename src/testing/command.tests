// Runs the real main on a simulated machine.
import server/scenarios { CommandResult, read_file, run_command }
import ../main

// `files` has the name and the text of each file that the machine starts with.
pub fn with_files(files: [(Str, [u8])], scene: fn()) {
  scenarios.run(main.main, autostart: false, files: files, scene)
}

pub fn with_tool(scene: fn()) { with_files([], scene) }

pub fn expect_report(input: Str, expected: Str) {
  with_tool(() => {
    expect run_command("--text", input: input) == CommandResult { stdout: expected }
  })
}

// The report is written as far as the refusal.
pub fn expect_refused_report(input: Str, line_number: Int, reason: Str, expected: Str) {
  with_tool(() => {
    expect run_command("--text", input: input) == CommandResult {
      exit_code: 1,
      stdout: expected,
      stderr: "folding: line {line_number}: refused: {reason}\n",
    }
  })
}

// The film is written as far as the refusal, and ends with its reason.
pub fn expect_refusal(input: Str, line_number: Int, reason: Str) {
  with_tool(() => {
    expect run_command("--out film.svg", input: input)
      == CommandResult { exit_code: 1, stderr: "folding: line {line_number}: refused: {reason}\n" }
    expect read_file("film.svg") is some(film) and film.contains("is refused</text>")
  })
}

pub fn expect_facets(input: Str, count: Int) {
  with_tool(() => {
    expect run_command("--out film.svg", input: input) == CommandResult {}
    expect run_command("--text", input: input).stdout.contains(" is in {count} facets")
  })
}
