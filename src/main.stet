// folding [PLAN] [--out FILE] [--text]
import cli
import io
import system
import ./film
import ./lesson
import ./plan { PlanError }
import ./report

// Animates a plan of folds and snips as an SVG. With no PLAN, it reads standard input.
data Options {
  plan: cli.File?,
  out: cli.File?,  // save to this file, and not to standard output
  text: Bool,      // list the steps and the layers as text, in place of the SVG
}

Options is cli.Cli { plan as "PLAN", out as "-o --out" }

// Each holds the message for the user.
type Failure = refused(Text) | bad_input(Text) | write_failed(Text)

fn read_plan(options: Options) -> plan.Plan {
  redirected = if options.plan is none { io.open_stdin() } else { none }
  source = if options.plan is some(named) { io.stat(named.path()) } else { redirected?.stat() }
  if source is some(original)
      and options.out is some(out)
      and io.stat(out.path()) is some(target)
      and target.is_same_file(original) {
    fail PlanError { line_number: none, message: "--out would overwrite the plan" }
  }

  input = redirected?.read_all() else io.reader_or_stdin(options.plan?.path()).read_all()
  plan.parse(input.utf8()
    else fail PlanError { line_number: none, message: "the plan isn't UTF-8" })
}

fn run(options: Options) {
  done = lesson.follow(read_plan(options) catch e {
    fail Failure.bad_input(match e {
      PlanError { line_number: some(number), message } => "line {number}: {message}"
      PlanError { line_number: none, message } => message
      io.Error(reason) => "{reason}"
    })
  })

  // A refused plan is written too, since that's what shows the obstacle.
  output = if options.text { report.write(done) } else { film.write(done) }
  io.save_or_print(options.out?.path(), add => add(output)) catch e {
    fail Failure.write_failed("{e}")
  }

  (line_number, refusal) = match done.ending {
    :opened(_, _) => return
    :refused(step, _, why) => (step.line_number, why)
    :mark_refused(marking, why) => (marking.line_number, why)
  }

  fail Failure.refused("line {line_number}: refused: {refusal.reason()}")
}

fn report_error(exit_code: u8, message: Str) -> u8 {
  io.report(exit_code, "folding: {system.unquoted_line(message)}")
}

pub fn main() -> u8 {
  options = cli.read<Options>("folding") catch e { return cli.report(e) }
  run(options) catch failure {
    return match failure {
      :refused(message) => report_error(1, message)
      :bad_input(message) => report_error(2, message)
      :write_failed(message) => report_error(3, message)
    }
  }

  0
}
