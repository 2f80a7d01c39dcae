// giliran [--policy FILE] [--checks FILE] PUPIL...
//
// Runs the pupils' programs under the teacher's policy, and prints a report.
import cli
import io
import system
import ./arguments
import ./checks { Check }
import ./dice { Seed, default_seed }
import ./lexer { SyntaxError, max_file_bytes }
import ./machine { Pupil, TooLittleStorage, default_show }
import ./meter { Allowance }
import ./report
import ./roster { Roster }
import ./screen { Width }

pub const default_policy: Str = embed "../policies/equal-shares.gil"

type Places = List<cli.File> where it.size > 0, "name at least one file or folder"

// A list written in a program has under a million items, so with this limit its size fits an Int.
type Cells = Int where 0 <= it <= 1_000_000_000_000

// Runs a class's programs on shared allowances, and reports each pupil's output and spending.
data Options {
  pupils: Places,             // a pupil's program, or a folder of .gil files
  policy: cli.File?,          // the program that gives out turns (default: equal shares)
  checks: cli.File?,          // the checks to mark each pupil against
  steps: Size = 100_000_000,  // the whole lesson's allowance of steps
  memory: Cells = 4_000_000,  // the whole lesson's allowance of storage, in cells
  show: Size = default_show,  // how much of each output and answer to show
  width: Width = 80,          // where to break the report's long lines, or 0 not to
  seed: Seed = default_seed,  // where the numbers from random(n) start
}

Options is cli.Cli {
  pupils as "PUPIL",
  policy as "--policy FILE",
  checks as "--checks FILE",
  memory as "--memory CELLS",
  show as "--show BYTES",
  width as "--width COLUMNS"
}

fn read_pupils(options: Options) -> List<Pupil> {
  teacher_files = [options.policy, options.checks].filter_map(file => io.stat((try file).path()))
  var class = Roster.new()
  for place in options.pupils { class.add(place.path(), place.text(), teacher_files) }
  class.pupils(options.memory)
}

fn read_policy(file: cli.File?) -> Text {
  if file is some(named) { io.read_text(named.path(), max_file_bytes) } else { default_policy }
}

type NoChecks {}

fn read_checks(file: cli.File?) -> List<Check> {
  named = file else return []
  exercise = checks.parse(io.read_text(named.path(), max_file_bytes))
  if exercise.is_empty() { fail NoChecks {} }
  exercise
}

// Prints the message on standard error, with any control characters escaped, and returns the code.
fn report_error(exit_code: u8, message: Str) -> u8 {
  io.report(exit_code, "giliran: {system.unquoted_line(message)}")
}

fn main() -> u8 {
  // Code takes no cells, so the source that a lesson is given has to be in proportion to them.
  claim before machine.run_lesson(_, class, allowed, _, _, _) {
    class.sum(pupil => pupil.source.size()) <= max(allowed.cells, 10_000 * class.size)
  }

  // The same files and options give the same report, so it can't depend on chance or the time.
  claim never uses Random
  claim never uses Clock

  // This comes first, since a file named --help would end the command as its options are read.
  if arguments.first_ambiguous(Env.args()) is some(argument) {
    advice = "name the class's folder from outside it, or put -- before the pattern"
    return report_error(2, "\"{argument}\" could be an option or a file's name; {advice}")
  }

  options = cli.read<Options>("giliran") catch e { return cli.report(e) }
  policy = read_policy(options.policy) catch e { return report_error(2, "{e}") }
  exercise = read_checks(options.checks) catch e {
    return report_error(2, match e {
      io.Error(error) => "{error}"
      SyntaxError(error) => "line {error.line} of the checks: {error.message}"
      NoChecks(_) => "found no check in the --checks file"
    })
  }

  pupils = read_pupils(options) catch e { return report_error(2, "{e}") }
  if pupils.is_empty() { return report_error(2, "found no pupil's .gil file") }

  allowance = Allowance { steps: options.steps, cells: options.memory }
  lesson = machine.run_lesson(
    policy, pupils, allowance, options.show, exercise, options.seed,
  ) catch e {
    return report_error(2, match e {
      SyntaxError(error) => "line {error.line} of the policy: {error.message}"
      TooLittleStorage(storage) => "this class needs --memory {storage.needed} or more to start"
    })
  }

  io.with_stdout(add => add(report.render(lesson, options.show, options.width))) catch e {
    return report_error(3, "the report is incomplete: {e.text()}")
  }

  if lesson.teacher.ending is :done(_) { 0 } else { report_error(1, "the policy didn't finish") }
}
