import ./compiler
import ./lexer { SyntaxError }
import ./meter { Allowance }
import ./value { Mistake }

data Outcome { answer: Text, steps: Int = 0, peak_cells: Int = 0 }

fn run(source: Str) -> Outcome {
  functions = compiler.compile(source) catch SyntaxError(error) {
    return Outcome { answer: "line {error.line}: {error.message}" }
  }

  var computation = Computation.new(0, []), meter = Meter.new()
  meter.enter(Allowance { steps: 100_000, cells: 10_000 }, 0)
  _ = meter.hold(computation.stack.cells)
  answer = {
    _ = computation.advance(functions, edit meter)
    computation.stack.peek(0).written()
  } catch failure {
    match failure {
      Mistake(mistake) => "line {computation.line(functions)}: {mistake.message}"
      Stalled(stalled) => if stalled.wanted > 0 { "out of memory" } else { "out of steps" }
    }
  }

  Outcome { answer, steps: meter.clock, peak_cells: meter.usage().peak_cells }
}

fn evaluate(expression: Str) -> Text { run("return {expression}").answer }

test evaluate {
  "1 + 2 * 3 - -4"                  => "11"
  "(1 + 2) * 3"                     => "9"
  "10 - 3 - 2"                      => "5"
  "-7 / 2"                          => "-4"
  "-7 % 2"                          => "1"
  "7 % -2"                          => "-1"
  "(-9223372036854775807 - 1) % -1" => "0"
  "(-9223372036854775807 - 1) / -1" => "line 1: the number is too large"
  "9223372036854775807 + 1"         => "line 1: the number is too large"
  "1 % 0"                           => "line 1: can't divide by zero"
  `"a" + "b" == "ab"`               => "true"
  `"a" < "b" and "b" <= "b" and "c" > "b" and not "a" >= "b"` => "true"
  `1 == "1"`                        => "false"
  `1 + "1"`                         => "line 1: can't use + on a number and a text"
  "true or false and false"         => "true"
  "false and 1 / 0 == 0"            => "false"
  "true and 1"                      => "line 1: expected true or false, but got a number"
  "1 < 2 < 3"                       => "line 1: join two comparisons with 'and'"
  "1 +"                             => "line 1: expected a value, but found the end of the file"
  "(".repeat(999)                   => "line 1: this is nested more than 200 deep"
}

test "numbers compare as the machine's do" (a: i8, b: i8) {
  expect evaluate("{a} < {b}") == "{a < b}" and evaluate("{a} <= {b}") == "{a <= b}"
  expect evaluate("{a} > {b}") == "{a > b}" and evaluate("{a} >= {b}") == "{a >= b}"
  expect evaluate("{a} == {b}") == "{a == b}" and evaluate("{a} != {b}") == "{a != b}"
}

test "each operation is a step, and long texts cost more" {
  expect run("return 1 + 2").steps == 4
  long = "x".repeat(800)
  expect run("return \"{long}\" + \"{long}\"").steps == 4 + 2 * 102 / 4
}
