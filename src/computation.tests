import ./compiler
import ./lexer { SyntaxError }
import ./meter { Allowance }
import ./value { Mistake }

data Evaluation { answer: Text, steps: Int = 0, peak_cells: Int = 0 }

fn run(source: Str) -> Evaluation {
  functions = (compiler.compile(source).functions) catch SyntaxError(error) {
    return Evaluation { answer: "line {error.line}: {error.message}" }
  }

  var computation = Computation.new(0, []), meter = Meter.new()
  meter.enter(Allowance { steps: 100_000, cells: 10_000 }, 0)
  _ = meter.hold(computation.stack.cells)
  answer = {
    _ = computation.advance(functions, edit meter)
    computation.stack.peek(0).written()
  } catch failure {
    match failure {
      Mistake(mistake) => "line {computation.line(functions)}: {mistake.message}"
      Stalled(stalled) => if stalled.wanted > 0 { "out of memory" } else { "out of steps" }
    }
  }

  Evaluation { answer, steps: meter.clock, peak_cells: meter.usage().peak_cells }
}

fn evaluate(expression: Str) -> Text { run("return {expression}").answer }

test evaluate {
  "1 + 2 * 3 - -4"                  => "11"
  "(1 + 2) * 3"                     => "9"
  "10 - 3 - 2"                      => "5"
  "-7 / 2"                          => "-4"
  "-7 % 2"                          => "1"
  "7 % -2"                          => "-1"
  "(-9223372036854775807 - 1) % -1" => "0"
  "(-9223372036854775807 - 1) / -1" => "line 1: the number is too large"
  "9223372036854775807 + 1"         => "line 1: the number is too large"
  "1 % 0"                           => "line 1: can't divide by zero"
  `"a" + "b" == "ab"`               => "true"
  `"a" < "b" and "b" <= "b" and "c" > "b" and not "a" >= "b"` => "true"
  `1 == "1"`                        => "false"
  `1 + "1"`                         => "line 1: can't use + on a number and a text"
  "true or false and false"         => "true"
  "false and 1 / 0 == 0"            => "false"
  "true and 1"                      => "line 1: expected true or false, but got a number"
  "1 < 2 < 3"                       => "line 1: join two comparisons with 'and'"
  "1 +"                             => "line 1: expected a value, but found the end of the file"
  "(".repeat(999)                   => "line 1: this is nested more than 200 deep"
}

test "brackets may nest 200 deep" {
  expect evaluate("(".repeat(200) + "1" + ")".repeat(200)) == "1"
}

test "numbers compare as the machine's do" (a: i8, b: i8) {
  expect evaluate("{a} < {b}") == "{a < b}" and evaluate("{a} <= {b}") == "{a <= b}"
  expect evaluate("{a} > {b}") == "{a > b}" and evaluate("{a} >= {b}") == "{a >= b}"
  expect evaluate("{a} == {b}") == "{a == b}" and evaluate("{a} != {b}") == "{a != b}"
}

test "each operation is a step, and joining costs more" {
  expect run("return 1 + 2").steps == 4
  expect run("return [1] + [2, 3]").steps == 7 + 2
  long = "x".repeat(800)
  expect run("return \"{long}\" + \"{long}\"").steps == 4 + 2 * 102 / 4
}

pub fn answer(source: Str) -> Text { run(source).answer }

test "variables, branches and loops" {
  expect answer("") == "nothing"
  expect answer("let a = 1; let b = a; a = a + 5; return a * 10 + b") == "61"
  expect answer(`if true { let a = 1 }; let a = 2; return a`) == "2"
  expect answer(`let n = 0; for i in 2..5 { n = n * 10 + i; i = 9 }; return n`) == "234"
  expect answer(`for i in 5..2 { return i }`) == "nothing"
  expect answer(`while true {}`) == "out of steps"
  expect answer(`let s = "x"; while true { s = s + s }`) == "out of memory"

  (n, size) = each((1, "1"), (2, "2"), (3, "3"))
  branches = "if n == 1 \{ return 1 } else if n == 2 \{ return 2 }\n\nelse \{ return 3 }"
  expect answer("let n = {n}\n{branches}") == size
}

test "break and continue leave the variables of their loop behind" {
  source = `
    let total = 0
    for i in 0..9 {
      let odd = i % 2 == 1
      if odd { continue }
      let j = 0
      while true { let k = j; if k == i { break }; j = k + 1 }
      if i == 6 { break }
      total = total * 10 + j
    }
    let after = 7
    return total * 10 + after
    `
  expect answer(source) == "247"
}

test answer {
  "let a = 1\nlet a = 2"   => "line 2: there is already a variable called 'a'"
  "a = 1"                  => "line 1: nothing is called 'a' here"
  "let a = a"              => "line 1: nothing is called 'a' here"
  "let if = 1"             => "line 1: expected a name, but found 'if'"
  "let a = 1 2"            => "line 1: expected the end of the line, but found '2'"
  "break"                  => "line 1: 'break' belongs inside a loop"
  "}"                      => "line 1: expected a statement, but found '}'"
  "if true \{"             => "line 1: expected '}', but found the end of the file"
  "\n\nif 1 \{}"           => "line 3: expected true or false, but got a number"
  "if true \{".repeat(999) => "line 1: this is nested more than 200 deep"
}

test "any mix of blocks and brackets may nest 200 deep, and no deeper" {
  (open, close) = each(("(", ")"), ("[", "]"), ("f(", ")"), ("text(", ")"), ("a[", "]"))
  (depth, blocks) = (each(200, 201), each(0, 1, 100, 200))
  inner = open.repeat(depth - blocks) + "0" + close.repeat(depth - blocks)
  source = "fn f(x) \{}; let a = [0]; " + "if false \{".repeat(blocks) + "return; a = {inner}"
  expect answer(source + "}".repeat(blocks))
    == if depth == 200 { "nothing" } else { "line 1: this is nested more than 200 deep" }
}

test "functions recurse, come in any order and are values" {
  source = `
    return twice(fib, 6)
    fn twice(f, x) { return f(f(x)) }
    fn fib(n) {
      if n < 2 { return n }
      let a = fib(n - 1)
      return a + fib(n - 2)
    }
    `
  expect answer(source) == "21"
  expect answer(`fn f(a) { a = 5 }; let a = 1; f(a); return a`) == "1"
  expect answer(`fn f() { for i in 0..9 { if i == 3 { return i } } }; return f() + f()`) == "6"
  expect answer(`fn f() { return }; return f()`) == "nothing"
}

test "endless recursion runs out of storage" {
  expect answer(`fn f() { f() }; f()`) == "out of memory"
}

test "mistakes with functions" {
  (source, message) = each(
    (`fn f(a) {}; f(1, 2)`, "the function takes 1 argument, but got 2"),
    (`let f = 1; f()`, "expected a function, but got a number"),
    (`fn f() {}; fn f() {}`, "there is already a function called 'f'"),
    (`fn f(a b) {}`, "expected ',' or ')', but found 'b'"),
    (`fn f() { fn g() {} }`, "a function can't be defined inside braces"),
    (`let a = 1; a == 2`, "nothing is done with this value"),
    (
      `let a = 1; fn f() { a = 2 }`,
      "nothing is called 'a' here (a function sees only its own variables)",
    ),
  )

  expect answer(source) == "line 1: {message}"
}

test "lists and texts" {
  (source, expected) = each(
    (`return [1, [2, "a"],][1][1]`, `"a"`),
    (`return [1] + [[2]] == [1, [2]]`, "true"),
    (`return [len([]), len("né"), "né!"[1], text([1, "a"])]`, `[0, 2, "é", "[1, \"a\"]"]`),
    (
      `let a = [[1], 2]; let b = a; a[0][0] = 5; push(a[0], a); pop(b); return [a, b]`,
      "[[[5, [[5], 2]], 2], [[1]]]",
    ),
    (`let a = [1, 2]; for x in a { push(a, x * 10) }; return a`, "[1, 2, 10, 20]"),
    (`let a = []; for c in "né" { push(a, c) }; return a`, `["n", "é"]`),
    (`fn f(a) { push(a, 1) }; let a = []; f(a); return a`, "[]"),
    (`return [1][1]`, "line 1: there is no position 1 in a list of length 1"),
    (`let a = [1]; a[-1] = 0`, "line 1: there is no position -1 in a list of length 1"),
    (`let a = "x"; a[0] = "y"`, "line 1: expected a list, but got a text"),
    (`let a = 1; push(a, 1)`, "line 1: expected a list, but got a number"),
    (`let a = []; pop(a)`, "line 1: can't pop from an empty list"),
    (`let a = [1]; return pop(a)`, "line 1: 'pop' gives no value, so it needs a line of its own"),
    (`return len(1, 2)`, "line 1: 'len' takes 1 argument, but got 2"),
    (`for x in 5 {}`, "line 1: expected a list, a text or a range such as 0..10, but got a number"),
    ("let a = []; a" + "[0]".repeat(999) + " = 1", "line 1: this is nested more than 200 deep"),
  )

  expect answer(source) == expected
}

test "a copy of a list takes storage, but reading it or passing it doesn't" {
  fill = `let a = []; for i in 0..1000 { push(a, i) }; `
  expect run(fill + `fn f(b) { return b[0] + len(b) }; f(a)`).peak_cells < 1010
  expect run(fill + `let b = a`).peak_cells > 2000
  expect run(fill + `fn f(b) { b[0] = 1 }; f(a)`).peak_cells > 2000
  expect answer(`let a = [1]; while true { a = [a, a] }`) == "out of memory"
}
