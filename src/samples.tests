// Programs for the tests. The random ones use every part of the language, most of all tasks within
// tasks.
import random

const function_count = 4

// `function` is the one being written. It uses only later ones, so that many programs finish.
type Author { rng: random.Rng, function: Int = 0, names: Int = 0 }

// Every line that it prints begins with a roll, so a draw that's lost or made twice will show.
pub fn program(seed: Int) -> Text {
  program_without_dice(seed).replace("print(", "print(random(1000), ")
}

pub fn program_without_dice(seed: Int) -> Text {
  var author = Author { rng: random.new(seed) }
  var source = "return f0(3, [1, \"dua\"])\n"
  for function in 0..function_count {
    author.function = function
    source.add("fn f{function}(n, xs) \{\nlet s = \"\"\nlet tasks = []\n")
    for _ in 0..6 { source.add(author.statement(0)) }
    source.add("return [n, s]\n}\n")
  }

  source + "fn f{function_count}(n, xs) \{ while n > 4 \{ push(xs, n) }; return xs }\n"
}

// The same program after a slip: a word or a bracket is lost, or is replaced by another one.
pub fn damaged_program(seed: Int) -> Text {
  var rng = random.new(seed)
  spaced = program(seed).replace("(", " ( ").replace(")", " ) ").replace("\n", " \n ")
  var words = spaced.split(' ').list()
  stray = strays[rng.below(strays.size)]
  words[rng.below(words.size)] = if rng.below(2) == 0 {
    stray
  } else {
    words[rng.below(words.size)]
  }

  words.join(" ")
}

const strays: List<Text> = ["", "\"", "break", "continue", "return", "fn", "nothing", "f0", ".."]

// Texts and lists that double get costly enough to be paid for over several slices.
const plain_statements: List<Text> = [
  "n = (n * 5 + len(s)) % 7",
  "s = s + text(xs) + s",
  "push(xs, [n, s])",
  "xs = xs + xs",
  "xs = [xs, xs[0], n]",
  "xs[0] = s",
  "if len(xs) > 1 \{ pop(xs) }",
  "print(n, xs == [xs], my_steps())",
  "print(len(s), xs[len(xs) - 1])",
  "print(len([[n, s], xs][n % 2]), (text(xs) + s)[0])",
  "for c in text(n) \{ s = s + c }",
  "if n == 1 \{ n = n / 0 }",
]

const task_statements: List<Text> = [
  "print(run(T, STEPS, CELLS), steps(T), memory(T), line(T), problem(T))",
  "run(T, STEPS, CELLS); print(len(text(variables(T))))",
  `for turn in 0..9 { run(T, STEPS, CELLS) }; if status(T) == "done" { push(xs, answer(T)) }`,
  "discard(T); pop(tasks)",
]

fn Author.pick(edit self, choices: [Text]) -> Text { choices[@rng.below(choices.size)] }

fn Author.statement(edit self, depth: Int) -> Text {
  later = "f{@function + 1 + @rng.below(function_count - @function)}"
  kind = @rng.below(if depth < 2 { 12 } else { 9 })
  match kind {
    0..=3 => "{@pick(plain_statements)}\n"
    4 => "push(xs, {later}(n, xs))\n"
    5 | 6 => "push(tasks, start({later}, n, xs))\n{@task_statement()}"
    7 | 8 => @task_statement()
    else => {
      @names += 1
      head =
        @pick(["for v{@names} in 0..3", "for v{@names} in [n, s]", "if n % 2 == 1 or s == \"\""])
      "{head} \{\n{@statement(depth + 1)}{@statement(depth + 1)}}\n"
    }
  }
}

fn Author.task_statement(edit self) -> Text {
  statement = @pick(task_statements)
    .replace("STEPS", "{@rng.below(@rng.below(900) + 1)}")
    .replace("CELLS", "{@rng.below(900)}")
    .replace("T", "tasks[len(tasks) - 1]")
  "if len(tasks) > 0 \{ {statement} }\n"
}

// A right factorial, whose top level prints if it is run.
pub const factorial = `
  fn factorial(n) {
    if n == 0 { return 1 }
    return n * factorial(n - 1)
  }
  print("never shown")
  `
