// The prices in LANGUAGE.md, for every operator and builtin.
import server/scenarios { CommandResult, run_command, write_file }
import ./classroom { lesson }
import ./code { Primitive }
import ./main { with_command }
import ./operators { Operator }

// `words`, `items` and the pupil's output take 100 cells each, and `nested` takes 200 in two items.
// `task` is paused in a call that holds five values.
const workshop = `
  fn hold(a, b, c, d, e) { while true {} }
  fn idle(a) {}
  let words = ""
  let items = []
  for i in 0..98 { words = words + "12345678"; push(items, i) }
  let nested = [items, items]
  pop(nested[1]); pop(nested[1])
  let pupil = pupils[0]
  run(pupil, 999, 999)
  let task = start(hold, 1, 2, 3, 4, 5)
  run(task, 0, 999)
  let before = my_steps()
  `

// Returns the steps that a statement takes in the workshop.
fn price(statement: Str) -> Int {
  source = "print(\"{"x".repeat(799)}\"); return 1"
  policy = "{workshop}\n{statement}\nreturn my_steps() - before"
  teacher = lesson(policy, [source]).teacher
  :done(some(answer)) = teacher.ending else panic("the statement has a mistake")
  steps = answer.text.to_int() else panic("the answer is a number")
  steps - 2  // Keeping `before` is a step, and so is asking again.
}

// Each price is the operations, with one that keeps or drops the result, and then the extra steps.
const prices: List<(Text, Int)> = [
  ("print()", 2),
  ("print(words, nested)", 4 + 300 / 4),
  ("text(words)", 3 + 100 / 4),
  ("text(nested)", 3 + 200 / 4),
  ("len(words)", 3 + 100 / 4),
  ("len(nested)", 3),
  ("words[0]", 4 + 100 / 4),
  ("nested[0]", 4),
  ("[words, nested]", 4),
  ("words + words", 4 + 200 / 4),
  (`words + ""`, 4 + 102 / 4),
  (`"" + words`, 4 + 102 / 4),
  ("nested + items", 4 + 98),
  ("items + nested", 4 + 2),
  ("nested == nested", 4 + 200 / 4),
  ("nested != items", 4 + 100 / 4),
  ("1 == nested", 4),
  ("words == words", 4 + 100 / 4),
  ("words < words", 4 + 100 / 4),
  ("words <= words", 4 + 100 / 4),
  ("words > words", 4 + 100 / 4),
  ("words >= words", 4 + 100 / 4),
  ("1 + 2 - 3 * 4 / 5 % 6", 12),
  ("idle(nested)", 6),
  ("start(idle, nested)", 4 + 8),
  ("run(task, 0, 999)", 5),
  ("run(task, 30, 999)", 5 + 30),
  ("variables(task)", 3 + 4 * 5),
  ("output(pupil)", 3 + 100 / 4),
  ("name(pupil)", 3),
  ("answer(pupil)", 3),
  ("status(task)", 3),
  ("problem(task)", 3),
  ("steps(task)", 3),
  ("memory(task)", 3),
  ("line(task)", 3),
  ("discard(task)", 3),
  ("my_steps()", 2),
  ("random(1_000_000)", 3),
]

test "each expression costs what the language's description says" {
  for (expression, steps) in prices {
    expect (expression, price("let x = {expression}")) == (expression, steps)
  }
}

test price {
  "push(items, nested)"       => 2
  "pop(nested)"               => 2
  "nested[0][1] = words"      => 4
  "words = nested"            => 2
  "for c in words \{ break }" => 6
}

test "no operator or builtin is left out of the prices" {
  listed = prices.map(((expression, _)) => expression).join("\n") + "push( pop("
  expect Operator.all.all(operator => listed.contains(" {operator.symbol} "))
  expect Service.all.all(service => listed.contains("{service.name}("))
  expect Primitive.all.all(primitive => listed.contains("{primitive.name}("))
}

test "asking for the output of a task that isn't a pupil's takes one step" with scenarios {
  with_command(() => {
    write_file(
      "ani.gil",
      `
        fn idle() {}
        fn peek() { output(start(idle)) }
        fn cost() {
          let t = start(peek)
          run(t, 1000, 1000)
          return [steps(t), problem(t)]
        }
        print(cost())
        print(cost())
        `,
    )
    expect run_command("ani.gil") == CommandResult {
      stdout: `
        == Pupil ani ==
        | [11, "only a pupil's task has a name and an output of its own"]
        | [11, "only a pupil's task has a name and an output of its own"]
        done

        Pupil           Result        Steps  Peak cells
        ani             done             82         145
        (whole lesson)  done            197         209
        (allowed)               100,000,000   4,000,000

        `,
    }
  })
}

test "starting a child and waking it are paid for from the owner's allowance" with scenarios {
  with_command(() => {
    write_file(
      "ani.gil",
      `
        fn spin() { while true {} }
        fn middle() {
          let child = start(spin)
          print("child", run(child, 100, 99), steps(child))
        }
        let task = start(middle)
        print("outer", run(task, 116, 999), steps(task), line(task), memory(task))
        print("outer", run(task, 999, 999), steps(task), memory(task))
        `,
    )
    expect run_command("ani.gil") == CommandResult {
      stdout: `
        == Pupil ani ==
        | outer needs steps 116 4 72
        | child needs steps 100
        | outer done 125 36
        done

        Pupil           Result        Steps  Peak cells
        ani             done            167         114
        (whole lesson)  done            282         178
        (allowed)               100,000,000   4,000,000

        `,
    }
  })
}
