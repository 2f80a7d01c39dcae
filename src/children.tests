// How an owner runs, inspects and pays for its children (rules 2, 3 and 4), in fixed cases.
import ./classroom { lesson, transcript, transcript_of }
import ./machine { Outcome }
import ./meter { Allowance, Resource }
import ./value { Excerpt, Value }

test "an owner gets an answer or a paused task, which it can resume" {
  source = `
    fn total(n) { let sum = 0; for i in 0..n { sum = sum + i }; return sum }
    let task = start(total, 100)
    print(status(task), run(task, 50, 100))
    print(run(task, 5000, 100), answer(task), run(task, 5, 0))
    `
  expect transcript(source) == "needs steps needs steps\ndone 4950 done\n"
}

test "a task that needs memory goes on when it's given more" {
  source = `
    fn fill() { let a = []; for i in 0..100 { push(a, i) }; return len(a) }
    let task = start(fill)
    print(run(task, 5000, 80), run(task, 5000, 80), run(task, 5000, 0))
    print(run(task, 5000, 200), answer(task))
    `
  expect transcript(source) == "needs memory needs memory needs memory\ndone 100\n"
}

test "a child's mistake ends only the child" {
  source = `fn bad() { print("a"); return 1 / 0 }; print(run(start(bad), 99, 99))`
  expect transcript(source) == "a\nfailed\n"
}

test "a child can't be given more than its owner has" {
  expect transcript(`fn f() { while true {} }; run(start(f), 9223372036854775807, 99); print(1)`)
    == "needs steps"
  expect transcript(`fn f() { f() }; run(start(f), 999999, 9223372036854775807); print(1)`)
    == "needs memory"
  expect transcript(`fn f() { run(start(f), 999999, 999999) }; f()`) == "needs memory"
}

test "a child that asks for more than its owner has doesn't stop the owner" {
  source = `
    fn greedy() { let a = [0]; for i in 0..4 { a = [a, a] }; return [{many}] }
    print(run(start(greedy), 999, 300))
    `.replace("\{many}", "a, ".repeat(100))
  expect transcript(source, Allowance { steps: 9999, cells: 500 }) == "needs memory\n"
}

test "discarding or finishing a task frees its descendants, but not what they printed" {
  source = `
    fn leaf(word) { if word != "" { print(word) } }
    fn branch(word, stays) { run(start(leaf, word), 99, 99); while stays {} }
    for i in 0..500 {
      let task = start(branch, WORD, i % 2 == 0)
      run(task, 99, 999)
      discard(task)
    }
    `
  small = Allowance { steps: 999_999, cells: 200 }
  expect transcript(source.replace("WORD", `""`), small) == ""
  expect transcript(source.replace("WORD", `"a"`), small).ends_with("a\nneeds memory")
}

test "mistakes with tasks" {
  not_mine = "that task was discarded, or belongs to another program"
  (source, expected) = each(
    (`run(1, 1, 1)`, "expected a task, but got a number"),
    (`run(t, -1, 1)`, "an allowance can't be negative"),
    (`run(t, 1, -1)`, "an allowance can't be negative"),
    (`start(f, 1)`, "the function takes 0 arguments, but got 1"),
    (`answer(t)`, "the task has no answer, as it isn't done"),
    (`discard(t); start(f); status(t)`, not_mine),
    (`fn g(other) { discard(other) }; print(run(start(g, t), 99, 99), t)`, "failed <task>\n"),
  )

  expect transcript(`fn f() {}; let t = start(f); ` + source) == expected
}

test "an owner can look inside a paused task" {
  source = `
    fn count(word) {
      if true { let gone = 0 }
      for i in 0..9 {
        while i == 3 {}
      }
    }
    let task = start(count, "hi")
    run(task, 100, 99)
    print(steps(task), memory(task), line(task), variables(task), problem(task))
    `
  expect transcript(source) == `100 39 4 [["word", "hi"], ["i", 3]] nothing` + "\n"
}

test "an argument that's passed many times over is only listed while there's room" {
  source = `
    fn spin(a, b, c, d) { let n = 7; while true {} }
    fn share() { let items = []; for i in 0..5000 { push(items, i) }; spin(items, items, items, 1) }
    let task = start(share)
    run(task, 99999, 9999)
    let seen = variables(task)
    print(memory(task), len(seen[0][1]), len(seen[1][1]), seen[2], seen[3], seen[4])
    `
  expect transcript(source) == `5041 5000 5000 ["c", "<large>"] ["d", 1] ["n", 7]` + "\n"
}

test "an owner can see where and why a task failed" {
  source = `
    fn bad() {
      return [][0]
    }
    let task = start(bad)
    run(task, 100, 99)
    print(steps(task), memory(task), line(task), variables(task), problem(task))
    `
  expect transcript(source) == "3 32 2 [] there is no position 0 in a list of length 0\n"
}

test "a task that needs exactly its allowance finishes" {
  source = `fn f() { return 1 + 2 }; let t = start(f); print(run(t, STEPS, 99), steps(t))`
  expect transcript(source.replace("STEPS", "4")) == "done 4\n"
  expect transcript(source.replace("STEPS", "3")) == "needs steps 3\n"
  expect transcript(source.replace("STEPS", "0")) == "needs steps 0\n"
}

test "a child's steps count as its owner's" {
  source = `
    fn spin() { while true {} }
    fn cost(allowed) { let before = my_steps(); run(start(spin), allowed, 99); return my_steps() - before }
    print(cost(500) - cost(0))
    `
  expect transcript(source) == "500\n"
}

// `middle` takes 15 steps before its child takes any, and then gives the child 100.
test "when allowances run out together, the outer owner gets control first" {
  source = `
    fn spin() { while true {} }
    fn middle() { let child = start(spin); return [run(child, 100, 99), steps(child)] }
    let task = start(middle)
    print(run(task, 115, 999), memory(task))
    print(run(task, 999, 999), answer(task))
    `

  // The task still holds the three arguments of its `run`, so that hasn't returned. It has 37
  // cells, and its child has 34 in the middle of a test of its loop.
  expect transcript(source) == "needs steps 71\ndone [\"needs steps\", 100]\n"
}

test "each pupil has their own output, which includes their children's" {
  policy = `
    for pupil in pupils {
      print(name(pupil), run(pupil, 200, 200), [output(pupil)], line(pupil))
    }
    discard(pupils[0])
    name(start(idle))
    fn idle() {}
    `
  result = lesson(policy, [
    `fn f() { print("child") }; print("a"); run(start(f), 99, 99); return 7`,
    `print("b"); while true {}`,
    "print(1)\nprint(",
  ])

  expect transcript_of(result.teacher) == `
    p0 done ["a\nchild\n"] nothing
    p1 needs steps ["b\n"] 1
    p2 failed [""] 2
    only a pupil's task has a name and an output of its own
    `
  expect result.pupils.map(transcript_of)
    == ["a\nchild\n", "b\nneeds steps", "expected a value, but found the end of the file"]
  expect result.pupils[0].ending == :done(Excerpt { text: "7", is_cut: false })
  expect result.pupils[1].account.steps == 200
}

test "a huge name in a pupil's syntax error doesn't cost the policy that asks about it" {
  result = lesson(`print(len(problem(pupils[0])))`, ["x".repeat(900_000) + " = 1"])
  expect transcript_of(result.teacher) == "200\n"
}

test "a lesson that runs out still accounts for its pupils" {
  result =
    lesson(`run(pupils[0], 999, 99)`, [`while true {}`, ""], Allowance { steps: 100, cells: 999 })
  expect transcript_of(result.teacher) == "needs steps" and result.teacher.account.steps == 100
  expect result.pupils.map(pupil => pupil.account.steps) == [94, 0]
}

test "a pupil who is paused along with the lesson lacks what the lesson ran out of" {
  (source, lacks) = each((`fn f() { f() }; f()`, Resource.memory), (`while true {}`, :steps))
  policy =
    `run(pupils[0], 9, EARLIER); run(pupils[0], 9999, 9999)`.replace("EARLIER", each("0", "99"))
  result = lesson(policy, [source], Allowance { steps: 999, cells: 200 })
  expect result.teacher.ending == :unfinished(lacks, 1)
  expect result.pupils[0].ending == :unfinished(lacks, 1)
}

test "a policy can try a function that a pupil gives as their answer" {
  policy = `
    run(pupils[0], 99, 99)
    let trial = start(answer(pupils[0]), 6)
    print(run(trial, 99, 99), answer(trial))
    `
  expect lesson(policy, [`fn square(n) { return n * n }; return square`]).teacher.output
    == "done 36\n"
}

// The task holds 37 cells of its own while it runs its child.
test "when storage runs out together, the outer owner gets control first" {
  source = `
    fn hoard() { hoard() }
    fn middle() { let child = start(hoard); return run(child, 999, 100) }
    let task = start(middle)
    print(run(task, 999, LIMIT))
    print(run(task, 999, 999), answer(task))
    `
  expect transcript(source.replace("LIMIT", "137")) == "needs memory\ndone needs memory\n"
  expect transcript(source.replace("LIMIT", "138")) == "done\ndone needs memory\n"
}

test "whoever wakes nested tasks pays for their depth" {
  source = `
    fn nest(n) { if n > 0 { run(start(nest, n - 1), 99999, 99999) }; while true {} }
    fn cost(depth) {
      let task = start(nest, depth)
      run(task, 20000, 99999)
      let before = my_steps()
      run(task, 0, 99999)
      return my_steps() - before
    }
    print(cost(400) - cost(0))
    `
  expect transcript(source) == "400\n"
}

// The storage that an outcome's answer still takes.
fn Outcome.answer_cells(self) -> Int {
  if @ending is :done(some(answer)) { Value.of_text(answer.text).cells() } else { 0 }
}

test "the answers of discarded pupils don't pile up beyond the lesson's storage" {
  source = `let a = [0]; for i in 0..14 { a = [a, a] }; return a`
  policy = `for pupil in pupils { run(pupil, 999, 199_000); discard(pupil) }`
  result = lesson(policy, List.filled(9, source), Allowance { steps: 9999, cells: 200_000 })
  expect result.pupils.all(pupil => pupil.ending is :done(_))
  expect result.pupils.sum(pupil => pupil.answer_cells()) <= 200_000
}
