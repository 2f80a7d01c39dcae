// How a pupil's task pays for, runs and judges its checks (rules 2, 8 and 9).
import random
import ./checks { Expected }
import ./classroom { Turn, class_of, lesson }
import ./samples

const one_by_one = `for pupil in pupils { run(pupil, 99_999, 20_000) }`

fn passes(exercise: Str, source: Text) -> List<Bool> {
  pupil = lesson(one_by_one, [source], exercise: exercise).pupils[0]
  pupil.verdicts.map(verdict => verdict == :passed)
}

test "a check calls only the pupil's own function, and the top level doesn't run" {
  policy = `fn f() { return 1 }; ` + one_by_one
  exercise = "f() == 1\nlen([]) == 0"
  result = lesson(policy, [`fn f() { return 1 }; print(1)`, "let f = 1"], exercise: exercise)
  missing =
    Verdict.not_done(:failed(Problem { line: none, message: "there is no such function" }), 0)
  expect result.pupils[0].verdicts == [:passed, missing] and result.pupils[0].output == ""
  expect result.pupils[1].verdicts == [missing, missing] and result.pupils[1].ending == :done(none)
  expect result.pupils[1].account == Account { steps: 18, cells: 33, peak_cells: 33 }
}

test "what one check printed doesn't count for the next" {
  source = `fn loud() { print("a") }; fn quiet() {}`
  expect passes("loud() prints \"a\"\nquiet() prints \"a\"\nloud() prints \"a\"", source)
    == [true, false, true]
}

test "the right output doesn't pass unless the check is done" {
  rest = each("return 1 / 0", `while true {}`, `fn f() { f() }; f()`)
  expect passes("allow 999 steps, 99 cells\nprogram prints \"a\"", `print("a"); ` + rest) == [false]
}

test "a check that's allowed too little to begin is judged, and the next one runs" {
  (allowance, lacks) = each(("0 steps, 99 cells", Resource.steps), ("99 steps, 32 cells", :memory))
  exercise = "allow {allowance}\nprogram == 1\nallow 2 steps, 34 cells\nprogram == 1"
  expect lesson(one_by_one, ["return 1"], exercise: exercise).pupils[0].verdicts
    == [:not_done(:unfinished(lacks, 1), 0), :passed]
}

test "a check that ends on its pupil's last step is judged" {
  policy = `print(run(pupils[0], 11, 99), answer(pupils[0]))`
  result = lesson(policy, ["return 1"], exercise: "program == 1")
  expect result.teacher.output == "done nothing\n" and result.pupils[0].verdicts == [:passed]
}

test "a check that runs out together with its pupil is only paused" {
  (source, together, more) =
    each((`while true {}`, "109, 999", "110, 999"), (`fn f() { f() }; f()`, "999, 83", "999, 84"))

  exercise = "allow 100 steps, 50 cells\nprogram == 1"
  expect lesson("run(pupils[0], {together})", [source], exercise: exercise).pupils[0].verdicts == []
  expect lesson("run(pupils[0], {more})", [source], exercise: exercise).pupils[0].verdicts.size == 1
}

test "a pupil with no room for a check waits for it, and pays only once" {
  policy = `
    let p = pupils[0]
    for cells in [65, 65, 66, 67] { print(run(p, 99, cells), steps(p), memory(p), line(p)) }
    `
  expect lesson(policy, ["return 1"], exercise: "program == 1").teacher.output.lines() == [
    "needs memory 9 33 nothing",
    "needs memory 9 33 nothing",
    "needs memory 10 66 1",
    "done 11 33 nothing",
  ]

  expect lesson("run(pupils[0], 99, 65)", [""], exercise: "program == 1").pupils[0].ending
    == :unfinished(:memory, none)
}

test "a judged check's tasks are freed, but what they printed stays charged" {
  source = `fn f() { print("12345678"); while true {} }; run(start(f), 9999, 999)`
  exercise = "allow 99 steps, 999 cells\nprogram == 1"
  pupil = lesson(one_by_one, [source], exercise: exercise).pupils[0]
  expect pupil.output == "12345678\n" and pupil.account.cells == 35 and pupil.account.steps == 108
}

test "a policy pays to wake the check under way, and to list its variables" {
  (statement, price) = each(("run(p, 0, 999)", 5 + 1), ("variables(p)", 3 + 4 * 3))
  policy = "let p = pupils[0]; run(p, 9, 999); let before = my_steps()\n"
    + "{statement}; print(my_steps() - before - 2, variables(p))"
  expect lesson(policy, [`fn f(a, b, c) {}`], exercise: "f(1, 2, 3) == 1").teacher.output
    == "{price} " + `[["a", 1], ["b", 2], ["c", 3]]` + "\n"
}

test "each check rolls from the seed, however the one before it ended" {
  rest = each("return 0", "return 1 / 0", `while true {}`, "earlier()")
  source = "fn roll() \{ return random(100) }; fn earlier() \{ roll(); {rest} }; return roll()"
  exercise = "allow 999 steps, 99 cells\nearlier() == 1\nroll() == 71\nprogram == 71"
  expect passes(exercise, source) == [false, true, true]
}

test "a check shares its dice with its tasks, and keeps its place in them when it's paused" {
  source = `fn roll() { print(random(100)) }; roll(); run(start(roll), 99, 99); roll()`
  policy = `while run(pupils[0], 1, 999) != "done" { random(6) }`
  result = lesson(policy, [source], exercise: `program prints "71\n94\n86"`)
  expect result.pupils[0].verdicts == [:passed]
}

// The helper's steps, storage and ending are its check's answer, and so show in the verdict.
test "no builtin, used rightly or wrongly, fares differently after another check" {
  service = each(Service.all)
  first = each("task", "idle", "6")
  count = max(service.arguments.least(), Int(service.arguments is :at_least(_)))
  arguments = [first, "99", "99"].first_items(count)
  source = `
    fn idle() {}
    fn helper() { let task = start(idle); return CALL }
    fn probe() {
      let t = start(helper)
      if run(t, 999, 999) == "done" { return [steps(t), memory(t), answer(t)] }
      return [steps(t), memory(t), problem(t)]
    }
    fn busy() { for i in 0..50 { print(start(idle), random(100)) } }
    `.replace("CALL", "{service.name}({arguments.join(", ")})")
  exercise = "probe() == 0\nbusy() == nothing\nprobe() == 0"
  verdicts = lesson(one_by_one, [source], exercise: exercise).pupils[0].verdicts
  expect verdicts[1] == :passed and verdicts[2] == verdicts[0]
}

// A check, and how its call fares when a program runs it as a task, with no checks and no pauses.
data Trial { check: Check, verdict: Verdict, output: Text, steps: Int }

fn trial(source: Str, name: Str, n: Int, allowance: Allowance) -> Trial {
  driver = "let t = start({name}, {n}, [1]); run(t, {allowance.steps}, {allowance.cells}); "
  roomy = Allowance { steps: allowance.steps + 30, cells: allowance.cells + 200 }
  var machine = Machine.new(driver + `while true {}; ` + source, [], roomy)
  machine.run(roomy)

  task = machine.tasks.at(machine.tasks.at(machine.teacher()).children.keys()[0])
  output = machine.seats[0].output
  steps = task.account.steps
  expected: Expected = if n % 2 == 0 and not output.is_empty() {
    :prints(output.trim_suffix("\n"))
  } else if task.life is :done(answer) {
    :answer(answer)
  } else {
    :answer(:nothing)
  }

  verdict: Verdict = match task.life {
    :unfinished(computation) =>
      :not_done(:unfinished(task.lacks, computation.line(machine.functions)), steps)
    :failed(problem) => :not_done(:failed(problem), steps)
    else => :passed
  }

  arguments: List<Value> = [:number(n), Value.of_list([:number(1)])]
  Trial {
    check: Check { subject: :call(name, arguments), expected, allowance },
    verdict,
    output,
    steps,
  }
}

fn trials(seed: Int) -> List<Trial> {
  source = samples.program(seed)
  var rng = random.new(seed)
  List.filled_by(6, n => {
    allowance = Allowance { steps: rng.below(600), cells: rng.below(500) }
    trial(source, "f{rng.below(5)}", n, allowance)
  })
}

// The pupil's turns and the lesson itself are both cut short, of steps and of storage.
test "a check fares as its call would alone, and its pupil pays for all of it" (
  seeds: [Int; 2],
  turn: Turn,
) {
  policy = `
    let cells = 0
    while status(pupils[1]) != "done" {
      cells = cells + 1 + TURN % 30
      run(pupils[0], 9, 2000)
      run(pupils[1], TURN, cells)
    }
    `.replace("TURN", "{turn}")
  alone = trials(seeds[1])
  class = class_of(seeds.map(samples.program))
  var machine = Machine.new(policy, class, whole, checks: alone.map(one => one.check))
  var rng = random.new(seeds[0])
  for _ in 0..40 {
    held = machine.tasks.at(machine.teacher()).account.cells
    machine.run(Allowance { steps: rng.below(200), cells: held + rng.below(60) })
    machine.audit()
  }

  machine.run(Allowance { steps: 1_000_000, cells: 100_000 })
  result = machine.into_lesson(whole)
  pupil = result.pupils[1]
  expect pupil.ending == :done(none) and pupil.verdicts == alone.map(one => one.verdict)
  expect pupil.output == alone.map(one => one.output).join("")
  expect pupil.account.steps == alone.sum(one => 9 + one.steps)
  expect result.teacher.account.steps > result.pupils.sum(outcome => outcome.account.steps)
}

test "the random checks end in every way" {
  var seen = Set<Text>()
  for seed in 0..40 {
    for one in trials(seed) {
      seen.add(match (one.verdict, one.check.expected) {
        (:not_done(:unfinished(lacks, _), _), _) => lacks.name
        (:not_done(_, _), _) => "failed"
        (_, :answer(_)) => "answered"
        (_, :prints(_)) => "printed"
      })
    }
  }

  expect seen == Set.of(["steps", "memory", "failed", "answered", "printed"])
}
