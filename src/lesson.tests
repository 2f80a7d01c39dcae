// The rules that must always hold, tried on random programs.
import random
import ./checks { Expected }
import ./classroom { class_of, lesson }
import ./samples

const whole = Allowance { steps: 4000, cells: 2000 }

fn recount(value: Value) -> Int {
  match value {
    :text(text) => 2 + (text.size + 7) / 8
    :list(items) => 2 + List.filled_by(items.size(), at => recount(items.at(at))).sum()
    else => 1
  }
}

// Whether `part` is the value itself, or an item of it at any depth.
fn Value.contains(self, part: Value) -> Bool {
  if @equals(part) { return true }
  :list(items) = self else return false
  for at in 0..items.size() {
    if items.at(at).contains(part) { return true }
  }

  false
}

// Nobody pays for a text that's written in a program, or for the word that `run` gives.
fn Machine.is_fixed_text(self, value: Value) -> Bool {
  :text(text) = value else return false
  text.value is "done" | "failed" | "needs steps" | "needs memory"
    or @functions.any(function => function.code.any(step => step.op == :constant(value)))
}

// A value counts in full, unless it's fixed or a slot below it has paid for it in full.
fn Machine.recount_slots(self, slots: [Slot]) -> Int {
  var paid_for = List<Value>(), cells = 0
  for slot in slots {
    if slot.cells == 1
        and (paid_for.any(held => held.contains(slot.value)) or @is_fixed_text(slot.value)) {
      cells += 1
    } else {
      cells += recount(slot.value)
      paid_for.push(slot.value)
    }
  }

  cells
}

// Counts a task's own storage from scratch, leaving out what it printed.
fn Machine.recount(self, task: Task) -> Int {
  32 + match task.life {
    :unfinished(computation) => @recount_slots(computation.stack.slots)
    :marking(_) => 1
    :done(answer) => recount(answer)
    :failed(_) => 0
  }
}

// Between slices, every cell in the machine is on the account of its task and of each ancestor.
// This takes each line of output for one `print`.
fn Machine.audit(self) {
  var by_seat = @seats.map(seat => seat.output.lines().sum(line => (line.size + 8) / 8))
  for task in @tasks.values {
    own = @recount(task)
    by_seat[task.seat] += own
    children = task.children.map(child => @tasks.at(child).account)
    expect task.account.cells >= own + children.sum(account => account.cells)
    expect task.account.steps >= children.sum(account => account.steps)
    expect task.account.peak_cells >= task.account.cells
    expect not task.has_spare_memory()
    expect recount(@inspected(task).variables(@functions)) <= 10 * task.account.cells + 1000
  }

  for at, seat in @seats {
    task = @tasks.get(seat.task) else continue
    expect task.account.cells == if seat.task == @teacher() { by_seat.sum() } else { by_seat[at] }
  }
}

// A task that isn't running mustn't keep room for the slots or children that it once had.
fn Task.has_spare_memory(self) -> Bool {
  :unfinished(computation) = @life else return false
  var stack = copy computation.stack
  stack.trim() or @children.size < @most_children / 4
}

// Audits the machine after each of its first steps, so that no operation goes unseen.
fn Machine.audit_steps(edit self, count: Int) {
  for _ in 0..count {
    @run(Allowance { steps: 1, cells: whole.cells })
    @audit()
    if @tasks.at(@teacher()).life is not :unfinished(_) { return }
  }
}

// Each value that's read here is larger than a cell, and many have nothing else to hold them.
const tour = `
  fn pair(n) { return [[n, n], "x" + text(n)] }
  fn first(items) { return items[0] }
  fn rename(items) { for item in items { items = 0; item = [item] }; return items }
  fn dive(n) { if n > 0 { dive(n - 1) } }
  fn wait(items) { dive(15); while true {} }
  fn nest() { run(start(wait, pair(1)), 999, 999) }

  let grid = [pair(2), pair(3)]
  print(grid[1][0], pair(4)[0], first(pair(5)), (grid + [pair(6)])[2][0], text(grid)[0], -1)
  for row in grid { grid[0][0] = row[1][1] }
  let before = grid
  for c in grid[0][1] { for item in pair(7) { push(grid[0], [c, item]) } }
  grid[1] = rename(grid[1])
  pop(grid[0])
  print(random(6))

  let tasks = [start(pair, 8), start(first, 9), start(nest)]
  for task in tasks { print(status(task), run(task, 400, 999), problem(task), variables(task)) }
  print(answer(tasks[0])[0], steps(tasks[2]), memory(tasks[2]), line(tasks[2]), my_steps())
  for pupil in pupils { run(pupil, 99, 999); print([name(pupil), output(pupil), variables(pupil)]) }
  for i in 0..9 { push(tasks, start(nest)) }
  for task in tasks { if not false and len(tasks) > 0 { discard(task) } }
  return grid
  `

test "every operation and builtin is charged for what it leaves on the stack" {
  expect Service.all.all(service => tour.contains("{service.name}("))

  source = `fn f(a) { print(a) }; let b = [[1], 2]; run(start(f, b), 9, 99); while true {}`
  var machine = Machine.new(tour, class_of([source]), whole)
  machine.audit_steps(whole.steps)
  expect machine.into_lesson(whole).teacher.ending is :done(_)
}

test "a task gives back its spare memory before it runs a child" {
  source =
    `fn f(n) { if n > 0 { f(n - 1) } }; fn g() { while true {} }; f(50); run(start(g), 999, 99)`
  var machine = Machine.new(source, [], whole)
  machine.run(Allowance { steps: 900, cells: whole.cells })
  expect machine.tasks.at(machine.teacher()).interrupted is not none
  machine.audit()
}

test "a random program is charged for all that it holds, after every step" (seed: Int) {
  var machine = Machine.new(`run(pupils[0], 999, 1500)`, class_of([samples.program(seed)]), whole)
  machine.audit_steps(400)
}

test "a program ends the same way however its steps and storage are doled out" (seed: Int) {
  source = samples.program(seed)
  var machine = Machine.new(source, [], whole), rng = random.new(seed)
  for _ in 0..150 {
    before = machine.tasks.at(machine.teacher()).account
    steps = min(rng.below(rng.below(80) + 1), whole.steps - before.steps)
    cells = (before.cells + rng.below(rng.below(600) + 1) - 5).clamp(0, whole.cells)
    machine.run(Allowance { steps, cells })

    after = machine.tasks.at(machine.teacher()).account
    expect after.steps <= before.steps + steps and after.peak_cells <= max(before.peak_cells, cells)
    machine.audit()
  }

  spent = machine.tasks.at(machine.teacher()).account.steps
  machine.run(Allowance { steps: whole.steps - spent, cells: whole.cells })
  expect machine.into_lesson(whole) == lesson(source, [], whole)
}

// Whether a task was paused by a request that one of its descendants has no room for either.
fn Machine.has_greedy_descendant(self, id: TaskId) -> Bool {
  var last = id, least_room = Int.max_value()
  while @tasks.at(last).interrupted is some(run) {
    last = run.child
    least_room = min(least_room, run.rest.cells - @tasks.at(last).account.cells)
  }

  @tasks.at(last).wanted > least_room
}

// Gives a program one more cell each time. It needs more than its peak only while a descendant asks
// for too much, since it's whoever has the least room that runs out.
fn resume_by_cells(source: Str) {
  small = Allowance { steps: whole.steps, cells: 400 }
  unpaused = lesson(source, [], small)
  expected = unpaused.teacher.account
  var machine = Machine.new(source, [], small)
  for cells in 0..=small.cells {
    spent = machine.tasks.at(machine.teacher()).account.steps
    machine.run(Allowance { steps: small.steps - spent, cells })
    if cells >= expected.peak_cells and not machine.has_greedy_descendant(machine.teacher()) {
      expect machine.tasks.at(machine.teacher()).account == expected
    }
  }

  expect machine.into_lesson(small) == unpaused
}

test "a program that was short of storage goes on as soon as it has enough" (seed: Int) {
  resume_by_cells(samples.program(seed))
}

test "so does one whose peak is in an assignment, or whose child asks for too much" {
  resume_by_cells(`let a = [1, 2, 3]; if true { let b = 0; b = a }`)
  resume_by_cells(samples.program_without_dice(33))
}

type Turn = Int where 1 <= it <= 200

test "pupils who take turns fare as each would alone, without pauses" (
  seeds: [Int; 3],
  turn: Turn,
) {
  sources = seeds.map(samples.program)
  in_turns = `
    for round in 0..1200 / TURN + 1 {
      for pupil in pupils {
        let left = 1200 - steps(pupil)
        if left > TURN { left = TURN }
        run(pupil, left, 2000)
      }
    }
    `.replace("TURN", "{turn}")
  together = lesson(in_turns, sources)
  expect together.teacher.ending is :done(_) and together.pupils.size == sources.size
  for at, source in sources {
    alone = lesson(`run(pupils[0], 1200, 2000)`, [source])
    expect alone.teacher.ending is :done(_)
    expect together.pupils[at] == Outcome { ..alone.pupils[0], name: "p{at}" }
  }
}

test "a lesson never uses more than it's allowed, however little that is" (
  seeds: [Int; 2],
  steps: u8,
  cells: u8,
) {
  policy = `for pupil in pupils { run(pupil, 9999, 9999) }`
  allowance = Allowance { steps, cells }
  sources = seeds.map(samples.program)
  result = lesson(policy, sources, allowance) catch TooLittleStorage(storage) {
    expect cells < storage.needed and storage.needed == 105
    return
  }

  for outcome in result.pupils + [result.teacher] {
    expect outcome.account.steps <= steps and outcome.account.peak_cells <= cells
  }
}

test "a program with a slip in it never stops the lesson, wherever it's inspected" (seed: Int) {
  policy = `
    let pupil = pupils[0]
    for i in 0..200 { run(pupil, 1, 2000); variables(pupil); line(pupil); problem(pupil) }
    run(pupils[1], 9, 99)
    `
  result = lesson(policy, [samples.damaged_program(seed), `print("Halo")`])
  expect result.teacher.ending is :done(_) and result.pupils[1].output == "Halo\n"
}

// Without this, the tests above could pass on programs that never got going.
test "the random programs end in every way, and are paused inside their children" {
  var seen = Set<Text>()
  for seed in 0..60 {
    var machine = Machine.new(samples.program(seed), [], whole)
    for _ in 0..40 {
      machine.run(Allowance { steps: 50, cells: whole.cells })
      teacher = machine.tasks.at(machine.teacher())
      if teacher.interrupted is some(run) and run.depth >= 2 { seen.add("nested") }
      seen.add(teacher.status().display())
    }
  }

  expect seen == Set.of(["nested", "done", "failed", "needs steps", "needs memory"])
}

// A check, and how its call fares when a program runs it as a task, with no checks and no pauses.
data Trial { check: Check, verdict: Verdict, output: Text, steps: Int }

fn trial(source: Str, name: Str, n: Int, allowance: Allowance) -> Trial {
  driver = "let t = start({name}, {n}, [1]); run(t, {allowance.steps}, {allowance.cells}); "
  roomy = Allowance { steps: allowance.steps + 30, cells: allowance.cells + 200 }
  var machine = Machine.new(driver + `while true {}; ` + source, [], roomy)
  machine.run(roomy)

  task = machine.tasks.at(machine.tasks.at(machine.teacher()).children.keys()[0])
  output = machine.seats[0].output
  steps = task.account.steps
  expected: Expected = if n % 2 == 0 and not output.is_empty() {
    :prints(output.trim_suffix("\n"))
  } else if task.life is :done(answer) {
    :answer(answer)
  } else {
    :answer(:nothing)
  }

  verdict: Verdict = match task.life {
    :unfinished(computation) =>
      :not_done(:unfinished(task.lacks, computation.line(machine.functions)), steps)
    :failed(problem) => :not_done(:failed(problem), steps)
    else => :passed
  }

  arguments: List<Value> = [:number(n), Value.of_list([:number(1)])]
  Trial {
    check: Check { subject: :call(name, arguments), expected, allowance },
    verdict,
    output,
    steps,
  }
}

fn trials(seed: Int) -> List<Trial> {
  source = samples.program(seed)
  var rng = random.new(seed)
  List.filled_by(6, n => {
    allowance = Allowance { steps: rng.below(600), cells: rng.below(500) }
    trial(source, "f{rng.below(5)}", n, allowance)
  })
}

// The pupil's turns and the lesson itself are both cut short, of steps and of storage.
test "a check fares as its call would alone, and its pupil pays for all of it" (
  seeds: [Int; 2],
  turn: Turn,
) {
  policy = `
    let cells = 0
    while status(pupils[1]) != "done" {
      cells = cells + 1 + TURN % 30
      run(pupils[0], 9, 2000)
      run(pupils[1], TURN, cells)
    }
    `.replace("TURN", "{turn}")
  alone = trials(seeds[1])
  class = class_of(seeds.map(samples.program))
  var machine = Machine.new(policy, class, whole, checks: alone.map(one => one.check))
  var rng = random.new(seeds[0])
  for _ in 0..40 {
    held = machine.tasks.at(machine.teacher()).account.cells
    machine.run(Allowance { steps: rng.below(200), cells: held + rng.below(60) })
    machine.audit()
  }

  machine.run(Allowance { steps: 1_000_000, cells: 100_000 })
  result = machine.into_lesson(whole)
  pupil = result.pupils[1]
  expect pupil.ending == :done(none) and pupil.verdicts == alone.map(one => one.verdict)
  expect pupil.output == alone.map(one => one.output).join("")
  expect pupil.account.steps == alone.sum(one => 9 + one.steps)
  expect result.teacher.account.steps > result.pupils.sum(outcome => outcome.account.steps)
}

test "the random checks end in every way" {
  var seen = Set<Text>()
  for seed in 0..40 {
    for one in trials(seed) {
      seen.add(match (one.verdict, one.check.expected) {
        (:not_done(:unfinished(lacks, _), _), _) => lacks.name
        (:not_done(_, _), _) => "failed"
        (_, :answer(_)) => "answered"
        (_, :prints(_)) => "printed"
      })
    }
  }

  expect seen == Set.of(["steps", "memory", "failed", "answered", "printed"])
}
