// An audit of storage (rule 2). It counts every cell again, without the machine's own arithmetic.
// The tests of the machine's parts use it too.
import ./classroom { class_of }
import ./samples

// All that a random program gets, however it's sliced. Some need more, and run out.
const whole = Allowance { steps: 4000, cells: 2000 }

fn recount(value: Value) -> Int {
  match value {
    :text(text) => 2 + (text.size + 7) / 8
    :list(items) => 2 + List.filled_by(items.size(), at => recount(items.at(at))).sum()
    else => 1
  }
}

// Whether `part` is the value itself, or an item of it at any depth.
fn Value.contains(self, part: Value) -> Bool {
  if @equals(part) { return true }
  :list(items) = self else return false
  for at in 0..items.size() {
    if items.at(at).contains(part) { return true }
  }

  false
}

// Nobody pays for a text that's written in a program, or for the word that `run` gives.
fn Machine.is_fixed_text(self, value: Value) -> Bool {
  :text(text) = value else return false
  text.value is "done" | "failed" | "needs steps" | "needs memory"
    or @functions.any(function => function.code.any(step => step.op == :constant(value)))
}

// A value counts in full, unless it's fixed or a slot below it has paid for it in full.
fn Machine.recount_slots(self, slots: [Slot]) -> Int {
  var paid_for = List<Value>(), cells = 0
  for slot in slots {
    if slot.cells == 1
        and (paid_for.any(held => held.contains(slot.value)) or @is_fixed_text(slot.value)) {
      cells += 1
    } else {
      cells += recount(slot.value)
      paid_for.push(slot.value)
    }
  }

  cells
}

// Counts a task's own storage from scratch, leaving out what it printed.
fn Machine.recount(self, task: Task) -> Int {
  32 + match task.life {
    :unfinished(computation) => @recount_slots(computation.stack.slots)
    :marking(_) => 1
    :done(answer) => recount(answer)
    :failed(_) => 0
  }
}

// Between slices, every cell in the machine is on the account of its task and of each ancestor.
// This takes each line of output for one `print`.
fn Machine.audit(self) {
  var by_seat = @seats.map(seat => seat.output.lines().sum(line => (line.size + 8) / 8))
  for task in @tasks.values {
    own = @recount(task)
    by_seat[task.seat] += own
    children = task.children.map(child => @tasks.at(child).account)
    expect task.account.cells >= own + children.sum(account => account.cells)
    expect task.account.steps >= children.sum(account => account.steps)
    expect task.account.peak_cells >= task.account.cells
    expect not task.has_spare_memory()
    expect recount(@inspected(task).variables(@functions)) <= 10 * task.account.cells + 1000
  }

  for at, seat in @seats {
    task = @tasks.get(seat.task) else continue
    expect task.account.cells == if seat.task == @teacher() { by_seat.sum() } else { by_seat[at] }
  }
}

// A task that isn't running mustn't keep room for the slots or children that it once had.
fn Task.has_spare_memory(self) -> Bool {
  :unfinished(computation) = @life else return false
  var stack = copy computation.stack
  stack.trim() or @children.size < @most_children / 4
}

// Audits the machine after each of its first steps, so that no operation goes unseen.
fn Machine.audit_steps(edit self, count: Int) {
  for _ in 0..count {
    @run(Allowance { steps: 1, cells: whole.cells })
    @audit()
    if @tasks.at(@teacher()).life is not :unfinished(_) { return }
  }
}

// Each value that's read here is larger than a cell, and many have nothing else to hold them.
const tour = `
  fn pair(n) { return [[n, n], "x" + text(n)] }
  fn first(items) { return items[0] }
  fn rename(items) { for item in items { items = 0; item = [item] }; return items }
  fn dive(n) { if n > 0 { dive(n - 1) } }
  fn wait(items) { dive(15); while true {} }
  fn nest() { run(start(wait, pair(1)), 999, 999) }

  let grid = [pair(2), pair(3)]
  print(grid[1][0], pair(4)[0], first(pair(5)), (grid + [pair(6)])[2][0], text(grid)[0], -1)
  for row in grid { grid[0][0] = row[1][1] }
  let before = grid
  for c in grid[0][1] { for item in pair(7) { push(grid[0], [c, item]) } }
  grid[1] = rename(grid[1])
  pop(grid[0])
  print(random(6))

  let tasks = [start(pair, 8), start(first, 9), start(nest)]
  for task in tasks { print(status(task), run(task, 400, 999), problem(task), variables(task)) }
  print(answer(tasks[0])[0], steps(tasks[2]), memory(tasks[2]), line(tasks[2]), my_steps())
  for pupil in pupils { run(pupil, 99, 999); print([name(pupil), output(pupil), variables(pupil)]) }
  for i in 0..9 { push(tasks, start(nest)) }
  for task in tasks { if not false and len(tasks) > 0 { discard(task) } }
  return grid
  `

test "every operation and builtin is charged for what it leaves on the stack" {
  expect Service.all.all(service => tour.contains("{service.name}("))

  source = `fn f(a) { print(a) }; let b = [[1], 2]; run(start(f, b), 9, 99); while true {}`
  var machine = Machine.new(tour, class_of([source]), whole)
  machine.audit_steps(whole.steps)
  expect machine.into_lesson(whole).teacher.ending is :done(_)
}

test "a task gives back its spare memory before it runs a child" {
  source =
    `fn f(n) { if n > 0 { f(n - 1) } }; fn g() { while true {} }; f(50); run(start(g), 999, 99)`
  var machine = Machine.new(source, [], whole)
  machine.run(Allowance { steps: 900, cells: whole.cells })
  expect machine.tasks.at(machine.teacher()).interrupted is not none
  machine.audit()
}

test "a random program is charged for all that it holds, after every step" (seed: Int) {
  var machine = Machine.new(`run(pupils[0], 999, 1500)`, class_of([samples.program(seed)]), whole)
  machine.audit_steps(400)
}
