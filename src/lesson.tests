// The rules that must always hold, tried on random programs.
import random
import ./samples

const whole = Allowance { steps: 4000, cells: 2000 }

fn sample_pupil(seed: Int) -> Pupil { Pupil { name: "p", source: :text(samples.program(seed)) } }

fn recount(value: Value) -> Int {
  match value {
    :text(text) => 2 + (text.size + 7) / 8
    :list(items) => 2 + List.filled_by(items.size(), at => recount(items.at(at))).sum()
    else => 1
  }
}

// Counts a task's own storage from scratch, leaving out what it printed.
fn Task.recount(self) -> Int {
  32 + match @life {
    :unfinished(computation) => {
      computation.stack.slots.sum(slot => if slot.cells == 1 { 1 } else { recount(slot.value) })
    }
    :done(answer) => recount(answer)
    :failed(_) => 0
  }
}

// Between slices, every cell in the machine is on the account of its task and of each ancestor.
fn Machine.audit(self) {
  printed = @seats.sum(seat => seat.output.lines().sum(line => (line.size + 8) / 8))
  expect @tasks.at(@teacher()).account.cells == @tasks.values.sum(task => task.recount()) + printed
  for task in @tasks.values {
    children = task.children.map(child => @tasks.at(child).account)
    expect task.account.cells >= task.recount() + children.sum(account => account.cells)
    expect task.account.steps >= children.sum(account => account.steps)
  }
}

test "a program ends the same way however its steps and storage are doled out" (seed: Int) {
  source = samples.program(seed)
  var machine = Machine.new(source, [], whole), rng = random.new(seed)
  for _ in 0..150 {
    before = machine.tasks.at(machine.teacher()).account
    steps = min(rng.below(rng.below(80) + 1), whole.steps - before.steps)
    cells = (before.cells + rng.below(rng.below(600) + 1) - 5).clamp(0, whole.cells)
    machine.run(Allowance { steps, cells })

    after = machine.tasks.at(machine.teacher()).account
    expect after.steps <= before.steps + steps and after.peak_cells <= max(before.peak_cells, cells)
    machine.audit()
  }

  spent = machine.tasks.at(machine.teacher()).account.steps
  machine.run(Allowance { steps: whole.steps - spent, cells: whole.cells })
  expect machine.into_lesson(whole) == run_lesson(source, [], whole)
}

fn outcomes(policy: Str, pupils: [Pupil]) -> List<Outcome> {
  lesson = run_lesson(policy, pupils, Allowance { steps: 10_000_000, cells: 100_000 })
  expect lesson.teacher.ending is :done(_)
  lesson.pupils
}

type Turn = Int where 1 <= it <= 200

test "pupils who take turns fare as each would alone, without pauses" (
  seeds: [Int; 3],
  turn: Turn,
) {
  pupils = seeds.map(sample_pupil)
  in_turns = `
    for round in 0..1200 / TURN + 1 {
      for pupil in pupils {
        let left = 1200 - steps(pupil)
        if left > TURN { left = TURN }
        run(pupil, left, 2000)
      }
    }
    `.replace("TURN", "{turn}")
  alone = pupils.flat_map(pupil => outcomes(`run(pupils[0], 1200, 2000)`, [pupil]))
  expect outcomes(in_turns, pupils) == alone
}

// Without this, the tests above could pass on programs that never got going.
test "the random programs end in every way, and are paused inside their children" {
  var seen = Set<Text>()
  for seed in 0..60 {
    var machine = Machine.new(samples.program(seed), [], whole)
    for _ in 0..40 {
      machine.run(Allowance { steps: 50, cells: whole.cells })
      teacher = machine.tasks.at(machine.teacher())
      if teacher.interrupted is some(run) and run.depth >= 2 { seen.add("nested") }
      seen.add(teacher.status().display())
    }
  }

  expect seen == Set.of(["nested", "done", "failed", "needs steps", "needs memory"])
}
