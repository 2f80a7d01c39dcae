// A program gives the same output and steps however it's cut into slices (rule 5).
import random
import ./classroom { Turn, lesson }
import ./samples

test "a program ends the same way however its steps and storage are doled out" (seed: Int) {
  source = samples.program(seed)
  var machine = Machine.new(source, [], whole), rng = random.new(seed)
  for _ in 0..150 {
    before = machine.tasks.at(machine.teacher()).account
    steps = min(rng.below(rng.below(80) + 1), whole.steps - before.steps)
    cells = (before.cells + rng.below(rng.below(600) + 1) - 5).clamp(0, whole.cells)
    machine.run(Allowance { steps, cells })

    after = machine.tasks.at(machine.teacher()).account
    expect after.steps <= before.steps + steps and after.peak_cells <= max(before.peak_cells, cells)
    machine.audit()
  }

  spent = machine.tasks.at(machine.teacher()).account.steps
  machine.run(Allowance { steps: whole.steps - spent, cells: whole.cells })
  expect machine.into_lesson(whole) == lesson(source, [], whole)
}

// Whether a task was paused by a request that one of its descendants has no room for either.
fn Machine.has_greedy_descendant(self, id: TaskId) -> Bool {
  var last = id, least_room = Int.max_value()
  while @tasks.at(last).interrupted is some(run) {
    last = run.child
    least_room = min(least_room, run.rest.cells - @tasks.at(last).account.cells)
  }

  @tasks.at(last).wanted > least_room
}

// Gives a program one more cell each time. It needs more than its peak only while a descendant asks
// for too much, since it's whoever has the least room that runs out.
fn resume_by_cells(source: Str) {
  small = Allowance { steps: whole.steps, cells: 400 }
  unpaused = lesson(source, [], small)
  expected = unpaused.teacher.account
  var machine = Machine.new(source, [], small)
  for cells in 0..=small.cells {
    spent = machine.tasks.at(machine.teacher()).account.steps
    machine.run(Allowance { steps: small.steps - spent, cells })
    if cells >= expected.peak_cells and not machine.has_greedy_descendant(machine.teacher()) {
      expect machine.tasks.at(machine.teacher()).account == expected
    }
  }

  expect machine.into_lesson(small) == unpaused
}

test "a program that was short of storage goes on as soon as it has enough" (seed: Int) {
  resume_by_cells(samples.program(seed))
}

test "so does one whose peak is in an assignment, or whose child asks for too much" {
  resume_by_cells(`let a = [1, 2, 3]; if true { let b = 0; b = a }`)
  resume_by_cells(samples.program_without_dice(33))
}

test "pupils who take turns fare as each would alone, without pauses" (
  seeds: [Int; 3],
  turn: Turn,
) {
  sources = seeds.map(samples.program)
  in_turns = `
    for round in 0..1200 / TURN + 1 {
      for pupil in pupils {
        let left = 1200 - steps(pupil)
        if left > TURN { left = TURN }
        run(pupil, left, 2000)
      }
    }
    `.replace("TURN", "{turn}")
  together = lesson(in_turns, sources)
  expect together.teacher.ending is :done(_) and together.pupils.size == sources.size
  for at, source in sources {
    alone = lesson(`run(pupils[0], 1200, 2000)`, [source])
    expect alone.teacher.ending is :done(_)
    expect together.pupils[at] == Outcome { ..alone.pupils[0], name: "p{at}" }
  }
}

// Without this, the tests above could pass on programs that never got going.
test "the random programs end in every way, and are paused inside their children" {
  var seen = Set<Text>()
  for seed in 0..60 {
    var machine = Machine.new(samples.program(seed), [], whole)
    for _ in 0..40 {
      machine.run(Allowance { steps: 50, cells: whole.cells })
      teacher = machine.tasks.at(machine.teacher())
      if teacher.interrupted is some(run) and run.depth >= 2 { seen.add("nested") }
      seen.add(teacher.status().display())
    }
  }

  expect seen == Set.of(["nested", "done", "failed", "needs steps", "needs memory"])
}
