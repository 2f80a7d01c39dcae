// Random programs can neither overdraw a lesson (rule 3) nor stop it (rule 1).
import ./classroom { lesson }
import ./samples

test "a lesson never uses more than it's allowed, however little that is" (
  seeds: [Int; 2],
  steps: u8,
  cells: u8,
) {
  policy = `for pupil in pupils { run(pupil, 9999, 9999) }`
  allowance = Allowance { steps, cells }
  sources = seeds.map(samples.program)
  result = lesson(policy, sources, allowance) catch TooLittleStorage(storage) {
    expect cells < storage.needed and storage.needed == 105
    return
  }

  for outcome in result.pupils + [result.teacher] {
    expect outcome.account.steps <= steps and outcome.account.peak_cells <= cells
  }
}

test "a program with a slip in it never stops the lesson, wherever it's inspected" (seed: Int) {
  policy = `
    let pupil = pupils[0]
    for i in 0..200 { run(pupil, 1, 2000); variables(pupil); line(pupil); problem(pupil) }
    run(pupils[1], 9, 99)
    `
  result = lesson(policy, [samples.damaged_program(seed), `print("Halo")`])
  expect result.teacher.ending is :done(_) and result.pupils[1].output == "Halo\n"
}
