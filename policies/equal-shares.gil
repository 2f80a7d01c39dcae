# The policy that's used when no other is given. Pupils take turns, and each gets an equal share of
# the lesson's steps and storage, whatever the others do.

fn larger(a, b) {
  if a > b { return a }
  return b
}

fn smaller(a, b) {
  if a < b { return a }
  return b
}

# This policy needs steps and storage too, so it keeps some back.
let count = len(pupils)
let step_share = larger(lesson_steps / count - 250, 0) / 10 * 9
let memory_share = larger((lesson_memory - 100) / count - 20, 0)
let turn = 10_000

let waiting = []
for pupil in pupils { push(waiting, [pupil, step_share]) }

while len(waiting) > 0 {
  let next_round = []
  for entry in waiting {
    let pupil = entry[0]
    let left = entry[1]

    # The pupil is billed for the whole turn, since waking deeply nested tasks takes steps.
    let before = my_steps()
    let result = run(pupil, smaller(turn, left), memory_share)
    left = left - (my_steps() - before)

    if result == "needs steps" and left > 0 { push(next_round, [pupil, left]) }
  }
  waiting = next_round
}
