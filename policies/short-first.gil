# Gives short turns first and longer ones later, so that quick programs finish early. Then it says
# where each pupil who is still going has got to.

let turn = 100
for round in 1..5 {
  for pupil in pupils {
    if status(pupil) == "needs steps" {
      let result = run(pupil, turn, 10_000)
      if result != "needs steps" { print("round", round, name(pupil) + ":", result) }
    }
  }
  turn = turn * 10
}

for pupil in pupils {
  if status(pupil) == "needs steps" {
    print(name(pupil), "is stuck at line", line(pupil), "with", variables(pupil))
  }
}
