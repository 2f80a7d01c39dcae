# Gives short turns first and longer ones later, so that quick programs finish early. Then it says
# where each pupil who is still going has got to.

# The teacher pays for what's printed, and one pupil's line mustn't crowd out the others'.
fn glimpse(pupil) {
  let shown = ""
  for c in text(variables(pupil)) {
    if len(shown) == 200 { return shown + "..." }
    shown = shown + c
  }
  return shown
}

let turn = 100
for round in 1..5 {
  for pupil in pupils {
    if status(pupil) == "needs steps" {
      let result = run(pupil, turn, 10_000)
      if result != "needs steps" { print("round", round, name(pupil) + ":", result) }
    }
  }
  turn = turn * 10
}

for pupil in pupils {
  if status(pupil) == "needs steps" {
    print(name(pupil), "is stuck at line", line(pupil), "with", glimpse(pupil))
  }
}
