# Citra runs a task of her own in slices, and looks at it between them.
fn total(n) {
  let sum = 0
  for i in 0..n { sum = sum + i }
  return sum
}

let task = start(total, 25)
while run(task, 60, 100) == "needs steps" {
  print(steps(task), "steps:", variables(task))
}
return answer(task)
