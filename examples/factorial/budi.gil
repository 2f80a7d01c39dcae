# Budi's loop stops one short.
fn factorial(n) {
  let hasil = 1
  for i in 1..n { hasil = hasil * i }
  return hasil
}

print(factorial(5))
