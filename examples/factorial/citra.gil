# Citra forgot about 0.
fn factorial(n) {
  if n == 1 { return 1 }
  return n * factorial(n - 1)
}

print(factorial(5))
