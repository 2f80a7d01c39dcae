# Dewi's recursion has no base case.
fn factorial(n) {
  return n * factorial(n - 1)
}

print(factorial(5))
