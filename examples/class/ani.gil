# Ani lists the primes below 30.
fn is_prime(n) {
  for d in 2..n {
    if n % d == 0 { return false }
  }
  return true
}

let primes = []
for n in 2..30 {
  if is_prime(n) { push(primes, n) }
}
print("Bilangan prima:", primes)
return len(primes)
