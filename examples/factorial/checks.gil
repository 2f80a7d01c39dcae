# Write factorial(n), and have your program print the factorial of 5.
factorial(0) == 1
factorial(5) == 120
program prints "120"

allow 500 steps, 200 cells
factorial(20) == 2_432_902_008_176_640_000
