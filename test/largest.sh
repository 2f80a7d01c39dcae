#!/bin/sh
# Runs the built program, $PROGRAM, on the largest files and the default allowances.
set -e

expect_row() {
  grep -Eq "^$1 +$2 " report || { echo "expected $1 to be '$2':"; tail -n 60 report; exit 1; }
}

repeat() { yes -- "$1" | head -n "$2" | tr -d '\n'; }

# Each of these has the whole lesson to itself.
alone() {
  "$PROGRAM" "$1.gil" > report
  expect_row "$1" "$2"
}

{ printf 'return '; repeat - 999992; printf 1; } > longest.gil
alone longest done
{ printf 'while true {'; repeat 'break;' 160000; echo '}'; } > breaks.gil
alone breaks done
{ printf 'return '; repeat '[' 199; repeat ']' 199; } > nested.gil
alone nested done
{ printf 'return '; repeat '[' 999000; } > too_nested.gil
alone too_nested failed
{ printf 'let a = [0]; for i in 0..199 { a = [a] }; a'; repeat '[0]' 199; echo ' = 1'; } > path.gil
alone path done
{ printf 'let len = 0; let text = 0; while true { let n = '; repeat 'len(text(' 99; printf 1
  repeat '))' 99; echo ' }'; } > named_alike.gil
alone named_alike 'out of steps'
{ printf 'fn f() {}; let len = f;'; repeat 'len();' 166000; } > calls.gil
alone calls done
echo 'let a = []; for i in 0..600000 { a = [a] }; if a == a { return a }' > deep_list.gil
alone deep_list done
echo 'fn f() { f() }; f()' > recursion.gil
alone recursion 'out of memory'
echo 'fn f() { run(start(f), 99999999, 99999999) }; f()' > descendants.gil
alone descendants 'out of memory'
echo 'while true { print("aku") }' > chatter.gil
alone chatter 'out of memory'
echo 'while true { let n = random(1_000_000); if n < 0 or n > 999_999 { break } }' > roller.gil
alone roller 'out of steps'
{ printf 'let s = "x"; for i in 0..20 { s = s + s }; print('; repeat 's,' 2000; echo ')'; } > wide.gil
alone wide 'out of memory'

# An answer that doubles is far larger than the steps that made it, and only its start is shown.
echo 'let a = [0]; for i in 0..36 { a = [a, a] }; return a' > doubled.gil
timeout 5 "$PROGRAM" doubled.gil --steps 1000 --memory 1000000000000 --show 42 > report || true
expect_row doubled done
grep -Eq '^done, with the answer \[{37}0\], \[\.\.\. ' report

# One pupil does their exercise among forty endless loops and all of the above.
for n in $(seq 40); do echo 'while true {}' > "loop$n.gil"; done
echo 'let sum = 0; for i in 0..100001 { sum = sum + i }; print(sum)' > ani.gil
"$PROGRAM" . > report
grep -qx '| 5000050000' report
expect_row ani done
test "$(grep -Ec '^loop[0-9]+ +out of steps ' report)" = 40

# A policy prints the variables of forty pupils who each pass one long list as 1,000 arguments.
mkdir sharers
{
  echo "fn spin($(seq 1000 | sed 's/^/a/' | paste -sd, -)) { while true {} }"
  echo "let a = []; for i in 0..5000 { push(a, i) }; spin($(repeat a, 1000))"
} > sharer
for n in $(seq 40); do cp sharer "sharers/$n.gil"; done
echo 'for pupil in pupils { run(pupil, 99999, 10000); print(variables(pupil)) }' > inspector
"$PROGRAM" sharers --policy inspector > report
expect_row '\(whole lesson\)' done

# The checks may have a million bytes, whether their lists are long or deep.
mkdir echoes
for n in $(seq 40); do echo 'fn f(a) { return a }' > "echoes/$n.gil"; done
echo 'for pupil in pupils { run(pupil, lesson_steps, lesson_memory) }' > generous
long() { printf '['; repeat 0, 249989; printf ']'; }
deep() { repeat '[' 249990; repeat ']' 249990; }
for list in long deep; do
  { printf 'allow 9 steps, 999_999 cells\nf( '; $list; printf ' ) == '; $list; echo; } > checks
  echo >> checks
  test "$(wc -c < checks)" = 1000000
  "$PROGRAM" echoes --checks checks --policy generous --width 0 > report
  grep -q '\.\.\.: passed by 40 of 40$' report
done

echo >> checks
code=0
"$PROGRAM" echoes --checks checks > report 2> errors || code=$?
test "$code" = 2

# A policy keeps waking a pupil who has no room for a check's 100,000 arguments.
echo "fn f($(seq 100000 | sed 's/^/a/' | paste -sd, -)) {}" > crowded.gil
echo "f($(repeat 0, 100000)) == nothing" > checks
echo 'for i in 0..1_000_000 { run(pupils[0], 9, 999) }' > insistent
timeout 20 "$PROGRAM" crowded.gil --checks checks --policy insistent > report
expect_row crowded 'out of memory'
