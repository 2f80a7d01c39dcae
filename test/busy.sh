#!/bin/sh
# Repeats each operation on very large values, through the built program, $PROGRAM. This doesn't
# know the prices. Whatever they are, a million steps take under a second if they pay for the work,
# and minutes if they don't.
set -e

many() { seq "$1" | sed "s/.*/$2/" | paste -sd, -; }

cat > setup <<END
fn hold($(many 20000 'a&')) { while true {} }
fn nest(n) { if n > 0 { run(start(nest, n - 1), 999999999, 999999999) }; while true {} }
fn give(a) { return a }
fn show(a) { return text(a) }
let words = "é"
for i in 0..21 { words = words + words }
let same = words + ""
let items = []
let equal = []
for i in 0..100000 { push(items, i); push(equal, i) }
let nested = [items]
let wide = start(hold, $(many 20000 0))
let deep = start(nest, 20000)
run(deep, 600000, 9999999)
let done = start(give, items)
run(done, 9, 9999999)
let full = start(show, items)
run(pupils[0], 9999999, 9999999)
if run(full, 99999, 100100) == "needs memory" { print("ready") }
END

echo 'let s = "x"; for i in 0..22 { s = s + s }; print(s)' > pupil.gil

# Setting up takes all but about a million of the steps. They can run out inside `idle`, so that
# shares the loop's line.
while read -r statement; do
  { cat setup; echo "while true { $statement }; fn idle(a) {}"; } > policy
  code=0
  timeout 20 "$PROGRAM" pupil.gil --policy policy --steps 3500000 --memory 20000000 --show 6 \
    > report 2> errors || code=$?
  if [ "$code" != 1 ] || ! grep -qx '| ready' report || ! grep -q '^out of steps at line 20' report
  then
    echo "expected '$statement' to run out of steps in time, but the exit code was $code:"
    cat report errors
    exit 1
  fi
done <<'END'
let x = text(items)
let x = text(nested)
let x = text(words)
let x = len(words)
let x = len(items)
let x = words[2000000]
let x = items[99999]
let x = words + "a"
let x = "a" + words
let x = items + [1]
let x = [1] + items
let x = items == equal
let x = nested != [equal]
let x = words == same
let x = words < same
let x = [items, words]
let x = items; x[0] = 1; push(x, 1); pop(x)
for c in words { break }
for item in items { break }
print(items)
idle(items)
discard(start(idle, items))
run(deep, 0, 9999999)
run(wide, 1, 9999999)
run(full, 9, 100100)
variables(wide)
line(wide); memory(deep); steps(deep); status(deep); problem(deep)
answer(done)
output(pupils[0])
END
