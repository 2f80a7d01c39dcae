#!/bin/sh
# Checks the real memory of the built program, $PROGRAM, which no count of cells can show. GNU time
# gives its peak resident size. Unlike its address space, that hardly depends on the machine.
set -e

# lesson WHAT MB LINE ARGUMENT...: the lesson has to report that line, in under that many megabytes.
lesson() {
  what=$1 limit=$2 line=$3
  shift 3
  /usr/bin/time -f %M -o peak "$PROGRAM" "$@" > report && grep -qxF -- "$line" report \
    || { echo "$what: expected a finished lesson with the line '$line':"; tail report; exit 1; }
  megabytes=$(($(cat peak) / 1000))
  echo "$what: $megabytes MB, which has to be under $limit"
  test "$megabytes" -lt "$limit"
}

# class FOLDER COUNT BYTES: an honest pupil, among files that have an operation for each byte.
class() {
  mkdir "$1"
  echo 'print("Halo")' > "$1/ani.gil"
  { printf 'return '; head -c $(($3 - 8)) /dev/zero | tr '\0' -; printf 1; } > "$1/dense"
  for n in $(seq "$2"); do ln "$1/dense" "$1/$n.gil"; done
}

class forty 40 1000000
lesson 'forty large files' 30 '| Halo' forty --memory 10000
class thousand 1000 1000000
lesson 'a thousand large files' 100 '| Halo' thousand --memory 100000
lesson 'the same, each by its name' 100 '| Halo' thousand/*.gil --memory 100000

truncate -s 100G vast.gil
lesson 'a file larger than the machine' 30 '| Halo' vast.gil forty/ani.gil
rm vast.gil

# Each of these programs lets go of storage again and again, and keeps whatever once held it.
echo 'run(pupils[0], 70_000_000, 60_000)' > turns
cat > budi.gil <<'END'
fn deep(n) { if n > 0 { deep(n - 1) } }
fn dive() { deep(20000); while true {} }
for i in 0..200 { run(start(dive), 300000, 50000) }
print("all paused")
END
lesson 'paused tasks, after deep calls' 25 '| all paused' budi.gil --policy turns --memory 100000
diff - report <<'END'
== Pupil budi ==
| all paused
done

Pupil           Result        Steps  Peak cells
budi            done     60,003,210      46,643
(whole lesson)  done     60,003,219      46,684
(allowed)               100,000,000     100,000
END

# alone WHAT MB CELLS: the program on standard input has a lesson of that many cells to itself.
alone() {
  { cat; echo 'print("ok")'; } > budi.gil
  echo 'run(pupils[0], lesson_steps, lesson_memory)' > turns
  lesson "$1" "$2" '| ok' budi.gil --policy turns --memory "$3"
}

alone 'waiting owners, after deep calls' 25 100000 <<'END'
fn deep(n) { if n > 0 { deep(n - 1) } }
fn dive(n) { deep(20000); if n > 0 { run(start(dive, n - 1), 99999999, 99999) } }
dive(200)
END

alone 'paused tasks that discarded their children' 25 150000 <<'END'
fn idle() {}
fn breed() {
  let tasks = []
  for i in 0..2500 { push(tasks, start(idle)) }
  for task in tasks { discard(task) }
}
fn wait() { breed(); while true {} }
for i in 0..1000 { run(start(wait), 60000, 99999) }
END

alone 'tasks that ended with many children' 25 150000 <<'END'
fn idle() {}
fn breed() { for i in 0..2500 { start(idle) } }
for i in 0..1000 { run(start(breed), 60000, 99999) }
END

# As many lists that were always empty take 24 MB.
alone 'lists that were emptied' 45 500000 <<'END'
let all = []
for i in 0..200000 {
  let items = [0, 0, 0, 0, 0, 0, 0, 0, 0, 0, 0, 0, 0, 0, 0, 0]
  while len(items) > 0 { pop(items) }
  push(all, items)
}
END

mkdir answers
for n in $(seq 40); do
  echo 'let s = "x"; for i in 0..21 { s = s + s }; print("ok"); return s' > "answers/$n.gil"
done
echo 'for pupil in pupils { run(pupil, 999999, 900000); discard(pupil) }' > turns
lesson "discarded pupils' answers" 30 '| ok' answers --policy turns --memory 1000000

echo 'let s = "x"; for i in 0..20 { s = s + s }; return s' > budi.gil
{ echo 'allow 999999 steps, 900000 cells'; yes 'program == 1' | head -n 100; } > checks
lesson "a hundred wrong answers" 30 'done' budi.gil --checks checks --memory 1000000
test "$(grep -c 'program: gave "x' report)" = 100
