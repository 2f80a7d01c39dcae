#!/bin/sh
# Checks the real memory of the built program, $PROGRAM, which no count of cells can show. GNU time
# gives its peak resident size. Unlike its address space, that hardly depends on the machine.
set -e

# lesson WHAT MB LINE ARGUMENT...: the lesson has to report that line, in under that many megabytes.
lesson() {
  what=$1 limit=$2 line=$3
  shift 3
  /usr/bin/time -f %M -o peak "$PROGRAM" "$@" > report && grep -qxF -- "$line" report \
    || { echo "$what: expected a finished lesson with the line '$line':"; tail report; exit 1; }
  megabytes=$(($(cat peak) / 1000))
  echo "$what: $megabytes MB, which has to be under $limit"
  test "$megabytes" -lt "$limit"
}

# class FOLDER COUNT BYTES: an honest pupil, among files that have an operation for each byte.
class() {
  mkdir "$1"
  echo 'print("Halo")' > "$1/ani.gil"
  { printf 'return '; head -c $(($3 - 8)) /dev/zero | tr '\0' -; printf 1; } > "$1/dense"
  for n in $(seq "$2"); do ln "$1/dense" "$1/$n.gil"; done
}

class forty 40 1000000
lesson 'forty large files' 30 '| Halo' forty --memory 10000
class thousand 1000 1000000
lesson 'a thousand large files' 100 '| Halo' thousand --memory 100000
lesson 'the same, each by its name' 100 '| Halo' thousand/*.gil --memory 100000

truncate -s 100G vast.gil
lesson 'a file larger than the machine' 30 '| Halo' vast.gil forty/ani.gil
rm vast.gil
