#!/bin/sh
# Tries the built program, $PROGRAM, on files that a simulated disk doesn't have.
set -e

expect_line() {
  grep -qxF -- "$1" report || { echo "expected the line '$1' in:"; cat report; exit 1; }
}

mkdir class class/folder.gil
echo 'print("Halo")' > class/ani.gil
mkfifo class/pipe.gil
echo 'print("secret")' > outside
ln -s ../outside class/link.gil
head -c 1000001 /dev/zero | tr '\0' ' ' > class/huge.gil

"$PROGRAM" class > report
expect_line 'failed: the file has more than 800,000 bytes; see --memory'

"$PROGRAM" class --memory 5000000 > report
expect_line '| Halo'
expect_line 'failed: the file has more than 1,000,000 bytes'
test "$(grep -c "^failed: can't read" report)" = 3
if grep -q secret report; then echo "a pupil's link was followed"; exit 1; fi

"$PROGRAM" class/pipe.gil class/ani.gil > report
expect_line '| Halo'

# The teacher may name a link to a file, and give the policy and the checks through pipes.
ln -s class/ani.gil linked.gil
echo 'program prints "Halo"' | {
  echo 'run(pupils[0], 99, 99)' | "$PROGRAM" linked.gil --policy /dev/stdin --checks /dev/fd/3
} 3<&0 > report
expect_line 'check 1, program: passed by 1 of 1'

# A pattern names whatever the pupils left in the folder.
mkdir links
cp class/ani.gil links
ln -s nowhere links/broken.gil
ln -s loop.gil links/loop.gil
"$PROGRAM" links/*.gil > report
expect_line '| Halo'
test "$(grep -c "^failed: can't read" report)" = 2

# So does one for the pupils' own folders.
mkdir folders folders/ani
cp class/ani.gil folders/ani/main.gil
ln -s budi folders/budi
ln -s "$(printf '%0300d' 0)" folders/citra
"$PROGRAM" folders/* > report
expect_line '| Halo'
grep -q "^failed: can't read folders/budi: " report
grep -q "^failed: can't read folders/citra: " report

# The shell turns a pupil's file into an option, unless the pattern comes after `--`.
mkdir names
echo 'program prints "Halo"' > checks
(
  cd names
  ln -s ../class/ani.gil ani.gil
  echo 'program == 1' > .k.gil
  touch ./--checks=.k.gil
  code=0
  "$PROGRAM" --checks ../checks *.gil > ../report 2> ../errors || code=$?
  test "$code" = 2
  test ! -s ../report
  grep -qF -- --checks=.k.gil ../errors
  "$PROGRAM" --checks=../checks -- *.gil > ../report 2> ../errors
)
expect_line 'check 1, program: passed by 1 of 2'
test ! -s errors

"$PROGRAM" --help | grep -q usage
