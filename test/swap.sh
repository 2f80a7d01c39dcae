#!/bin/sh
# Runs the built program, $PROGRAM, while a pupil keeps swapping their file with a named pipe.
set -e

if ! command -v python3 > /dev/null; then
  echo "python3 isn't installed, and a shell can't swap files fast enough" > "$SKIP_FILE"
  exit 0
fi

echo 'print("Halo")' > ani.gil
touch file budi.gil
mkfifo pipe

python3 - <<'END' &
import os, time
deadline = time.time() + 60
while time.time() < deadline:
    for kind in "pipe", "file":
        os.link(kind, "next")
        os.rename("next", "budi.gil")
END
trap "kill $! 2> /dev/null || true" EXIT

for run in $(seq 200); do
  timeout 10 "$PROGRAM" ani.gil budi.gil > report || { echo "run $run ended with $?"; exit 1; }
  grep -qx '| Halo' report
done
