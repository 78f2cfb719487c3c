#!/bin/sh
# Runs the built program, $PROGRAM, and checks which of a runner's commands `confirm` gives names to.
set -eu

# The tests' names are files, which the wrong command would empty or remove.
mkdir tests
echo 'dirty=1' > tests/p.sh
echo '[ -z "$dirty" ]' > tests/v.sh
cat tests/p.sh tests/v.sh > intact
printf '@ranbefore 1 w 5 %s\n' 'start tests/p.sh' 'pass tests/p.sh' 'start tests/v.sh' 'fail tests/v.sh' > ci.log
cat > run.sh <<'END'
dirty=
say() { printf '@ranbefore 1 w 5 %s\n' "$1"; }
for t in "$@"; do
  say "start $t"
  if . "./$t"; then say "pass $t"; else say "fail $t"; fi
done
END

# `expect CODE RUNNER` takes the expected output from standard input.
expect() {
  code=0
  "$PROGRAM" confirm ci.log --test tests/v.sh --runner "$2" > output 2> errors < /dev/null || code=$?
  cat tests/p.sh tests/v.sh | diff intact -
  diff - output
  [ "$code" = "$1" ]
}

for runner in 'sh run.sh | tee out.txt' 'sh run.sh; rm -f scratch'; do
  expect 2 "$runner" < /dev/null
  grep -qF 'put "$@" where the names go' errors
done

expect 0 'sh run.sh "$@" | tee out.txt; rm -f scratch' <<END
tests/v.sh alone: 0 failed, 3 passed
from run 2 of build 1, worker w, pid 5:
  confirmed: tests/p.sh tests/v.sh
  in full: 3 failed, 0 passed
  without tests/p.sh: 0 failed, 3 passed
END
