#!/bin/sh
# Runs the built program, $PROGRAM, with runners that are real shell scripts, and checks what
# `confirm` prints.
set -eu

# `builds N TEST...` logs N more builds. As in src/shorthand.tests, "a!" fails, "a~" is skipped, "a?"
# has no ending, and "#" is a damaged line.
builds() {
  copies=$1
  shift
  for _ in $(seq "$copies"); do
    build=$((build + 1))
    for word in "$@"; do
      case $word in
        '#') event bo ;;
        *!) event "start ${word%?}" "fail ${word%?}" ;;
        *~) event "start ${word%?}" "skip ${word%?}" ;;
        *\?) event "start ${word%?}" ;;
        *) event "start $word" "pass $word" ;;
      esac
    done
  done
}

event() { printf "@ranbefore $build w 5 %s\n" "$@" >> ci.log; }

# `suite ARMS [AFTER]` begins a case. ARMS say what each test does, and AFTER follows every test.
suite() {
  build=0
  : > ci.log
  cat > run.sh <<END
d= p= q=
say() { printf '@ranbefore 1 w 5 %s\n' "\$1"; }
for t in "\$@"; do
  say "start \$t"; r=pass
  case \$t in $1 esac
  say "\$r \$t"
  ${2-}
done
END
}

# `expect CODE OPTION...` takes the expected output from standard input.
expect() {
  expected_code=$1 code=0
  shift
  "$PROGRAM" confirm ci.log --test v --runner 'sh run.sh' "$@" > output < /dev/null || code=$?
  diff - output
  [ "$code" = "$expected_code" ]
}

# A file's tests tie in the logs.
suite 'd) d=1;; v) [ "$d" ] && r=fail;;'
for _ in $(seq 8); do
  builds 1 a b c d e v!
  builds 1 v a b c d e
done
expect 0 <<END
v alone: 0 failed, 3 passed
from run 6 of build 1, worker w, pid 5:
  confirmed: d v
  in full: 3 failed, 0 passed
  without d: 0 failed, 3 passed
END

# It takes two tests, and one of them ran again after its cleaner.
suite 'p) p=1;; c) p=;; q) q=1;; v) [ "$p" ] && [ "$q" ] && r=fail;;'
builds 2 p c x! x p y~ q v! v!
expect 0 --tries 2 <<END
v alone: 0 failed, 2 passed
from run 8 of build 1, worker w, pid 5:
  confirmed: p q v
  in full: 2 failed, 0 passed
  without p: 0 failed, 2 passed
  without q: 0 failed, 2 passed
END

# A test with a bug of its own has a strong suspect.
suite 'v) echo >> tried; [ $(wc -l < tried) -eq 2 ] && r=fail;;'
for _ in $(seq 8); do
  builds 1 p v!
  builds 1 v p
done
expect 0 <<END
v alone: 1 failed, 2 passed
no search: it doesn't always pass alone
END

# The polluter is behind a cut.
suite 'p) p=1;; v) [ "$p" ] && r=fail;;'
builds 1 p '#' a v!
expect 1 <<END
v alone: 0 failed, 3 passed
from run 2 of build 1, worker w, pid 5:
  not reproduced: 0 failed, 3 passed
END

# The test hangs.
suite 'p) p=1;; v) [ "$p" ] && sleep 30;;'
builds 1 a p 'v?'
builds 1 v a p
expect 0 --no-ending-fails --timeout 1 --tries 1 <<END
v alone: 0 failed, 1 passed
from run 3 of build 1, worker w, pid 5:
  confirmed: p v
  in full: 0 failed, 0 passed, 1 no ending
  without p: 0 failed, 1 passed
END

# With one test left out, it crashes, which isn't a pass.
suite 'p) p=1;; q) q=1;; v) if [ "$q" ]; then [ "$p" ] || exit 9; r=fail; fi;;'
builds 1 p q v!
expect 0 <<END
v alone: 0 failed, 3 passed
from run 3 of build 1, worker w, pid 5:
  not confirmed: p q v
  in full: 3 failed, 0 passed
  without p: 0 failed, 0 passed, 3 no ending
  without q: 0 failed, 3 passed
END

# There are two causes, and the second's name looks like shell code.
export odd="q[a b]; \$(exit) '*'"
suite 'p) p=1;; "$odd") q=1;; v) [ "$p$q" ] && r=fail;;'
builds 12 p v!
builds 1 p "$odd" v!
builds 8 a b "$odd" v!
builds 14 a b v
expect 0 <<'END'
v alone: 0 failed, 3 passed
from run 2 of build 1, worker w, pid 5:
  confirmed: p v
  in full: 3 failed, 0 passed
  without p: 0 failed, 3 passed
from run 4 of build 14, worker w, pid 5:
  confirmed: 'q[a b]; $(exit) '\''*'\''' v
  in full: 3 failed, 0 passed
  without q[a b]; $(exit) '*': 0 failed, 3 passed
END

# The runner gives each test a process of its own.
suite 'p) p=1;; v) [ "$p" ] && r=fail;;' 'say exit'
builds 1 p v!
builds 1 v p
expect 0 <<END
v alone: 0 failed, 3 passed
from run 2 of build 1, worker w, pid 5:
  not reproduced: 0 failed, 0 passed, 3 void
END

# One of two polluters leaves a file behind. Unless the runner removes it, a seems to be the cause.
suite 'p) : > state;; q) q=1;; v) if [ -e state ] || [ "$q" ]; then r=fail; fi;;'
builds 13 a p b v!
builds 8 a q b v!
builds 20 a b v
expect 0 <<END
v alone: 0 failed, 3 passed
from run 4 of build 1, worker w, pid 5:
  alone again: 3 failed, 0 passed
  no conclusion: the runner may have to reset what tests leave behind
END
expect 0 --runner 'rm -f state; sh run.sh "$@"' <<END
v alone: 0 failed, 3 passed
from run 4 of build 1, worker w, pid 5:
  confirmed: p v
  in full: 3 failed, 0 passed
  without p: 0 failed, 3 passed
from run 4 of build 14, worker w, pid 5:
  confirmed: q v
  in full: 3 failed, 0 passed
  without q: 0 failed, 3 passed
END

# After the search, the test is skipped once when it's alone, which isn't a pass.
suite 'p) p=1;; v) if [ "$p" ]; then r=fail; else echo >> alone; [ $(wc -l < alone) -eq 3 ] && r=skip; fi;;'
builds 1 p v!
expect 0 --runner 'sh run.sh 2>&1' --tries 2 <<END
v alone: 0 failed, 2 passed
from run 2 of build 1, worker w, pid 5:
  alone again: 0 failed, 1 passed, 1 skipped
  no conclusion: the runner may have to reset what tests leave behind
END

# Only the second search leaves a file behind, which garbles the test's ending when it's alone.
suite 'p) p=1;; q) q=1; : > lock;; v) if [ "$p$q" ]; then r=fail; elif [ -e lock ]; then r=oops; fi;;'
builds 13 p v!
builds 8 q v!
builds 20 v
expect 0 <<END
v alone: 0 failed, 3 passed
from run 2 of build 1, worker w, pid 5:
  confirmed: p v
  in full: 3 failed, 0 passed
  without p: 0 failed, 3 passed
from run 2 of build 14, worker w, pid 5:
  alone again: 0 failed, 0 passed, 3 void
  no conclusion: the runner may have to reset what tests leave behind
END

# An ordering that isn't confirmed is checked too, and a damaged log still sets the exit code.
suite 'p) p=1; : > core;; q) q=1;; v) if [ "$p$q" = 11 ]; then r=fail; elif [ -e core ]; then exit 9; fi;;'
builds 1 '#' p q v!
expect 1 <<END
v alone: 0 failed, 3 passed
from run 3 of build 1, worker w, pid 5:
  alone again: 0 failed, 0 passed, 3 no ending
  no conclusion: the runner may have to reset what tests leave behind
END
