#!/bin/sh
# Runs the built program, $PROGRAM, and checks how `confirm` starts and stops a real runner.
set -eu

# v fails if every name in the file `needed` came before it. Each trial adds a line to `trials`.
cp "$(dirname "$0")/runner.py" .
python=$(python3 -c 'import sys; print(sys.executable)')

# Logs a failure of v after the tests on standard input.
log_failure() {
  LC_ALL=C sed 'h; s/^/@ranbefore 1 w 5 start /p; g; s/^/@ranbefore 1 w 5 pass /' > ci.log
  printf '@ranbefore 1 w 5 %s v\n' start fail >> ci.log
  : > trials
}

confirm() {
  timeout 50 "$PROGRAM" confirm ci.log --test v --runner "'$python' -S runner.py" "$@" > output 2> errors
}

# No argument can hold a NUL, so a name with one isn't passed at all.
printf 'a\000b\n' | log_failure
echo p > needed
confirm
grep -qx '  not reproduced: 0 failed, 0 passed, 3 void' output
grep -q 'trial 4, .*void: .*NUL' errors
[ "$(wc -l < trials)" -eq 3 ]

# Nor are names that are too long for the system.
{ head -c 10000000 /dev/zero | tr '\000' a; echo; } | log_failure
confirm
grep -q 'trial 4, .*void: .*too long' errors

# Few trials are needed, and each has its line.
seq 1000 | log_failure
echo 1 > needed
confirm
grep -qx '  confirmed: 1 v' output
[ "$(wc -l < trials)" -le 50 ]
[ "$(wc -l < trials)" = "$(wc -l < errors)" ]

seq 20000 | log_failure
printf '%s\n' 777 19999 > needed
confirm
grep -qx '  confirmed: 777 19999 v' output

# The runner can't read this program's input, though its standard error is passed on.
echo p | log_failure
echo p > needed
echo secret | confirm --runner "cat >&2; echo hello >&2; '$python' runner.py \"\$@\""
[ "$(grep -v '^ranbefore: trial' errors | sort -u)" = hello ]

# Output that couldn't be written isn't a success.
if [ -c /dev/full ]; then
  code=0
  "$PROGRAM" confirm ci.log --test v --runner "'$python' runner.py" > /dev/full 2> errors || code=$?
  [ "$code" = 3 ]
fi

# This runner starts a daemon that keeps its output open. If it's asked to stop, it logs a pass.
cat > daemon.sh <<'END'
trap 'echo "@ranbefore 1 w 5 pass v"; exit' TERM
setsid sh -c 'trap "" TERM; exec sleep 100' &
echo $! > daemon
echo '@ranbefore 1 w 5 start v'
if [ "$1" = hang ]; then sleep 100; else echo '@ranbefore 1 w 5 fail v'; fi
END

confirm --runner 'sh daemon.sh hang' --timeout 2 --tries 1
grep -qx 'v alone: 0 failed, 0 passed, 1 no ending' output
if kill -0 "$(cat daemon)" 2> /dev/null; then exit 1; fi

# A trial doesn't wait for the daemon, or leave it to the next.
confirm --runner 'sh daemon.sh end' --tries 1
grep -qx 'v alone: 1 failed, 0 passed' output
if kill -0 "$(cat daemon)" 2> /dev/null; then exit 1; fi
