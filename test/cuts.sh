#!/bin/sh
# Runs the built program, $PROGRAM, on a process that's cut 100,000 times. Each log takes a second at
# most, and would take minutes if every life copied or searched the tests before its cut.
set -eu

# The arguments are the tests that the process runs in turn between one cut and the next, and "!"
# marks one that fails. N in a name becomes the number of cuts so far. Short builds come first, in
# which v fails just when it's after p. A third argument is an option for the program.
report_on() {
  awk -v even="$1" -v odd="$2" '
    function run(build, tests, cuts,   count, at, names, name, halves, has_failed) {
      count = split(tests, names, " ")
      for (at = 1; at <= count; at++) {
        name = names[at]
        has_failed = sub(/!/, "", name)
        if (split(name, halves, "N") == 2) name = halves[1] cuts halves[2]
        print "@ranbefore " build " w 5 start " name
        print "@ranbefore " build " w 5 " (has_failed ? "fail " : "pass ") name
      }
    }

    BEGIN {
      for (build = 1; build <= 40; build++) run(build, build % 2 ? "p v!" : "v p")
      for (cuts = 0; cuts < 100000; cuts++) {
        run(41, cuts % 2 ? odd : even, cuts)
        print "@ranbefore oops"
      }
    }' > log

  code=0
  timeout 30 "$PROGRAM" suspects log ${3-} > report 2> warnings || code=$?
  [ "$code" = 1 ] || { echo "exit code $code: $1, $2" >&2; exit 1; }
  grep -q '^Read 41 builds, 100,040 worker processes' report
}

report_on 'p v!' 'v'
grep -q 'strong evidence: 50040 for, 0 against' report
grep -Eq 'not known +0 failed +50000 passed' report

report_on 'p tN' 'v! v! p v!'
grep -Eq 'not known +100000 failed +0 passed' report

# Each tN has counts of its own, as all the later runs are not known for it. Their chances are
# nearly equal, and so have to be compared exactly.
report_on 'tN v' 'tN v!'
grep -q 'suspect 1: p' report

report_on 'p tN!' 'tN!'
[ "$(grep -c 'it never passed' report)" = 100000 ]

# The cuts hide 50,000 variants of p, and as many other tests, which are only shortened once.
report_on 'p[N] tN[0]' 'v[N]! v! p[0] v[0]!' --merge-params
grep -Eq 'after it +50020 failed +0 passed' report
grep -Eq 'not known +100000 failed +0 passed' report
