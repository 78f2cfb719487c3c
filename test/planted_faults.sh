#!/bin/sh
# Runs the built program, $PROGRAM, on a million test runs with planted faults. It has to find each
# of them, and to be sure of nothing else.
set -eu
simulate="$(dirname "$0")/simulate.awk"

# Lists the strong accusations in a report, as "VICTIM ACCUSED".
strong() {
  awk '/^test_/ { victim = $1 } /strong evidence/ { print victim, name } { name = $NF }' "$1" | LC_ALL=C sort
}

cat > expected <<END
test_11: test_10
test_2: test_1
test_2: test_3
test_6: test_4
test_6: test_5
END

awk -v builds=1000 -v tests=1000 -v workers=2 -f "$simulate" > log
"$PROGRAM" suspects log --no-ending-fails > report
grep -q '^Read 1,000 builds, .* and 1,000,000 test runs' report
strong report | grep -v '^test_9:' | diff expected -

# test_9 needs two earlier tests. Either may lead, but one ordering has both.
grep -Eq 'only with help\?  (test_7 test_8|test_8 test_7) test_9$' report

# The listing has every run.
[ "$("$PROGRAM" lives log | grep -c '^  ')" = 1000000 ]

# If each build has variants of its own, merging that million gives the same report.
awk 'NF == 6 { $6 = $6 "[" $2 "]" } { print }' log |
  "$PROGRAM" suspects - --no-ending-fails --merge-params | diff report -

# One build in which everything fails gives every test a failure to explain, but no new strong
# suspect. This log comes through a pipe.
awk -v builds=300 -v tests=1000 -v workers=2 -v broken=1 -f "$simulate" |
  "$PROGRAM" suspects - --no-ending-fails > report
[ "$(grep -c '^test_' report)" = 1000 ]
strong report | grep -v '^test_9:' | diff expected -
