#!/bin/sh
# Runs the built program, $PROGRAM, on logs in which very many tests tie. Several such groups should
# take about as long as one.
set -eu

# `seconds_for TIED VICTIMS BUILDS` prints the CPU time of a report. In BUILDS, "30 a v!" is 30 builds
# in which v fails after a. The tests a to d have TIED variants, v has VICTIMS, and p has one.
seconds_for() {
  echo "$3" | tr , '\n' | awk -v tied="$1" -v victims="$2" '{
    for (copy = 0; copy < $1; copy++) {
      event = "@ranbefore " (++build) " w 5 "
      for (word = 2; word <= NF; word++) {
        test = substr($word, 1, 1)
        ending = $word ~ /!/ ? "fail " : "pass "
        variants = test == "v" ? victims : test == "p" ? 1 : tied
        for (at = 0; at < variants; at++)
          print event "start " test "[" at "]\n" event ending test "[" at "]"
      }
    }
  }' > log

  ("$PROGRAM" suspects log > report && times > used)
  awk -F '[ms]' 'NR == 2 { print int($1 * 60 + $2) }' used
}

# Takes the same arguments, and compares that log with one in which b to d are renamed a.
expect_quick() {
  one=$(seconds_for "$1" "$2" "$(echo "$3" | sed 's/[b-d]/a/g')")
  several=$(seconds_for "$@")
  [ "$several" -le $((3 * one + 3)) ] || { echo "$3: $several s, but $one s as one group" >&2; exit 1; }
}

expect_quick 20000 1000 '30 a v!, 30 b v!, 30 v'
[ "$(grep -cF 'suspect 1: a[0]' report)" = 1000 ]
[ "$(grep -cF 'suspect 2: b[0]' report)" = 1000 ]
[ "$(grep -c 'or else 19,997 more tests' report)" = 2000 ]

# The groups may be suspects or cleaners, two or more, and have the same evidence or not.
for groups in 'a b' 'a b c d'; do
  count=$(echo "$groups" | wc -w)
  for extra in 0 1; do
    suspects="20000 v, $extra a v!" cleaners="20000 v, 20000 p v!, $extra p a v"
    for group in $groups; do suspects="$suspects, 4 $group v!" cleaners="$cleaners, 4 p $group v"; done
    for builds in "$suspects" "$cleaners"; do
      expect_quick $((320000 / count)) 1 "$builds"
      [ "$(grep -c 'or else [0-9]*,997 more tests' report)" -eq "$count" ]
    done
  done
done
