#!/bin/sh
# Runs the built program, $PROGRAM, on logs in which v runs half a million times in each process.
# Each takes a second or two, and would take minutes if every run searched all that came before it.
set -eu

# Each argument is a process, with a letter for each test. "p:cv" runs p once, and then c and v over
# and over, and parts can be joined by +. v fails after p, until c runs, and otherwise now and then.
log() {
  awk -v shapes="$*" '
    function run(tests,   at, test) {
      for (at = 1; at <= length(tests); at++) {
        test = substr(tests, at, 1)
        if (test == "p" || test == "c") is_dirty = test == "p"
        print event "start " test
        print event (test == "v" && (is_dirty || ++runs % 7 == 0) ? "fail " : "pass ") test
      }
    }

    BEGIN {
      for (build = split(shapes, lives, " "); build > 0; build--) {
        event = "@ranbefore " build " w 5 "
        is_dirty = 0
        count = split(lives[build], parts, "+")
        for (part = 1; part <= count; part++) {
          split(parts[part], halves, ":")
          run(halves[1])
          if (halves[2] != "") for (round = 0; round < 500000 / count; round++) run(halves[2])
        }
      }
    }'
}

# These short processes make p a strong suspect and c its cleaner, so every search is made.
short=$(for _ in 1 2 3 4 5 6 7 8 9 10 11 12; do echo pv pv pv pcv v v v v cv; done)

for shape in :v p:v :v+p:v p:v+c:v :pv :pvcv; do
  log $short $shape > log
  timeout 30 "$PROGRAM" suspects log > report || { echo "too slow: $shape" >&2; exit 1; }
  grep -q 'suspect 1: p' report
done
