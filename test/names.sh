#!/bin/sh
# Runs the built program, $PROGRAM, on tests with odd names, and reads its orderings with a shell.
set -eu

python3 - <<'END'
names = ["splits a\tb"]

with open("log", "w", encoding="utf-8") as log, open("expected", "w", encoding="utf-8") as expected:
    for number, name in enumerate(names):
        victim = f"v{number:04}"
        events = [f"start {victim}", f"pass {victim}", "boot"]
        events += [f"start {name}", f"pass {name}", f"start {victim}", f"fail {victim}"]
        log.writelines(f"@ranbefore {number} w 5 {event}\n" for event in events)
        expected.write(f"{name}\n{victim}\n")
END

"$PROGRAM" suspects log > report
LC_ALL=C sed -n "s/^    fails?/printf '%s\\\\n'/p" report > pasted
sh pasted | cmp expected -
