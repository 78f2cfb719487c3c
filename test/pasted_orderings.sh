#!/bin/sh
# Runs the built program, $PROGRAM, on tests with odd names, and reads its orderings with a shell.
set -eu

python3 - <<'END'
# Between them, the names have every character that both a line and a shell's word can hold.
chars = [chr(n) for n in range(1, 0x110000) if n != 10 and not 0xD800 <= n <= 0xDFFF]
names = ["splits a\tb", "\x01", "\x1b[1m'%s\\n'\x1b", "~", "#a", "a  b"]
names += [f"a{char}b" for char in chars[:255]]
names += ["".join(chars[at:at + 1000]) for at in range(255, len(chars), 1000)]

with open("log", "w", encoding="utf-8") as log, open("expected", "w", encoding="utf-8") as expected:
    for number, name in enumerate(names):
        victim = f"v{number:04}"
        events = [f"start {victim}", f"pass {victim}", "boot"]
        events += [f"start {name}", f"pass {name}", f"start {victim}", f"fail {victim}"]
        log.writelines(f"@ranbefore {number} w 5 {event}\n" for event in events)
        expected.write(f"{name}\n{victim}\n")
END

"$PROGRAM" suspects log > report
LC_ALL=C sed -n "s/^    fails?/printf '%s\\\\n'/p" report > pasted
sh pasted | cmp expected -
