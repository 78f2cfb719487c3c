# A runner for the scripts here. Its last test fails if every name in the file `needed` came before it.
# Each trial adds a line to the file `trials`.
import os, sys

*earlier, last = [os.fsencode(name) for name in sys.argv[1:]]
needed = open("needed", "rb").read().split(b"\n")[:-1]
last_ending = b"fail" if set(needed) <= set(earlier) else b"pass"
open("trials", "a").write("\n")
for name, ending in [(name, b"pass") for name in earlier] + [(last, last_ending)]:
    sys.stdout.buffer.write(b"@ranbefore 1 w 5 start %s\n@ranbefore 1 w 5 %s %s\n" % (name, ending, name))
