#!/usr/bin/env python3
# Checks that the built program stays quick on logs with a great many damaged lines. Each takes about
# a second, and would take minutes if every life copied or searched the tests before its cut, or if
# every stray were added to every process.
import re
from helpers import suspects, write_log


def report_on_cuts(even, odd, *options):
    """One process is cut 100,000 times, and runs `even` and `odd` in turn between the cuts. N in a name
    becomes the number of cuts so far. Short builds come first, in which v fails just after p."""
    lives = [(odd if cuts % 2 else even).replace("N", str(cuts)) for cuts in range(100_000)]
    write_log(20 * ["p v!", "v p"] + [" ".join(f"{life} stray" for life in lives)])
    report = suspects(*options, exit_code=1)
    assert report.startswith("Read 41 builds, 100,040 worker processes")
    return report


report = report_on_cuts("p v!", "v")
assert "strong evidence: 50040 for, 0 against" in report, report
assert re.search("not known +0 failed +50000 passed", report), report

report = report_on_cuts("p tN", "v! v! p v!")
assert re.search("not known +100000 failed +0 passed", report), report

# Each tN has counts of its own, as all the later runs are not known for it. Their chances are
# nearly equal, and so have to be compared exactly.
assert "suspect 1: p" in report_on_cuts("tN v", "tN v!")

assert report_on_cuts("p tN!", "tN!").count("it never passed") == 100_000

# The cuts hide 50,000 variants of p, and as many other tests, which are only shortened once.
report = report_on_cuts("p[N] tN[0]", "v[N]! v! p[0] v[0]!", "--merge-params")
assert re.search("after it +50020 failed +0 passed", report), report
assert re.search("not known +100000 failed +0 passed", report), report

# Each of half a million strays could be any of half a million processes'.
with open("log", "w") as log:
    log.writelines(f"@ranbefore 1 w {pid} boot\n@ranbefore 1\n" for pid in range(1, 500_001))
assert suspects(exit_code=1, timeout=60).startswith("Read 1 build, 500,000 worker processes")
assert "and 499,980 more damaged lines" in open("warnings").read()
