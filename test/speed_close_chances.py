#!/usr/bin/env python3
# Checks that the built program stays quick when hundreds of suspects have nearly the same chance. The
# builds are shuffled, and half of v's variants always fail. Once they're merged, v has a million runs.
import random, re
from helpers import suspects


def write_shuffled_log(builds, variants):
    shuffler = random.Random(1)
    tests = [(f"v[{at}]", "fail" if at < variants / 2 else "pass") for at in range(variants)]
    tests += [(f"t{at}", "pass") for at in range(2000)]
    with open("log", "w") as log:
        for build in range(builds):
            shuffler.shuffle(tests)
            for at, (name, ending) in enumerate(tests):
                event = f"@ranbefore {build} w{at % 4} 1"
                log.write(f"{event} start {name}\n{event} {ending} {name}\n")


# These answers were worked out with every close comparison in whole numbers.
for builds, variants, expected in [
    (500, 2000, ["t440", "t1869", "t1435", "611 more"]),
    (1000, 1000, ["t759", "t1654", "t386", "719 more"]),
    (200, 5000, ["t739", "t702", "t179", "689 more"]),
]:
    write_shuffled_log(builds, variants)
    report = suspects("--merge-params")
    assert "\nv: 500000 failed, 500000 passed\n" in report, report
    assert re.findall(r"(?:suspect 1|or else):? (t\d+|\d+ more)", report) == expected, report
