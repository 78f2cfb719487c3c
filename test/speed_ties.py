#!/usr/bin/env python3
# Checks that the built program stays quick when very many tests tie. Several such groups should take
# about as long as one.
import os, re
from helpers import suspects, write_log


def timed_report(builds, tied, victims):
    """Gives each of the tests a to d `tied` variants, and v `victims`. Returns a report, and the whole
    seconds of CPU time that it took."""
    def variants_of(word):
        test, mark = word[0], word[1:]
        count = {"v": victims, "p": 1}.get(test, tied)
        return " ".join(f"{test}[{at}]{mark}" for at in range(count))

    expanded = {build: " ".join(map(variants_of, build.split())) for build in set(builds)}
    write_log(expanded[build] for build in builds)
    before = os.times().children_user
    report = suspects(timeout=None)
    return report, int(os.times().children_user - before)


def quick_report(builds, tied, victims):
    """Returns the report, once it has compared its time with that of one where b to d are renamed a."""
    _, one = timed_report([re.sub("[b-d]", "a", build) for build in builds], tied, victims)
    report, several = timed_report(builds, tied, victims)
    assert several <= 3 * one + 3, f"{set(builds)}: {several} s, but {one} s as one group"
    return report


report = quick_report(30 * ["a v!"] + 30 * ["b v!"] + 30 * ["v"], tied=20_000, victims=1000)
assert report.count("suspect 1: a[0]") == 1000
assert report.count("suspect 2: b[0]") == 1000
assert report.count("or else 19,997 more tests") == 2000

# The groups may be suspects or cleaners, two or more, and have the same evidence or not.
for groups in ["ab", "abcd"]:
    for extra in [0, 1]:
        as_suspects = 20_000 * ["v"] + extra * ["a v!"]
        as_cleaners = 20_000 * ["v"] + 20_000 * ["p v!"] + extra * ["p a v"]
        for group in groups:
            as_suspects += 4 * [f"{group} v!"]
            as_cleaners += 4 * [f"p {group} v"]
        for builds in [as_suspects, as_cleaners]:
            report = quick_report(builds, tied=320_000 // len(groups), victims=1)
            assert len(re.findall(r"or else \d+,997 more tests", report)) == len(groups), report
