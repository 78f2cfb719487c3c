#!/usr/bin/env python3
# Checks that the built program stays quick when v runs up to a million times in one process. Each log
# takes a second or two, and would take minutes if every run searched all that came before it.
import itertools
from helpers import suspects, write_log


def with_failures(builds):
    """Makes v fail after p, until c runs, and otherwise every seventh time."""
    clean_runs = itertools.count(1)
    for build in builds:
        words, is_dirty = [], False
        for test in build.split():
            if test != "v":
                is_dirty = test == "p"
            fails = test == "v" and (is_dirty or next(clean_runs) % 7 == 0)
            words.append("v!" if fails else test)
        yield " ".join(words)


# These make p a strong suspect and c its cleaner, so every search is made.
short_builds = 12 * ["c v", "v", "v", "v", "v", "p c v", "p v", "p v", "p v"]

for long_build in [
    500_000 * "v ",
    "p " + 500_000 * "v ",
    250_000 * "v " + "p " + 250_000 * "v ",
    "p " + 250_000 * "v " + "c " + 250_000 * "v ",
    500_000 * "p v ",
    500_000 * "p v c v ",
]:
    write_log(with_failures([long_build] + short_builds))
    report = suspects()
    assert "suspect 1: p" in report, report

# Here v is only flaky, and fails more often after p.
often, seldom = "v! v v! v v! v v v v v ", "v! v v v v v v v v v "
write_log(2 * ["p " + 25_000 * often, 25_000 * seldom])
assert "\nv: 200000 failed, 800000 passed" in suspects()
