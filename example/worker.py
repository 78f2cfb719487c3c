"""worker.py BUILD WORKER TEST...: runs tests in order in this process, and logs their events."""
import os
import sys
import unittest

from shop_tests import Shop

build, worker, *names = sys.argv[1:]


def log(event):
    # One unbuffered write, so that a crash can't lose the line and another worker can't tear it.
    os.write(1, f"@ranbefore {build} {worker} {os.getpid()} {event}\n".encode())


log("boot")
for name in names:
    log(f"start {name}")
    result = Shop(name).run(unittest.TestResult())
    word = "fail" if not result.wasSuccessful() else "skip" if result.skipped else "pass"
    log(f"{word} {name}")
log("exit")
