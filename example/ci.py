"""Runs 100 builds of the suite, each shuffled and shared between two workers, and prints the log."""
import random
import subprocess
import sys
import unittest
from concurrent.futures import ThreadPoolExecutor
from pathlib import Path

from shop_tests import Shop

WORKER = Path(__file__).with_name("worker.py")


def run_worker(build, worker, names):
    """Runs the tests, and starts a new process for those that are left after a crash."""
    while names:
        command = [sys.executable, WORKER, str(build), worker, *names]
        output = subprocess.run(command, stdout=subprocess.PIPE, text=True).stdout
        sys.stdout.write(output)
        started = output.count(" start ")
        if started == 0:
            raise RuntimeError("the worker started no test")
        names = names[started:]


with ThreadPoolExecutor(4) as pool:
    jobs = []
    for build in range(1, 101):
        rng = random.Random(build)
        names = sorted(unittest.TestLoader().getTestCaseNames(Shop), key=lambda _: rng.random())
        jobs.append(pool.submit(run_worker, build, "w0", names[:5]))
        jobs.append(pool.submit(run_worker, build, "w1", names[5:]))
    for job in jobs:
        job.result()
