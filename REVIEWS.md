# Reviews

## 2027-01-07, at ac3d5f4
Two bugs, both of speed. No wrong count was found. Times are on four cores.

### Bugs, worst first
**1. A test with many runs, of which many fail, takes minutes.** This writes 500 shuffled builds
(122 MB, 2 million runs). `v` has 2,000 variants, and half of them are simply broken.

    import random
    variants, broken, builds = 2000, 1000, 500
    r = random.Random(1)
    tests = [(f"v[{i}]", i < broken) for i in range(variants)]
    tests += [(f"t{i}", False) for i in range(2000)]
    for build in range(builds):
        r.shuffle(tests)
        for at, (name, fails) in enumerate(tests):
            process = f"@ranbefore {build} w{at % 4} 1"
            print(f"{process} start {name}\n{process} {'fail' if fails else 'pass'} {name}")

`suspects LOG --merge-params` should take seconds. There's one failing test, README.md gives 1.5 s for
a log three times the size, and this log takes 0.8 s without the option. It took **7 minutes**, and
then printed one weak suspect. It's slow without the option too if each `v[…]` is renamed `v` (stopped
after 2 minutes). The time is erratic, so try a fix on several sizes:

| variants, broken, builds | time |
|-|-|
| 2000, 1000, 200 | 11 s |
| 1000, 500, 1000 | 59 s |
| 10000, 1000, 200 | 299 s |
| 5000, 2500, 200 | stopped after 500 s |
| 2000, 200, 1000 | 2 s |

**2. Two suspects that each tie with many tests take over a minute.** In this log (91 MB, 1.3 million
runs), either of two tests with 20,000 variants breaks the 1,000 variants of a third.

    for build in range(90):
        kind = build % 3
        runs = [(f"test_{'ab'[kind]}[{i}]", "pass") for i in range(20000 if kind < 2 else 0)]
        runs += [(f"test_v[{i}]", "fail" if kind < 2 else "pass") for i in range(1000)]
        for name, word in runs:
            print(f"@ranbefore {build} w 1 start {name}\n@ranbefore {build} w 1 {word} {name}")

`suspects LOG` should take about as long as it does with `test_b` renamed `test_a`, which is 7 s for
as many runs and failing tests. It took **82 s**. With 10,000 variants it took 23 s, so twice the ties
take nearly four times as long. The finding that I read was right.

### For the owner to decide
Each of these follows the rules as they're written, but could hurt a user.
1. **A runner that ends in another command can destroy a test's file.** The names go to its last
   command. With a test named `tests/V.py`, `--runner 'python3 run.py | tee out.txt'` emptied that file,
   and `--runner 'python3 run.py; rm -f scratch'` deleted it. `confirm` then said only that the first
   trial was void. README.md gives `COMMAND "$@"`, but warns only of names being run. Should such a
   runner be refused, or warned of?
2. **With `--merge-params`, a variant that always fails gets an innocent test accused.** In 10 builds of
   `test_save[sqlite]` (passes), `test_add[1]`, `test_save[pg]` (fails), `test_add` has "strong evidence:
   20 for, 0 against". Without the option there's rightly no suspect. Likewise, where one variant breaks
   another, a test between them is strongly accused. README.md says only that the option can't find
   the true cause. Should it, or the report, warn of this?
3. **Lines that are repeated within one log count again, with no warning.** Four builds with `boot` and
   `exit` gave weak evidence, 4 for. `cat d.log d.log d.log | ranbefore suspects -` gave strong evidence,
   12 for, and exit code 0. It can't be told from a process ID that's used again, but the same copies
   are caught when they're separate logs.
4. **A process whose log is rotated loses its later runs.** With its pass in one file and its failure in
   the next, the report says "No test failed". There's a warning, and the exit code is 1.

Two limits that the owner has already settled are as README.md says. A reused process ID with no `boot`
gets a test accused across the restart, and an unset `$RUNNER` runs an executable test's file.

### What else was tried
- 4,000 drawn logs with variants, cuts, restarts, skips and missing endings, with and without both
  options, against a separate model of the suspects, cleaners, strengths and counts in exact fractions.
  3,999 agreed. In the other, the program listed one more weak "or else" under a second cleaner. I
  didn't settle which is right.
- Merged suites that fail at random: 7 of 1,500 tests got strong evidence, which is within the 1%.
- Folders with links, pipes, hidden files and a name that isn't UTF-8; a log given twice; CR LF; color
  codes; a 600 MB line; the program's own output as input; and a full or closed output.
- 33 odd names through `confirm` and through a printed ordering. All came back whole, apart from one
  with a NUL and one too long to pass, whose trials were void as NOTES.md says.
- 18 shapes of runner, one that prints without end, one that leaves a process behind, and four signals
  during a trial. No signal left the runner's child running.
