# Reviews

## 2027-01-07, at ac3d5f4
Two bugs, both of speed. No wrong count was found. Times are on four cores.

### Bugs, worst first
**1. A test with many runs, of which many fail, takes minutes.** This writes 500 shuffled builds
(122 MB, 2 million runs). `v` has 2,000 variants, and half of them are simply broken.

    import random
    variants, broken, builds = 2000, 1000, 500
    r = random.Random(1)
    tests = [(f"v[{i}]", i < broken) for i in range(variants)]
    tests += [(f"t{i}", False) for i in range(2000)]
    for build in range(builds):
        r.shuffle(tests)
        for at, (name, fails) in enumerate(tests):
            process = f"@ranbefore {build} w{at % 4} 1"
            print(f"{process} start {name}\n{process} {'fail' if fails else 'pass'} {name}")

`suspects LOG --merge-params` should take seconds. There's one failing test, README.md gives 1.5 s for
a log three times the size, and this log takes 0.8 s without the option. It took **7 minutes**, and
then printed one weak suspect. It's slow without the option too if each `v[…]` is renamed `v` (stopped
after 2 minutes). The time is erratic, so try a fix on several sizes:

| variants, broken, builds | time |
|-|-|
| 2000, 1000, 200 | 11 s |
| 1000, 500, 1000 | 59 s |
| 10000, 1000, 200 | 299 s |
| 5000, 2500, 200 | stopped after 500 s |
| 2000, 200, 1000 | 2 s |

**2. Two suspects that each tie with many tests take over a minute.** In this log (91 MB, 1.3 million
runs), either of two tests with 20,000 variants breaks the 1,000 variants of a third.

    for build in range(90):
        kind = build % 3
        runs = [(f"test_{'ab'[kind]}[{i}]", "pass") for i in range(20000 if kind < 2 else 0)]
        runs += [(f"test_v[{i}]", "fail" if kind < 2 else "pass") for i in range(1000)]
        for name, word in runs:
            print(f"@ranbefore {build} w 1 start {name}\n@ranbefore {build} w 1 {word} {name}")

`suspects LOG` should take about as long as it does with `test_b` renamed `test_a`, which is 7 s for
as many runs and failing tests. It took **82 s**. With 10,000 variants it took 23 s, so twice the ties
take nearly four times as long. The finding that I read was right.

### For the owner to decide
Each of these follows the rules as they're written, but could hurt a user.
1. **A runner that ends in another command can destroy a test's file.** The names go to its last
   command. With a test named `tests/V.py`, `--runner 'python3 run.py | tee out.txt'` emptied that file,
   and `--runner 'python3 run.py; rm -f scratch'` deleted it. `confirm` then said only that the first
   trial was void. README.md gives `COMMAND "$@"`, but warns only of names being run. Should such a
   runner be refused, or warned of?
2. **With `--merge-params`, a variant that always fails gets an innocent test accused.** In 10 builds of
   `test_save[sqlite]` (passes), `test_add[1]`, `test_save[pg]` (fails), `test_add` has "strong evidence:
   20 for, 0 against". Without the option there's rightly no suspect. Likewise, where one variant breaks
   another, a test between them is strongly accused. README.md says only that the option can't find
   the true cause. Should it, or the report, warn of this?
3. **Lines that are repeated within one log count again, with no warning.** Four builds with `boot` and
   `exit` gave weak evidence, 4 for. `cat d.log d.log d.log | ranbefore suspects -` gave strong evidence,
   12 for, and exit code 0. It can't be told from a process ID that's used again, but the same copies
   are caught when they're separate logs.
4. **A process whose log is rotated loses its later runs.** With its pass in one file and its failure in
   the next, the report says "No test failed". There's a warning, and the exit code is 1.

Two limits that the owner has already settled are as README.md says. A reused process ID with no `boot`
gets a test accused across the restart, and an unset `$RUNNER` runs an executable test's file.

### What else was tried
- 4,000 drawn logs with variants, cuts, restarts, skips and missing endings, with and without both
  options, against a separate model of the suspects, cleaners, strengths and counts in exact fractions.
  3,999 agreed. In the other, the program listed one more weak "or else" under a second cleaner. I
  didn't settle which is right.
- Merged suites that fail at random: 7 of 1,500 tests got strong evidence, which is within the 1%.
- Folders with links, pipes, hidden files and a name that isn't UTF-8; a log given twice; CR LF; color
  codes; a 600 MB line; the program's own output as input; and a full or closed output.
- 33 odd names through `confirm` and through a printed ordering. All came back whole, apart from one
  with a NUL and one too long to pass, whose trials were void as NOTES.md says.
- 18 shapes of runner, one that prints without end, one that leaves a process behind, and four signals
  during a trial. No signal left the runner's child running.

## 2027-01-07, at 6eeb4ad
No new bug was found. The code is as it was for the review above, and I didn't try its findings again.

### For the owner to decide
Worst first. Each follows the rules as they're written, but could hurt a user.
1. **`confirm` confirms an innocent test if the polluter leaves something on disk.** Here is `w.py`:

       import os, sys
       build, *names = sys.argv[1:]
       for name in names:
           print(f"@ranbefore {build} w {os.getpid()} start {name}")
           if name == "test_export": open("state", "w").close()
           bad = name == "test_import" and os.path.exists("state")
           print(f"@ranbefore {build} w {os.getpid()} {'fail' if bad else 'pass'} {name}")

   I logged 50 shuffled builds of those two tests and 20 idle ones, removing `state` before each build,
   as CI would. `suspects` rightly named `test_export`, 50 for and 0 against. With `state` removed again,
   `confirm LOG --test test_import --runner 'python3 w.py try'` exited with 0 and printed:

       confirmed: test_2 test_import
       in full: 3 failed, 0 passed
       without test_2: 0 failed, 3 passed

   `test_2` does nothing. The last row is from the first three trials, and by the end `test_import`
   failed alone too. With `--runner 'rm -f state; python3 w.py try'`, it confirmed `test_export`. A file
   or a database row is a common way to pollute, and README.md doesn't say that the runner has to reset
   them. Should it? Or should the test be tried alone again at the end, which the limit of `--tries`
   trials for an ordering now forbids?
2. **A leak can take `confirm` thousands of trials, with no warning or limit.** In 100 shuffled builds
   of 1,001 tests, `v` fails whenever any N tests ran before it. With N of 10, 100 and 500, the search
   took 69, 886 and **10,991** trials. At 10 s a trial, the last is 30 hours. Its answer met the rules.
   README.md gives only the 50 and 100 for one and two polluters. Should there be a limit on trials?
3. **`--merge-params` merges unrelated tests if their paths have brackets.** The names
   `app/[id]/page.test > renders [dark]` and `app/[slug]/cart.test > totals [eur]` both become `app/`.
   In 60 builds where the first breaks the second, it was found with 60 for and 0 against. With the
   option, the report was on a test named `app/`, with only weak and innocent suspects. Should just
   the last pair of brackets be dropped?
4. **A second cleaner is missed if it only shows later in a streak.** Take 15 builds each of
   `p c v p d v`, `p v`, `v` and `p c v`, where `v` fails only straight after `p`. The report has the
   cleaner `c`, and never mentions `d`. With `p d v p c v` as the first kind, which gives the same counts,
   it has both, with strong evidence. The counts that it prints are right either way.
5. **"Not reproduced" is printed for an ordering that never ran.** After 25,000 earlier tests with names
   of 100 bytes, the report says `not reproduced: 0 failed, 0 passed, 3 void`, and the exit code is 0.
   Only standard error says that the names were too long to pass. With 15,000, the search worked.

Two smaller things. Spaces at either end of a name are dropped, though README.md says that a name is the
rest of the line, so a test logged as `v ` reaches the runner as `v`. And gzipped or UTF-16 logs among
plain ones are left out with only `no events in 2 of the 3 logs`, and the exit code is 0.

### What else was tried
- 5,951 drawn logs with cuts, restarts, repeats, two polluters and two cleaners, against a new model in
  exact fractions. All agreed if a streak whose first run has the first cleaner is left out of the
  search for a second, as in item 4. If its next run stands for it instead, 17 differed. That may be the
  difference that the review above left open, but I didn't have its log.
- 5,000 drawn logs with damaged bytes, through all three commands. None caused a panic.
- Five million runs in each of five shapes: a process for each test, a million names that all fail, 10%
  strays, a fixed order, and a suite repeated 500 times in a process. The slowest took 12 s. A process
  for each test took 2.8 GB for 300 MB of logs.
- Up to 300 polluters at once, `--alternatives 100000`, and a folder of 100,000 logs. The slowest took 6 s.
- The edges of `--timeout`, `--tries` and `--alternatives`, a runner that's empty or ends in a comment,
  confirming a crash, and the signals, files, limits and variables that the runner inherits.
