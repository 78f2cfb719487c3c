# ranbefore

Some tests fail only when another test ran before them in the same process. `ranbefore` reads the
interleaved logs of many builds, rebuilds what each worker process ran, and ranks the earlier tests
that seem to make later ones fail. It also finds the tests that clean up after them, and proposes
short orderings to try. Given a way to run the tests, it confirms which ones a failure needs.

## Try it
example/ has a small Python suite with two such faults, and a script that runs 100 builds of it.

    stet release -o out/ranbefore
    python3 example/ci.py > ci.log
    out/ranbefore suspects ci.log --test test_receipt

Apart from the process ID, that prints:

    Read 100 builds, 218 worker processes and 700 test runs.

    test_receipt: 18 failed, 82 passed
      suspect 1: test_euro_prices
        strong evidence: 96 for, 4 against
        after it    18 failed   4 passed
        without it   0 failed  78 passed
        cleaner 1.1: test_reset_currency
          strong evidence: 22 for, 0 against
          with it between      0 failed  4 passed
          without it between  18 failed  0 passed
      orderings to try, each in a new process:
        passes alone?  test_receipt
        fails?         test_euro_prices test_receipt
        passes again?  test_euro_prices test_reset_currency test_receipt
      shortest failure after suspect 1: run 2 of build 30, worker w0, pid 4074

Then look at that failure, or at every test that went wrong, with crashes taken as failures:

    out/ranbefore lives ci.log --build 30 --worker w0
    out/ranbefore suspects ci.log --no-ending-fails

To settle a suspicion, have it run the tests:

    out/ranbefore confirm ci.log --test test_receipt --runner 'python3 example/worker.py try w0'

    test_receipt alone: 0 failed, 3 passed
    from run 2 of build 30, worker w0, pid 4074:
      confirmed: test_euro_prices test_receipt
      in full: 3 failed, 0 passed
      without test_euro_prices: 0 failed, 3 passed

The commands take any number of files and folders, or `-` for standard input, and have `--help`.
The exit code is 0 for a report, 1 for a report from logs with damaged lines (which are named on
standard error), 2 if there was nothing usable to report on, and 3 if the output was lost.

## The log
Have your test runner write a line for each event, as example/worker.py does. Other lines are
ignored, and so is anything before the marker, such as a timestamp.

    @ranbefore BUILD WORKER PID EVENT

BUILD and WORKER are single words. If a build has shards or retries, put those in BUILD too, so that
no two processes share all three fields. A process's lines have to be in one log, in order.

| EVENT | Meaning |
|-|-|
| `start TEST` | A test begins. Its name is the rest of the line. |
| `pass TEST`, `fail TEST`, `skip TEST` | It ends. Write one, after its teardown. |
| `boot` | A new process. It's only needed if a process ID can be used again, as in a container. |
| `exit`, `crash` | The process ended. These are optional. |

Write each line in one piece, with its line break. An event that's torn or malformed may have been a
restart, so it cuts the life of any process that it could have restarted (NOTES.md has the details).
So do lines that don't fit together, such as an ending with no start. After a cut, it's "not known"
whether the tests before it ran in the same process.

The format has no checksum, so there are two limits:
- Damage that reads as a good event is believed. If a process ID is used again and its `boot` line is
  missing or reads as another process's, as `1 w. 5 boot` does, two lives are taken as one. If two
  workers in the same test write their lines in pieces, one can get the other's `pass`.
- A test whose lines are all lost isn't seen, so the runs after it count as "without" it.

## Reading a report
- **For and against.** A run is for a suspect if it failed after it or passed without it, and against
  it otherwise. Runs that were skipped or have no ending are shown, but are neither. A cleaner's
  counts are of the runs after its suspect.
- **Not known** has the runs that the suspect may have run before, with a cut between them. They're
  neither for nor against, and play no part in its rank or its strength. **Without any numbered
  suspect** leaves them out too.
- **Strong evidence** means that luck would give so clear a link less than 1% of the time, allowing
  for the number of tests compared for that one failing test. Weak evidence is only a guess: a test that fails at random
  usually gets one. Even a strong link isn't proof, so try `confirm`.
- **Numbered suspects** explain different failures. **Or else** marks a test that the logs can hardly
  tell from the one above it, such as a neighbor in the same file.
- **Or only with help?** has all the tests that ran before each of those failures, in case it takes
  two of them.

On four cores, 1,000 builds of 5,000 tests on 8 workers (390 MB of logs) take 1.5 s and 160 MB. The
time grows with the number of tests that ever failed. If all 5,000 did, it's 6 s, and if all of
100,000 did, in 20 builds, it's two or three minutes. One test with a million runs, half of them
failures, takes a second. But it can take minutes if two of its suspects have exactly the same chance
by coincidence, and not because their counts are the same or symmetrical.

## Parametrized tests
If each variant of a test has its own name, such as `test_price[eur]`, the evidence is spread thin.
To treat them as one test:

    out/ranbefore suspects ci.log --merge-params

Tests then go by their **short names**. The pairs of square brackets at a name's end are dropped, with
their contents and the spaces before each. So `test_price[eur]`, `test_price[a] [b[0]]`, `test_price[]`
and `test_price` are all `test_price`, and `app/[id]/page > renders [dark]` is
`app/[id]/page > renders`. A name that begins with `[`, or doesn't end in `]`, stays whole. A run of any
variant is a run of that one test, and the report prints only short names. `--test` takes any variant's
name. In the log, an ending still has to repeat its start's whole name.

There's a limit where a name's brackets don't all pair up. If it ends in `]`, everything from its first
`[` is dropped, with any spaces just before that. So `t[[]` is `t`, but `app/[id]/page [[]` is `app/`,
and **can be merged with unrelated tests**.

A test is never its own suspect, so **the option can't find one variant that breaks another** of the
same test. Leave it out to look for that. `lives` and `confirm` don't take it, so give them a
variant's whole name.

## Confirming a suspect
    ranbefore confirm LOG... --test NAME --runner COMMAND

A **trial** has `/bin/sh` run COMMAND, with an ordering's names as the shell's arguments and no input.
COMMAND should run those tests in one process, and write their events on standard output. Its standard
error is passed on, along with a line for each trial, and its exit code is ignored. After `--timeout`
seconds (600) it's killed with all that it started, and what it wrote stands.

- A COMMAND that contains `"$@"` is run as written, as in `--runner 'sh run.sh "$@" | tee out.txt'`.
  It only has to be a whole shell command.
- Any other has `"$@"` added, so it has to be one command. It's refused if, apart from blank space at
  its end, it has a `|`, a `;`, a line break or an `&` that isn't straight after `>`, even in quotes.
  It's also refused if arguments can't follow it, as with `MODE=fast`.

A trial ends as its last test did. But it's **void**, and neither a pass nor a failure, unless no line
is damaged, only one life started tests, and those were exactly the ordering. An ordering **always**
fails, or passes, if it does so in all of `--tries` trials (3). `--no-ending-fails` applies here too.

NAME has to always pass alone, or there's no search. Then each numbered suspect's shortest failure
that's without the suspects above it is replayed, or the shortest of all if there's no suspect.
- **Not reproduced:** NAME doesn't always fail after the tests that ran before that failure.
- **Confirmed:** it always fails after the tests shown, and always passes with any one left out.
- **Not confirmed:** it always fails after them, but with some one left out it neither always fails
  nor always passes.

**The runner has to reset files and databases** for each trial, as `rm -f state; sh run.sh "$@"` does.
Otherwise what one trial leaves behind can fail the later ones, and an innocent test looks guilty. So
after each search that ends with an ordering, confirmed or not, NAME gets `--tries` new trials alone.
Unless they all pass, these lines take the place of the result, and there are no more searches:

    alone again: 3 failed, 0 passed
    no conclusion: the runner may have to reset what tests leave behind

This check can miss what's left behind, as when a later trial removes it, or when it only breaks NAME
together with another test.

With three tries, a search takes at most 50 trials for one polluter among 1,000 earlier tests, and 100
for two that are both needed, counting all those of NAME alone. `confirm` exits with 2 if NAME never
failed, if a name to be passed begins with `-`, if COMMAND is refused, or if the very first trial is
void. What the trials show doesn't otherwise change the exit code.

Names are never put in the shell's script. But they'll be run if COMMAND itself runs its arguments, as
`eval` does, or turns out to be nothing, as an unset `$RUNNER` does.

## What's proved, and what's tested
A **life** is the tests that one process ran, in order, up to a restart or a cut (see "The log").

The proofs cover what the log shows, and take on trust how each line was parsed. They can't see a
restart that left no trace, or tell that lines which are repeated within one log are copies. Those
count as more runs.

Proved of the lives:
- However the lines are interleaved, a process's lives are rebuilt from its own events alone, in order,
  and from one log. Every test that started in them is in exactly one life, under its own name.
- A life never spans a restart, or an unreadable event that could be its process's and comes between
  two of its tests. That its own unreadable event also cuts it in the middle of a test is only tested.
- A cut forgets no test. Those that **may have run** before a life are exactly the ones that its
  process started or ended earlier, since its last readable restart.
- A life is only said to have exited, crashed or restarted if its next event says so. Each `exit` and
  `crash` ends a life, unless it comes straight after another or after damage.
- A run has passed only if the process's very next event says that this test passed. So a test with
  no ending is never counted as passed.
- A line counts as damaged if it's torn or malformed, ends a test that wasn't running, or starts one
  while another is running.
- If a process was in an earlier log, its first line in this one counts as damaged, and none of its
  runs here is counted.

Proved of `--merge-params`:
- A short name is as described above, and variants with the same one are one test. If a name's brackets
  pair up, nothing outside them is dropped but spaces.
- Each run of each variant is kept once, under its short name, in the same place in the same life and
  with the same outcome.
- A test may have run before a life exactly when one of its variants may have.

Proved of what `suspects` finds in those lives:
- Each test that failed or had no ending is reported exactly once. With `--test`, only that test is.
- A suspect ran before a failure, in the same life. A run with no ending is only a failure with
  `--no-ending-fails`.
- A cleaner ran after its suspect and before a run that passed, in one life, with no other run of the
  suspect between them. No test is its own suspect or cleaner.
- A test's totals, the counts of every suspect and cleaner, and those without any numbered suspect
  are exact. They count each run that they cover once.
- A run is "after" a suspect that ran earlier in its life. Otherwise, if the suspect may have run
  before that life, the run is "not known", and is neither for nor against. Only the rest are "without".
- A suspect's rows add up to the test's totals. A cleaner has no run that's "not known", and its rows
  add up to its suspect's "after it".
- The shortest failure is a real failure after that suspect, and no other failure after it had fewer
  earlier runs in its life.
- An ordering has at most 8 tests. Apart from "passes alone?", they ran in that order in one life,
  perhaps with others between, and the last one ended there as the ordering predicts.

Proved of `confirm`:
- There's no search unless every trial of the test alone passed.
- A search's ordering is only printed if `--tries` new trials of the test alone then passed too.
- The ordering that a search ends with failed in every trial, and doesn't always fail with any one
  earlier test left out. It's confirmed exactly when every trial with one left out passed. A void trial
  is neither a pass nor a failure.
- That ordering's tests ran in that order in one life, perhaps with others between, ending in the
  failure named.
- No ordering gets more than `--tries` trials, and a row counts exactly that many, each as it ended.
  The one exception is the test alone after a search, whose row counts just its new trials.
- A trial with no damaged line ends as its last test did, if just one life started tests and those were
  exactly the ordering. Otherwise it's void.
- The other commands start no program.

Only tested:
- For `confirm`: that names go only where the runner says `"$@"` or else to its one command, that they
  arrive unchanged and aren't run, that it's stopped in time, that a damaged line makes a trial void,
  that the right failures are replayed with all their earlier tests, how many trials a search takes,
  that none follows "no conclusion", and the refusals.
- Reading the files, finding and parsing the events in a line, and telling whose an unreadable event is.
- The statistics, the ranking and its ties, that the ranking leaves out the runs that are "not known",
  that an accusation's counts speak for it, and that any suspect, cleaner or ordering is found at all.
- Passing the options, the logs and the lives from one proved part to the next, the order of the
  report and of a worker's processes, printing the report and the warnings, and the exit code.

The tests run the whole command on generated logs, two at a time, with damaged lines and both with and
without `--no-ending-fails` and `--merge-params`. They compare its counts, orderings, shortest failures
and warnings with a separate model. They also check the ranking against whole-number arithmetic, look
for planted faults in a million runs, tear a line and stop a log at every byte, time processes that
repeat one test half a million times or are cut 100,000 times, time reports in which very many suspects
tie or nearly do, and run the orderings that are proposed for example/.
`confirm` is checked against that model too, and is run with erratic fake runners and real ones.
