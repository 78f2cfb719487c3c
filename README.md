# ranbefore

Some tests fail only when another test, a **polluter**, ran before them in the same process.
`ranbefore` reads the logs of many builds, works out what each worker process ran, and ranks the earlier
tests that seem to make later ones fail. It also finds the **cleaners**, which are tests that undo a
polluter's harm, and proposes short orderings to try. It has three commands:

- `suspects` ranks the suspects for each test that went wrong.
- `lives` lists what each worker process ran, in order.
- `confirm` runs your tests, to find out which earlier ones a failure really needs.

## Try it
example/ has a small Python suite with two such faults, and a script that runs 100 builds of it. Run
these commands from the top of this project:

    stet release -o out/ranbefore
    python3 example/ci.py > ci.log
    out/ranbefore suspects ci.log --test test_receipt

Apart from the process ID, the last one prints:

    Read 100 builds, 218 worker processes and 700 test runs.

    test_receipt: 18 failed, 82 passed
      suspect 1: test_euro_prices
        strong evidence: 96 for, 4 against
        after it    18 failed   4 passed
        without it   0 failed  78 passed
        cleaner 1.1: test_reset_currency
          strong evidence: 22 for, 0 against
          with it between      0 failed  4 passed
          without it between  18 failed  0 passed
      orderings to try, each in a new process:
        passes alone?  test_receipt
        fails?         test_euro_prices test_receipt
        passes again?  test_euro_prices test_reset_currency test_receipt
      shortest failure after suspect 1: run 2 of build 30, worker w0, pid 4074

So `test_receipt` only failed after `test_euro_prices`, and never if `test_reset_currency` ran between
them. To settle that suspicion, have `confirm` run the tests:

    out/ranbefore confirm ci.log --test test_receipt --runner 'python3 example/worker.py try w0'

It reports its progress on standard error, and prints:

    test_receipt alone: 0 failed, 3 passed
    from run 2 of build 30, worker w0, pid 4074:
      confirmed: test_euro_prices test_receipt
      in full: 3 failed, 0 passed
      without test_euro_prices: 0 failed, 3 passed

You can also see what that worker ran, or report on every test that went wrong, with crashes taken as
failures:

    out/ranbefore lives ci.log --build 30 --worker w0
    out/ranbefore suspects ci.log --no-ending-fails

The commands take any number of files and folders, or `-` for standard input, and have `--help`.
The exit code is 0 for a report, 1 for a report from logs with damaged lines (which are named on
standard error), 2 if there was nothing usable to report on, and 3 if the output was lost.

## Logging your own tests
Have your test runner write a line for each event, as example/worker.py does. Write each line in one
piece, with its line break. Other lines are ignored, and so is anything before the marker, such as a
timestamp.

    @ranbefore BUILD WORKER PID EVENT

BUILD and WORKER are single words. If a build has shards or retries, put those in BUILD too, so that
no two processes share all three fields. A process's lines have to be in one log, in order.

| EVENT | Meaning |
|-|-|
| `start TEST` | A test begins. Its name is the rest of the line. |
| `pass TEST`, `fail TEST`, `skip TEST` | It ends. Write one, after its teardown. |
| `boot` | A new process begins. It's only needed if a process ID can be used again, as in a container. |
| `exit`, `crash` | The process ended. These are optional. |

The rest of this page uses a few words for what the logs show:
- A **build** is one execution of the whole suite, and a **run** is one execution of one test.
- A run has **no ending** if the log doesn't say how it ended, as after a crash. It's neither a pass nor
  a failure, unless `--no-ending-fails` makes it a failure.
- A **restart** is a `boot`, an `exit` or a `crash`.
- A **cut** is a place where damage may hide a restart. An event that's torn or malformed makes one in
  any process that it could have restarted (NOTES.md has the details). So do lines that don't fit
  together, such as an ending with no start.
- A **life** is the tests that one process ran, in order, up to a restart or a cut. A test **may have
  run** before a life if its process started or ended it earlier, since its last readable restart.

## Reading a report
- A run is **after** a suspect that ran earlier in its life. Otherwise, if the suspect may have run
  before that life, the run is **not known**. Only the rest are **without** it.
- A run is **for** a suspect if it failed after it or passed without it, and **against** it if it did
  the opposite. Runs that were skipped or have no ending are shown, but are neither. A cleaner's counts
  are of the runs after its suspect.
- Runs that are not known are neither for nor against, and play no part in a suspect's rank or its
  strength. The row **without any numbered suspect** leaves them out too.
- **Strong evidence** means that luck would give so clear a link less than 1% of the time, allowing
  for the number of tests compared for that one failing test. Weak evidence is only a guess, and a test
  that fails at random usually gets one. Even a strong link isn't proof, so try `confirm`.
- **Numbered suspects** explain different failures. **Or else** marks a test that the logs can hardly
  tell from the one above it, such as a neighbor in the same file.
- **Or only with help?** has all the tests that ran before each of those failures, in case it takes
  two of them.
- The **shortest failure** is the one with the fewest earlier runs in its life.

## Parametrized tests
If each variant of a test has its own name, such as `test_price[eur]`, the evidence is spread thin.
To treat them as one test, add `--merge-params`:

    out/ranbefore suspects ci.log --merge-params

Tests then go by their **short names**. The pairs of square brackets at a name's end are dropped, with
their contents and the spaces before each. So `test_price[eur]`, `test_price[a] [b[0]]`, `test_price[]`
and `test_price` are all `test_price`, and `app/[id]/page > renders [dark]` is
`app/[id]/page > renders`. A name that begins with `[`, or doesn't end in `]`, stays whole. Any other
whose brackets don't all pair up loses everything from its first `[`, with the spaces just before that.

A run of any variant is a run of that one test, and the report prints only short names. `--test` takes
any variant's name. In the log, an ending still has to repeat its start's whole name. `lives` and
`confirm` don't take the option, so give them a variant's whole name.

## Confirming a suspect
    ranbefore confirm LOG... --test NAME --runner COMMAND

A **trial** has `/bin/sh` run COMMAND, with an ordering's names as the shell's arguments and no input.
COMMAND should run those tests in one process, and write their events on standard output. Its standard
error is passed on, along with a line for each trial, and its exit code is ignored. After `--timeout`
seconds (600) it's killed with all that it started, and what it wrote stands.

- A COMMAND that contains `"$@"` is run as written, as in `--runner 'sh run.sh "$@" | tee out.txt'`.
  It only has to be a whole shell command.
- Any other has `"$@"` added, so it has to be one command. It's refused if, apart from blank space at
  its end, it has a `|`, a `;`, a line break or an `&` that isn't straight after `>`, even in quotes.
  It's also refused if arguments can't follow it, as with `MODE=fast`.

A trial ends as its last test did. But it's **void**, and neither a pass nor a failure, unless no line
is damaged, only one life started tests, and those were exactly the ordering. An ordering **always**
fails, or passes, if it does so in all of `--tries` trials (3). `--no-ending-fails` applies here too.

NAME has to always pass alone, or there's no search. Then each numbered suspect gets a search, from its
shortest failure that's without the suspects above it. If there's no suspect, there's one search, from
the shortest failure of all. A search replays the tests that ran before that failure, and leaves them
out until no one more can be. It has one of four results:
- **Not reproduced** means that NAME doesn't always fail after the tests that ran before that failure.
- **Confirmed** means that it always fails after the tests shown, and always passes with any one left out.
- **Not confirmed** means that it always fails after them, but with some one left out it neither always
  fails nor always passes.
- **No conclusion** takes the place of either of the last two if NAME no longer always passes alone,
  in `--tries` new trials. There are then no more searches.

**The runner has to reset files and databases** for each trial, as `rm -f state; sh run.sh "$@"` does.
Otherwise what one trial leaves behind can fail the later ones, and an innocent test looks guilty.
That's what "no conclusion" warns of:

    alone again: 3 failed, 0 passed
    no conclusion: the runner may have to reset what tests leave behind

`confirm` exits with 2 if NAME never failed, if a name to be passed begins with `-`, if COMMAND is
refused, or if the very first trial is void. What the trials show doesn't otherwise change the exit code.

## Limits

### In the logs
- The format has no checksum, so damage that reads as a good event is believed. If a process ID is used
  again and its `boot` line is missing or reads as another process's, as `1 w. 5 boot` does, two lives
  are taken as one. If two workers in the same test write their lines in pieces, one can get the
  other's `pass`.
- A test whose lines are all lost isn't seen, so the runs after it count as "without" it.
- Lines that are repeated within one log aren't seen to be copies, and count as more runs.
- A process is only read from the first log that has it. So one whose log is rotated loses its later
  runs, with a warning.
- Spaces at the ends of a test's name are dropped.
- Compressed logs aren't read, and nor are those in UTF-16.

### In a report
- A second cleaner is missed if it only shows later in a streak that began after the first cleaner. A
  **streak** is a test's runs in one life that end the same way in a row.
- With `--merge-params`, a variant that always fails can get an innocent test strongly accused, if that
  test runs between it and the other variants.
- A test is never its own suspect, so `--merge-params` can't find one variant that breaks another of
  the same test, and may accuse a test between them. Leave the option out to look for that.
- With `--merge-params`, a name whose brackets don't pair up can be merged with unrelated tests. For
  example, `app/[id]/page [[]` becomes `app/`.

### In `confirm`
- "Not reproduced" is also printed when every trial of the ordering was void, so read its counts.
- The new trials alone can miss what a test leaves behind, as when a later trial removes it, or when it
  only breaks NAME together with another test.
- Names are never put in the shell's script. But they'll be run if COMMAND itself runs its arguments,
  as `eval` does, or turns out to be nothing, as an unset `$RUNNER` does.

### In speed
- On four cores, 1,000 builds of 5,000 tests on 8 workers (390 MB of logs) take 1.5 s and 160 MB. The
  time grows with the number of tests that ever failed. If all 5,000 did, it's 6 s, and if all of
  100,000 did, in 20 builds, it's two or three minutes.
- One test with a million runs, half of them failures, takes a second. But it can take minutes if two
  of its suspects have exactly the same chance by coincidence, and not because their counts are the
  same or symmetrical.
- With three tries, a search takes at most 50 trials for one polluter among 1,000 earlier tests, and
  100 for two that are both needed, counting all those of NAME alone. Other searches have no limit, and
  a leak that needs hundreds of earlier tests can take `confirm` thousands of trials.

## What's proved, and what's only tested
The compiler proves these promises for every input. They cover what the logs show, and take on trust
how each line was parsed.

1. **A suspect ran before a failure in the same life,** and a life never spans a restart. A cleaner ran
   between its suspect's last run and a run that passed, in one life. No test is its own suspect or cleaner.
2. **A test with no ending is never counted as passed.** A run has passed only if its process's very
   next event says so.
3. **The counts are exact.** A test's totals, and the rows and the runs for and against of every suspect
   and cleaner, count each run that they cover once. A run is never "without" a suspect that may have
   run before it.
4. **No test is lost.** However the lines are interleaved, a process's lives are rebuilt from its own
   events in one log, and every test that started in them is in exactly one life, in order. Unless
   `--test` chooses one, each test that failed or had no ending is reported exactly once.
5. **A line that doesn't fit counts as damaged.** That's one that's torn or malformed, ends a test that
   wasn't running, or starts one while another is running.
6. **What a report gives you to try really happened.** The shortest failure is a real one, and none
   after that suspect is shorter. An ordering has at most 8 tests. Apart from "passes alone?", they ran
   in that order in one life, perhaps with others between, and the last one ended as the ordering predicts.
7. **`--merge-params` keeps each run once,** under its short name, in the same place and with the same
   outcome.
8. **`confirm` only confirms what its trials showed.** Every trial of a confirmed ordering failed, every
   trial with one earlier test left out passed, and the test always passed alone, both before and after
   the search. Its tests also ran in that order in one life, perhaps with others between, ending in the
   failure named.
9. **Only `confirm` starts another program.**

`stet prove --list-claims` lists the exact claims, along with many smaller ones.

The rest is only tested:
- Reading the files, parsing a line's events and telling whose an unreadable event is are only tested.
  So is the cut that a process's own unreadable event makes in the middle of a test.
- The statistics and the ranking are only tested. That includes ties, that the ranking leaves out the
  runs that are not known, that an accusation's counts speak for it, and that any suspect, cleaner or
  ordering is found at all.
- For `confirm`, it's only tested that names go just where the runner says `"$@"` or else to its one
  command, that they arrive unchanged and aren't run, that the runner is stopped in time, and that a
  damaged line makes a trial void. So are the choice of failures and of the tests to replay, how many
  trials a search takes, that no search follows "no conclusion", and the refusals.
- Passing the options, the logs and the lives from one proved part to the next is only tested. So are
  all that's printed, the order that it's in, and the exit code.

The tests run the whole program on generated logs with damaged lines, and compare its reports, its
warnings and the failures that `confirm` replays with a separate model. They check the ranking against
whole-number arithmetic, and tear a line and stop a log at every byte. The scripts in test/ look for
planted faults in a million runs, time the program on awkward logs, and run `confirm` with real runners.
To check everything, run `stet prove --thorough` and then `stet test --thorough --scripts`.
