# Notes

## Open questions
None.

## Rules that must always hold
1. A test is only accused if it ran before a failure in the same worker process, with no restart
   between them.
2. A test with no ending is never counted as passed.
3. The counts beside an accusation are exact. No run is left out, and none is counted twice.
4. Every test that started appears once in its process's life, in order, however the workers' lines
   were interleaved.
5. A test is only called a cleaner if it ran between the suspect and a run that passed.
6. A line that's malformed or out of place is never passed over in silence.
7. A run is never counted as "without" a test that the log shows may have run before it in the same
   process with no restart between.
8. An accusation's rows add up to the test's totals, or for a cleaner to its suspect's "after it" row.
9. Nobody is accused on the strength of a run that's "not known" for them.
10. An ordering is confirmed only if every trial of it failed, and every trial with one earlier test
    left out passed. A void trial is neither.
11. A confirmed ordering's tests ran in that order in one life, ending in a failure.
12. A name reaches the runner unchanged, and is never run as shell code. What the runner then does
    with its arguments is the limit that README.md gives.
13. With `--merge-params`, each run of each variant is counted once, under its short name.
14. Names go only where the runner says `"$@"`, or else to its one command.
15. An ordering is confirmed only if the test always passed alone, both before and after its search.
16. Being faster changes no report. An estimate only settles a comparison that its error can't change.

## Other rules
- The log's format stays as README.md gives it, with no checksum or new field. Damage that reads as a
  good event, and a test whose lines are all lost, are limits: the rules cover what the log shows.
- Where damage is seen, missing a suspect is better than accusing one across a restart.
- A run is one execution of the failing test, and one run of the whole suite is a build. A run with no
  ending is neither a pass nor a failure, unless `--no-ending-fails` is given.
- Weak evidence for a heavily repeated test is acceptable, and so is the time that README.md gives for
  100,000 failing tests. A process that's cut 100,000 times has to be reported on in seconds.
- A test that started has run before later ones, even if it failed or was skipped.
- Where a process's lines don't fit together, its life is cut there, as it may have restarted.
- A run is "not known" for a test that didn't run earlier in its life, if an earlier readable start or
  ending of its process names that test, with no readable `boot`, `exit` or `crash` since. Any number
  of cuts may lie between. The row is only printed if it has a run, and never for a cleaner.
- An event that's torn or malformed may have been a restart. If it names a process that its log has
  already shown, that life is cut there. Otherwise it's a stray, which could be any process's, and
  cuts each of the log's lives that's between tests. It takes two strays to cut one during a test.
- A line with no marker is taken as a torn event if it has the three fields of a process that its log
  has already shown, and then an event's word.
- `lives` lists a worker's processes in the order in which they began in the logs.
- A `start` in a log's last line is taken as torn if no line break follows it.
- If a process logs several of `exit` and `crash` in a row, the first says how it ended.
- An ending with no start isn't counted as a run, but shows that its test may have run.
- If a process is in several logs, only the first counts, and the others are reported as damaged. A
  folder's logs are read in order of name, and links in it are skipped with a warning.
- Of several events on one line, only the last is read.
- Only the first 20 damaged lines are named, and the rest are counted.
- A test is never its own suspect or cleaner. A test is ranked on the runs that are known for it, and
  is only compared if some of those are after it and some are without it.
- A test's runs in one life that end the same way in a row, a streak, are all counted. The ranking
  weighs them both as one and as many, and judges each suspect or cleaner by whichever says less for
  it. As one, a streak stands as the first of its runs that's known for that suspect.
- A streak ends with its life, also at a cut.
- Suspects are ranked by Fisher's exact test, and ties go by name. Chances are compared exactly, with
  each other and with the limits, so one of exactly 1% is weak. Each numbered suspect is chosen on the
  runs that are "without" all the numbered ones above it, though its counts are of all the runs.
- An alternative ("or else") is at most 20 times as likely to be chance as the test that it follows.
- A weak suspect is only numbered if there's no strong one. A weak cleaner is only numbered if no run
  is against it.
- Cleaners are sought for numbered suspects alone, in what ran since the suspect's last run. A second
  cleaner is missed if it only shows later in a streak that began after the first.
- An ordering that `suspects` proposes has at most 8 tests.
- A printed ordering's names are quoted for a shell. A character that isn't safe to show is written
  there as `"$(printf '\011')"`, and in the rest of the report as U+FFFD.
- The report lists tests with a strong suspect first, then those with a weak one, then the rest, and
  within each by their number of failures.

### Merging variants
- With `suspects --merge-params`, every test goes by its short name, as README.md defines it, and so
  does the name given to `--test`. Only spaces are dropped before a `[`, and not tabs.
- Lives are still rebuilt from whole names, so that rule 2 holds: one variant's ending never ends
  another's run. The lives, their cuts and the warnings are the same as without the option.
- The other rules then apply to short names. So a streak can span variants, and a cut that hides any
  variant hides the test, until one of them runs again.
- If one variant always fails, a test that runs between it and the others may be accused. There's no
  warning of that.

### Confirming
- Only `confirm` runs anything. A trial runs the runner with an ordering's names as arguments. At the
  timeout it's killed with all that it started, and what it wrote stands. Its exit code is ignored.
- If the runner exits but leaves a process running, that gets one second and is then killed.
- A trial's output is a log of its own. It's void unless no line is damaged, only one life started
  tests, and those were exactly the ordering. Otherwise it ends as its last run did.
- An ordering always fails, or passes, if it does so in all of `--tries` trials. No ordering gets more,
  even if several searches come to it, and a printed row counts exactly that many. The one exception is
  the test alone, which gets that many new trials after each search that ends with an ordering.
- There's no search unless the test always passes alone. Each numbered suspect gets one, from the
  shortest failure that's after it and "without" all those above it. With no suspect there's one, from
  the failure with fewest runs before it. Ties go as for the report's shortest failure.
- A failure's ordering has the other tests that ran earlier in its life, each once, where it last ran,
  and may have any length. If it always fails, tests are left out until no one more can be.
- With three tries, one polluter among 1,000 earlier tests takes at most 50 trials, and two that are
  both needed at most 100, counting the trials alone before and after. Other searches have no
  limit, and one that needs hundreds of earlier tests takes thousands of trials.
- `confirm` refuses if the test never failed, if the very first trial is void, or if a name in any of
  the chosen failures' orderings begins with `-`. The names are checked before anything is run.
- A runner with no `"$@"` is also refused if an `&` after an escaped `>` begins a second command, as in
  `a \>& b`, since rule 14 comes first. Only a line feed counts as a line break in a runner.
- A runner may begin with `$`, as `$PYTEST` does, even though it could expand to nothing.
- A trial is void if the system can't pass its names, because one has a NUL or they're too long. A
  failure whose whole ordering can't be passed is therefore "not reproduced".
- `--timeout` is a whole number, at least 1. The runner is killed with no warning, so it can't log an
  ending for the test that hung. It's also killed if it reads from the terminal.
- The runner gets this program's folder and variables, apart from those that begin with `STET_`.
