# Notes

## Open questions
None.

## Rules that must always hold
1. A test is only accused if it ran before a failure in the same worker process, with no restart
   between them. Where damage is seen, missing a suspect is better than accusing one across a restart.
2. A test with no ending is never counted as passed.
3. The counts beside an accusation are exact. No run is left out and none is counted twice, so its rows
   add up to the test's totals, or for a cleaner to its suspect's "after it" row. With `--merge-params`,
   that goes for each run of each variant, under its short name.
4. Every test that started appears once in its process's life, in order, however the workers' lines
   were interleaved.
5. A test is only called a cleaner if it ran between the suspect and a run that passed.
6. A line that's malformed or out of place is never passed over in silence.
7. A run is never counted as "without" a test that the log shows may have run before it in the same
   process with no restart between. Nobody is accused on the strength of a run that's "not known" for them.
8. An ordering is confirmed only if every trial of it failed, every trial with one earlier test left out
   passed, and the test always passed alone, both before and after the search. A void trial is neither
   a pass nor a failure.
9. A confirmed ordering's tests ran in that order in one life, ending in a failure.
10. Names go only where the runner says `"$@"`, or else to its one command. They reach it unchanged, and
    are never run as shell code. What the runner then does with them is a limit that README.md gives.
11. Chances are compared exactly, with each other and with the limits. An estimate only settles a
    comparison that its error can't change.

## Other rules

### Reading logs
- An event that's torn or malformed cuts the life of the process that it names, if its log has already
  shown that process. Otherwise it's a stray, which could be any process's, and cuts each of the log's
  lives that's between tests. It takes two strays to cut one during a test.
- A line with no marker is taken as a torn event if it has the three fields of a process that its log
  has already shown, and then an event's word.
- A `start` in a log's last line is taken as torn if no line break follows it.
- Of several events on one line, only the last is read.
- An ending with no start isn't counted as a run, but shows that its test may have run.
- If a process logs several of `exit` and `crash` in a row, the first says how it ended.
- If a process was in an earlier log, its first line in each later one is reported as damaged.
- A folder's logs are read in order of name, and links in it are skipped with a warning.
- Only the first 20 damaged lines are named, and the rest are counted.
- A process that's cut 100,000 times has to be reported on in seconds.

### Ranking
- A test that started has run before later ones, even if it failed or was skipped.
- A test is ranked on the runs that are known for it, and is only compared if some of those are after
  it and some are without it.
- A test's runs in one life that end the same way in a row, a streak, are all counted. The ranking
  weighs them both as one and as many, and judges each suspect or cleaner by whichever says less for
  it. As one, a streak stands as the first of its runs that's known for that suspect.
- Suspects are ranked by Fisher's exact test, and ties go by name. A chance of exactly 1% is weak.
- Each numbered suspect is chosen on the runs that are "without" all the numbered ones above it, though
  its counts are of all the runs.
- An alternative ("or else") is at most 20 times as likely to be chance as the test that it follows.
- A weak suspect is only numbered if there's no strong one. A weak cleaner is only numbered if no run
  is against it.
- Cleaners are sought for numbered suspects alone, in what ran since the suspect's last run.

### Printing
- The report lists tests with a strong suspect first, then those with a weak one, then the rest, and
  within each by their number of failures.
- The "not known" row is only printed if it has a run, and never for a cleaner.
- A printed ordering's names are quoted for a shell. A character that isn't safe to show is written
  there as `"$(printf '\011')"`, and in the rest of the report as U+FFFD.
- `lives` lists a worker's processes in the order in which they began in the logs.

### Merging variants
- Only spaces are dropped before a `[`, and not tabs.
- The lives, their cuts and the warnings are the same as without `--merge-params`, so one variant's
  ending never ends another's run.
- The other rules then apply to short names. So a streak can span variants, and a cut that hides any
  variant hides the test, until one of them runs again.

### Confirming
- A failure's ordering has the other tests that ran earlier in its life, each once, where it last ran,
  and may have any length.
- No ordering gets more than `--tries` trials, even if several searches come to it, and a printed row
  counts exactly that many. The one exception is the test alone, which gets new ones after a search.
- Of failures that are equally short, `confirm` replays the one that the report would name.
- Names that begin with `-` are looked for in all the chosen failures' orderings, before anything is run.
- A runner with no `"$@"` is also refused if an `&` after an escaped `>` begins a second command, as in
  `a \>& b`. Only a line feed counts as a line break in a runner.
- A runner may begin with `$`, as `$PYTEST` does, even though it could expand to nothing.
- A trial is void if the system can't pass its names, because one has a NUL or they're too long.
- `--timeout` is a whole number, at least 1. The runner is killed with no warning, so it can't log an
  ending for the test that hung. It's also killed if it reads from the terminal.
- If the runner exits but leaves a process running, that gets one second and is then killed.
- The runner gets this program's folder and variables, apart from those that begin with `STET_`.
