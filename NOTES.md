# Notes

## Open questions
- **How should a run after a cut be counted?** Where damage cuts a life, nothing says whether the
  process restarted. We count the later runs as "without" the earlier tests. If it didn't restart, rule
  3 is broken, in either direction: 20 failures after p, and 20 passes after p and a stray line, give
  "strong evidence: 40 for, 0 against" where there's no link. The lines are reported and the exit code
  is 1, but the counts aren't marked. The alternative is a third row, "not known", that's neither for
  nor against and is left out of the ranking. That would discard much of a badly damaged log.
- **Which logs?** SPEC.md names no format. Test runners' own output seldom says which process
  started a test, so the program reads one marked line for each event, from a hook in the runner.
- **Is a test with no ending a failure?** SPEC.md only says that it isn't a pass. A canceled build
  leaves one too, so it's counted apart, as neither, unless the user asks.
- **What is a "run" in the counts?** We take it as one execution of the failing test. One run of the
  whole suite is called a build.
- **What if damage reads as a good event?** Rules 1 and 2 can only cover what the log shows. If a
  process ID is used again and the `boot` line is missing or reads as another process's (a progress dot
  makes `1 w. 5 boot`), the two lives are taken as one. And if two workers in the same test both write
  their lines in pieces, one's `pass` can land after the other's fields. A field that's new for each
  process, and a checksum, would close these, but would change the format. Where damage can be seen,
  we cut lives, and would rather miss a suspect than accuse one across a restart.

## Rules that must always hold
1. A test is only accused if it ran before a failure in the same worker process, with no restart
   between them.
2. A test with no ending is never counted as passed.
3. The counts beside an accusation are exact. No run is left out, and none is counted twice.
4. Every test that started appears once in its process's life, in order, however the workers' lines
   were interleaved.
5. A test is only called a cleaner if it ran between the suspect and a run that passed.
6. A line that's malformed or out of place is never passed over in silence.

## Other rules
- A test that started has run before later ones, even if it failed or was skipped.
- Where a process's lines don't fit together, its life is cut there, as if it had restarted. The tests
  before the cut then count as not having run before those after it.
- An event that's torn or malformed may have been a restart. If it names a process that its log has
  already shown, that life is cut there. Otherwise it's a stray, which could be any process's, and
  cuts each of the log's lives that's between tests. It takes two strays to cut one during a test.
- A line with no marker is taken as a torn event if it has the three fields of a process that its log
  has already shown, and then an event's word.
- `lives` lists a worker's processes in the order in which they began in the logs.
- A `start` in a log's last line is taken as torn if no line break follows it.
- If a process logs several of `exit` and `crash` in a row, the first says how it ended.
- An ending with no start isn't counted at all.
- If a process is in several logs, only the first counts, and the others are reported as damaged. A
  folder's logs are read in order of name, and links in it are skipped with a warning.
- Of several events on one line, only the last is read.
- Only the first 20 damaged lines are named, and the rest are counted.
- A test is never its own suspect or cleaner. A test that came before all of its runs isn't a suspect.
- A test's runs in one process that end the same way in a row are all counted. The ranking weighs them
  both as one and as many, and judges each suspect or cleaner by whichever says less for it.
- Suspects are ranked by Fisher's exact test, and ties go by name. Chances are compared exactly, with
  each other and with the limits, so one of exactly 1% is weak. Each numbered suspect is chosen on the
  runs that the ones above it didn't come before, though its counts are of all the runs.
- An alternative ("or else") is at most 20 times as likely to be chance as the test that it follows.
- A weak suspect is only numbered if there's no strong one. A weak cleaner is only numbered if no run
  is against it.
- Cleaners are sought for numbered suspects alone, in what ran since the suspect's last run.
- An ordering has at most 8 tests, and its names are quoted for a shell. A character that isn't safe to
  show is written there as `"$(printf '\011')"`, and in the rest of the report as U+FFFD.
- The report lists tests with a strong suspect first, then those with a weak one, then the rest, and
  within each by their number of failures.
