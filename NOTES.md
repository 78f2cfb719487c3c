# Notes

## Open questions
- **Which logs?** SPEC.md names no format. Test runners' own output seldom says which process
  started a test, so the program reads one marked line for each event, from a hook in the runner.
- **Is a test with no ending a failure?** SPEC.md only says that it isn't a pass. A canceled build
  leaves one too, so it's counted apart, as neither, unless the user asks.
- **What is a "run" in the counts?** We take it as one execution of the failing test. One run of the
  whole suite is called a build.

## Rules that must always hold
1. A test is only accused if it ran before a failure in the same worker process, with no restart
   between them.
2. A test with no ending is never counted as passed.
3. The counts beside an accusation are exact. No run is left out, and none is counted twice.
4. Every test that started appears once in its process's life, in order, however the workers' lines
   were interleaved.
5. A test is only called a cleaner if it ran between the suspect and a run that passed.
6. Damage to a log is never passed over in silence.
