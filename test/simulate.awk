# Writes the logs of a made-up suite, shuffled anew for each build. Pass builds, tests and workers
# with -v. The faults that it plants are:
#   test_2 fails after test_1, unless test_3 ran between them
#   test_6 fails after either test_4 or test_5
#   test_9 fails after both test_7 and test_8
#   test_11 crashes its process after test_10
#   test_12 to test_21 fail one time in ten, for no reason
# With -v broken=1, every test also fails in the first build.

# Park and Miller's generator, since rand() differs from one awk to the next.
function below(n) {
  seed = seed * 48271 % 2147483647
  return seed % n
}

function say(worker, event) { print "@ranbefore", build, "gw" worker, pid[worker], event }

function boot(worker,   test) {
  pid[worker] = ++last_pid
  for (test = 1; test <= 10; test++) has_run[worker, test] = 0
  say(worker, "boot")
}

function fails(worker, test) {
  if (broken && build == 1) return 1
  if (test == 2) return has_run[worker, 1]
  if (test == 6) return has_run[worker, 4] || has_run[worker, 5]
  if (test == 9) return has_run[worker, 7] && has_run[worker, 8]
  return test >= 12 && test <= 21 && below(10) == 0
}

function finish(worker,   test) {
  test = running[worker]
  if (!test) return
  running[worker] = 0
  if (test == 11 && has_run[worker, 10]) return boot(worker)
  say(worker, (fails(worker, test) ? "fail" : "pass") " test_" test)
  if (test <= 10) has_run[worker, test] = 1
  if (test == 3) has_run[worker, 1] = 0
}

BEGIN {
  if (!seed) seed = 1
  for (at = 0; at < tests; at++) order[at] = at + 1
  for (build = 1; build <= builds; build++) {
    for (worker = 0; worker < workers; worker++) boot(worker)
    for (at = 0; at < tests; at++) {
      other = at + below(tests - at)
      test = order[other]; order[other] = order[at]; order[at] = test
      worker = below(workers)
      finish(worker)
      running[worker] = test
      say(worker, "start test_" test)
    }
    for (worker = 0; worker < workers; worker++) { finish(worker); say(worker, "exit") }
  }
}
