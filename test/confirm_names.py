#!/usr/bin/env python3
# Checks where the built program's `confirm` puts the tests' names. They may only go where a runner says
# "$@", or else to its one command. They have to arrive unchanged, and never be run or written to.
import itertools, os, shlex, subprocess, sys
from pathlib import Path

RUNNER = shlex.join([sys.executable, "-S", str(Path(__file__).with_name("runner.py"))])
SEVERAL_COMMANDS = 'put "$@" where the names go'


def log_failure(earlier, victim="v"):
    """Logs a failure after the earlier tests, which RUNNER will need all of to bring it on."""
    events = [f"{word} {name}" for name in earlier for word in ["start", "pass"]]
    events += [f"start {victim}", f"fail {victim}"]
    Path("ci.log").write_text("".join(f"@ranbefore 1 w 5 {event}\n" for event in events), "utf-8")
    Path("needed").write_text("".join(f"{name}\n" for name in earlier), "utf-8")


def confirm(runner, *options, victim="v", exit_code=0):
    command = [os.environ["PROGRAM"], "confirm", "ci.log", "--test", victim, "--runner", runner, *options]
    ended = subprocess.run(command, capture_output=True, encoding="utf-8", timeout=50)
    assert ended.returncode == exit_code, ended
    return ended


def expect_refused(message, runners, victim="v"):
    for runner in runners:
        ended = confirm(runner, victim=victim, exit_code=2)
        assert message in ended.stderr and ended.stdout == "", ended


# These commands do nothing but leave a file with their arguments.
commands = ["first", "second", "v"]
os.mkdir("bin")
os.environ["PATH"] = os.path.abspath("bin") + ":" + os.environ["PATH"]
for command in commands:
    Path("bin", command).write_text(f'#!/bin/sh\necho "$@" > {command}.got\n')
    Path("bin", command).chmod(0o755)

# Names arrive unchanged, and none is run. The last has code points that can stand for raw bytes.
names = ["$(touch ran)", "`touch ran`", "; touch ran", "'; touch ran; '", '"; touch ran; "', "> ran"]
names += ["*", "~", "$HOME", "a  b", "a\\", "+x", "@file", "a\t\r\x1bb", "\U0010fe80\U0010feff"]
log_failure(names)
output = confirm(RUNNER, "--tries", "1").stdout
assert "\n  confirmed: " in output and output.count("\n  without") == len(names), output
assert not os.path.exists("ran")

# A runner is refused if a name after it would be run, written to or changed.
expect_refused("arguments can be added", ["", " ", "MODE=fast", "2> log", "true >", "true \\", "sh <<END"])
expect_refused(SEVERAL_COMMANDS, ["true;", "true &", "true &&", "true |", "true; 2> log"])
expect_refused(SEVERAL_COMMANDS, ["sh <<END\nEND() { \\$1; }\nEND"])

# So is one that may have several commands, or that says where the names go but isn't whole.
expect_refused(SEVERAL_COMMANDS, ["v 'a|b'", 'v "a;b"', "v 'a\nb'", "\nv", r"v a\&b", "v &> log", "v <&0"])
expect_refused(SEVERAL_COMMANDS, ['v ">&&"', r"v \>& v", "v $@; v", 'v "${@}"; v'])
expect_refused("a whole shell command", ['v "$@" |', 'v "$@"\nif v'])
assert not any(map(os.path.exists, ["ran", "v", "v.got"]))

# Any other shell code will do, and only runs for the trials.
log_failure(["p"])
os.remove("trials")
counted = f"echo >> starts # don't mind\ncd . && A=1 {RUNNER} \"$@\" 2>&1\n"
assert "\n  confirmed: p v\n" in confirm(counted, "--tries", "1").stdout
assert Path("starts").read_text() == Path("trials").read_text()

for runner in [
    f"{RUNNER} 2>&1 \n",
    rf"A='\>&' {RUNNER}",
    f'({RUNNER} "$@")',
    f'NAME() {{ {RUNNER} "$@"; }}; NAME "$@";',
]:
    assert "\n  confirmed: p v\n" in confirm(runner, "--tries", "1").stdout, runner

# Here the names are files, which the wrong command would empty or remove.
os.mkdir("tests")
files = ["tests/p.sh", "tests/v.sh"]
for name in files:
    Path(name).write_text("intact")
log_failure(["tests/p.sh"], victim="tests/v.sh")
expect_refused(SEVERAL_COMMANDS, [f"{RUNNER} | tee out.txt", f"{RUNNER}; rm -f scratch"], victim="tests/v.sh")
assert confirm(f'{RUNNER} "$@" | tee out.txt; rm -f scratch', victim="tests/v.sh").stdout == """\
tests/v.sh alone: 0 failed, 3 passed
from run 2 of build 1, worker w, pid 5:
  confirmed: tests/p.sh tests/v.sh
  in full: 3 failed, 0 passed
  without tests/p.sh: 0 failed, 3 passed
"""
assert all(Path(name).read_text() == "intact" for name in files)


def who_got_the_name(runner):
    """Returns the commands that ran, and those that were given the test's name."""
    confirm(runner, victim="victim", exit_code=2)  # It's refused, or its first trial is void.
    ran = [command for command in commands if os.path.exists(f"{command}.got")]
    named = [command for command in ran if "victim" in Path(f"{command}.got").read_text()]
    for command in ran:
        os.remove(f"{command}.got")
    return ran, named


# Two commands are joined by every short string of the shell's punctuation.
log_failure([], victim="victim")
for size in range(4):
    for marks in itertools.product("|&;\n><\\", repeat=size):
        joint = "".join(marks)

        runner = f"first {joint} second"
        ran, named = who_got_the_name(runner)
        assert not named or ran == ["first"], f"{runner!r} gave the name to {named}"

        runner = f'first "$@" {joint} second'
        ran, named = who_got_the_name(runner)
        assert named == [each for each in ran if each == "first"], f"{runner!r} gave it to {named}"

both = ["first", "second"]
for joint in ["|", ";", "&&", "\n", "& wait;"]:
    assert who_got_the_name(f'first "$@" {joint} second') == (both, ["first"]), joint
    assert who_got_the_name(f'first {joint} second "$@"') == (both, ["second"]), joint
    assert who_got_the_name(f'first "$@" {joint} second "$@"') == (both, both), joint
