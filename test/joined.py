#!/usr/bin/env python3
# Runs the built program, $PROGRAM, with runners that join two commands by every short string of the
# shell's punctuation. Names may only go where a runner says "$@", or else to its one command.
import itertools, os, subprocess

# Each command leaves a file with its arguments.
commands = ["first", "second"]
os.mkdir("bin")
for command in commands:
    with open(f"bin/{command}", "w") as script:
        script.write(f'#!/bin/sh\necho "$@" > {command}.got\n')
    os.chmod(f"bin/{command}", 0o755)

os.environ["PATH"] = os.path.abspath("bin") + ":" + os.environ["PATH"]
with open("ci.log", "w") as log:
    log.write("@ranbefore 1 w 5 start victim\n@ranbefore 1 w 5 fail victim\n")


def confirm(runner):
    """Returns the commands that ran, and those that were given the test's name."""
    words = ["confirm", "ci.log", "--test", "victim", "--runner", runner]
    ended = subprocess.run([os.environ["PROGRAM"], *words], capture_output=True)
    assert ended.returncode == 2, runner  # It's refused, or its first trial is void.

    ran = [command for command in commands if os.path.exists(f"{command}.got")]
    named = [command for command in ran if "victim" in open(f"{command}.got").read()]
    for command in ran:
        os.remove(f"{command}.got")
    return ran, named


for size in range(4):
    for marks in itertools.product("|&;\n><\\", repeat=size):
        joint = "".join(marks)

        runner = f"first {joint} second"
        ran, named = confirm(runner)
        assert not named or ran == ["first"], f"{runner!r} gave the name to {named}"

        runner = f'first "$@" {joint} second'
        ran, named = confirm(runner)
        assert named == [each for each in ran if each == "first"], f"{runner!r} gave it to {named}"

for joint in ["|", ";", "&&", "\n", "& wait;"]:
    assert confirm(f'first "$@" {joint} second') == (commands, ["first"]), joint
    assert confirm(f'first {joint} second "$@"') == (commands, ["second"]), joint
    assert confirm(f'first "$@" {joint} second "$@"') == (commands, commands), joint
