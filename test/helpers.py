# Writes logs for the scripts here, in the shorthand of src/shorthand.tests, and reports on them.
import os, subprocess


def lines_of(build, word):
    event = f"@ranbefore {build} w 5"
    name, mark = word[:-1], word[-1]
    if word == "stray":
        return "@ranbefore oops\n"
    if mark == "!":
        return f"{event} start {name}\n{event} fail {name}\n"
    return f"{event} start {word}\n{event} pass {word}\n"


def write_log(builds):
    """Each build is a text in which "a" passes, "a!" fails and "stray" is a damaged line."""
    with open("log", "w") as log:
        for build, words in enumerate(builds, 1):
            log.writelines(lines_of(build, word) for word in words.split())


def suspects(*options, exit_code=0, timeout=30):
    """Returns the built program's report on the log, and leaves its warnings in a file."""
    command = [os.environ["PROGRAM"], "suspects", "log", *options]
    with open("warnings", "w") as warnings:
        ended = subprocess.run(command, stdout=subprocess.PIPE, stderr=warnings, text=True, timeout=timeout)
    assert ended.returncode == exit_code, (ended.returncode, open("warnings").read())
    return ended.stdout
