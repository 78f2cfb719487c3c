# Writes logs for the scripts here, in the shorthand of src/shorthand.tests, and reports on them.
import functools, os, subprocess


def lines_of(word):
    if word == "stray":
        return "@ranbefore oops\n"
    name, ending = (word[:-1], "fail") if word[-1] == "!" else (word, "pass")
    return f"@ranbefore BUILD w 5 start {name}\n@ranbefore BUILD w 5 {ending} {name}\n"


# A log often has many copies of one long build.
@functools.lru_cache(maxsize=1)
def template_of(words):
    return "".join(map(lines_of, words.split()))


def write_log(builds):
    """Each build is a text in which "a" passes, "a!" fails and "stray" is a damaged line."""
    with open("log", "w") as log:
        for number, words in enumerate(builds, 1):
            log.write(template_of(words).replace("BUILD", str(number)))


def suspects(*options, exit_code=0, timeout=30):
    """Returns the built program's report on the log, and leaves its warnings in a file."""
    command = [os.environ["PROGRAM"], "suspects", "log", *options]
    with open("warnings", "w") as warnings:
        ended = subprocess.run(command, stdout=subprocess.PIPE, stderr=warnings, text=True, timeout=timeout)
    assert ended.returncode == exit_code, (ended.returncode, open("warnings").read())
    return ended.stdout
