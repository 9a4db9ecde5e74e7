#!/usr/bin/env python3
"""Runs README.md's examples in order with the built program, $PROGRAM, and compares what they print."""
import pathlib
import re
import subprocess

# An example is an indented `$ command`, with any here-document, and then the lines that it prints.
EXAMPLE = re.compile(r"^    \$ (.*<<END\n(?:.*\n)*?    END\n|.*\n)((?:    [^$].*\n)*)", re.MULTILINE)


def unindented(lines):
    return re.sub(r"^    ", "", lines, flags=re.MULTILINE)


def check_examples():
    readme = (pathlib.Path(__file__).resolve().parent.parent / "README.md").read_text()
    examples = EXAMPLE.findall(readme)
    assert 0 < len(examples) == readme.count("\n    $ ")
    for command, shown in examples:
        script = 'clearsky() { "$PROGRAM" "$@"; }\n' + unindented(command)
        printed = subprocess.run(["sh", "-c", script], check=True, stdout=subprocess.PIPE, text=True).stdout
        assert printed == unindented(shown), (command, printed)


if __name__ == "__main__":
    check_examples()
