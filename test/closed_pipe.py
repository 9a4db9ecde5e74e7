#!/usr/bin/env python3
"""Runs the built program, $PROGRAM, with its output going to a pipe that nobody reads."""
import os
import signal
import subprocess

from helpers import run, write


def check_closed_pipe():
    """A command whose reader has gone is still done, and ends as other tools do."""
    write("region", "##\n")
    run("new", "order", "region")
    reader, writer = os.pipe()
    os.close(reader)
    ended = subprocess.run([os.environ["PROGRAM"], "advance", "order", "2011-01-01"], stdout=writer)
    assert ended.returncode == -signal.SIGPIPE and run("status", "order").startswith("2011-01-01: ")


if __name__ == "__main__":
    check_closed_pipe()
