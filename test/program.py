"""Starts the built program for the scripts in this folder, and lets them import `simulate`."""
import os
import subprocess
import sys

sys.path.insert(0, os.path.join(os.path.dirname(__file__), "..", "examples"))


def run(*arguments, stdout=subprocess.PIPE, stderr=subprocess.PIPE, pass_fds=()):
    """Returns the finished process, with the text of each stream that wasn't sent elsewhere."""
    command = [os.environ["PROGRAM"], *arguments]
    return subprocess.run(
        command, stdout=stdout, stderr=stderr, pass_fds=pass_fds, encoding="utf-8", timeout=30
    )
