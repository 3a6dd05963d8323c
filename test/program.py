"""Runs the built program, $PROGRAM, for the scripts."""
import os, subprocess


def attempt(*arguments, piped=None, under=(), timeout=None):
    """Returns how it ended. `under` is a command to start it with, such as time."""
    command = [*under, os.environ["PROGRAM"], *arguments]
    return subprocess.run(command, input=piped, capture_output=True, timeout=timeout)


def run(*arguments, problem=None, **options):
    """Returns what it printed. It has to report just this problem, or succeed if there's none."""
    done = attempt(*arguments, **options)
    expected = (1, f"subshare: {problem}\n") if problem else (0, "")
    assert (done.returncode, done.stderr.decode()) == expected, (arguments[:3], done.stderr)
    return done.stdout
