#!/usr/bin/env python3
"""Gives the built program, $PROGRAM, archives that would decode to far more than a track may have.

It starts in an empty folder.
"""
import os, pathlib, shutil, subprocess
from forgery import INDEPENDENT, MASTER, archive, cues, fingerprint, zeros

GOOD = b"No cues here.\n"
WORDS, TIMINGS = "its words are damaged", "its timings are damaged"


def run(*arguments, problem):
    done = subprocess.run([os.environ["PROGRAM"], *arguments], capture_output=True)
    expected = (1, f"subshare: packed/film.subs: bad: {problem}\n") if problem else (0, "")
    assert (done.returncode, done.stderr.decode()) == expected, (arguments, done.stderr)
    return done.stdout


def check(title, version, storage, timings, words, problem):
    """The directory says that the track has 100 bytes. Only that track is lost."""
    print(title)
    good = ("good", MASTER, fingerprint(GOOD), cues(0), b"\0" + GOOD)
    bad = ("bad", storage, fingerprint(bytes(100)), timings, words)
    os.makedirs("packed")
    pathlib.Path("packed/film.subs").write_bytes(archive(version, [bad, good]))
    pathlib.Path("packed/sequel.subs").write_bytes(archive(version, [good]))

    assert run("get", "packed/film.subs", "bad", problem=problem) == b""
    assert b"\ngood " in run("list", "packed/film.subs", problem=problem != WORDS and problem)
    run("unpack-catalog", "packed", "films", problem=problem)
    for film in "films/film", "films/sequel":
        assert os.listdir(film) == ["good"] and pathlib.Path(film, "good").read_bytes() == GOOD
    shutil.rmtree("packed")
    shutil.rmtree("films")


check("a billion zeros", 2, INDEPENDENT, cues(0), zeros(10**9), WORDS)
check("20 million cues", 2, INDEPENDENT, cues(20_000_000), b"\0", TIMINGS)
