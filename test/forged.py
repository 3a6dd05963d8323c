#!/usr/bin/env python3
"""Gives the built program, $PROGRAM, archives that would decode to far more than a track may have.

It starts in an empty folder. Run it by hand with --memory, which needs GNU time, to also check that
no command takes over 1 GB beyond the archive's size.
"""
import os, pathlib, shutil, sys
from forgery import DROPPED, INDEPENDENT, KEPT, LEANING, MASTER
from forgery import archive, cues, fingerprint, old_timings, old_words, plan, zeros
from program import run

GOOD = b"No cues here.\n"
NO_CUES = {1: old_timings(0).finish(), 2: cues(0)}
TIMER = ["time", "-q", "-f", "%M", "-o", "peak"] if "--memory" in sys.argv else []


def measure(*arguments, **options):
    """Runs a command, and with --memory also checks how much it took."""
    printed = run(*arguments, under=TIMER, **options)
    if TIMER:
        peak = 1024 * int(pathlib.Path("peak").read_text())
        print(f"  {arguments[0]} took {peak // 10**6} MB")
        assert peak <= 10**9 + os.path.getsize("packed/film.subs")
    return printed


def check(title, version, storage=INDEPENDENT, timings=None, words=b"\0"):
    """The directory says that the track has 100 bytes. Only that track is lost."""
    print(f"{title}, in version {version}")
    damage = "its timings are damaged" if timings else "its words are damaged"
    problem = f"packed/film.subs: bad: {damage}"
    good = ("good", MASTER, fingerprint(GOOD), NO_CUES[version], b"\0" + GOOD)
    bad = ("bad", storage, fingerprint(bytes(100)), timings or NO_CUES[version], words)
    packed = archive(version, [bad, good])
    os.mkdir("packed")
    pathlib.Path("packed/film.subs").write_bytes(packed)
    pathlib.Path("packed/sequel.subs").write_bytes(archive(version, [good]))

    assert measure("get", "packed/film.subs", "bad", problem=problem) == b""
    assert b"\ngood " in measure("list", "packed/film.subs", problem=problem if timings else None)
    measure("unpack-catalog", "packed", "films", problem=problem)
    measure("unpack", "/dev/stdin", "films/piped", problem=f"/dev/stdin: bad: {damage}", piped=packed)
    for film in "films/film", "films/sequel", "films/piped":
        assert os.listdir(film) == ["good"] and pathlib.Path(film, "good").read_bytes() == GOOD

    measure("remove", "packed/film.subs", "bad")
    assert measure("get", "packed/film.subs", "good") == GOOD
    shutil.rmtree("packed")
    shutil.rmtree("films")


# There's a case for each count in either format that says how much is to be decoded.
check("a billion zeros", 2, words=zeros(10**9))
check("a block of zeros too many", 2, words=zeros(101_000_000))
check("20 million cues", 2, timings=cues(20_000_000))
check("20 million cues that lean", 2, LEANING, plan(KEPT, 1, 20_000_000))
check("20 million scenes", 2, LEANING, plan(KEPT, 20_000_000, 0))
check("200 million steps", 2, LEANING, plan(DROPPED, 100, 2_000_000))

check("a billion bytes of words", 1, words=old_words(10**9))
check("200 million cues", 1, timings=old_timings(200_000_000).run_on())
check("5 million cues that lean", 1, LEANING, old_timings(1, 1, 1, 0, 0, 5_000_000).run_on())
check("30 million scenes", 1, LEANING, old_timings(1, 1, 30_000_000).run_on())
check("2 billion steps", 1, LEANING, old_timings(1, 1, 1, 0, 0, 2 * 10**9).run_on())

for version in 1, 2:
    check("one byte too many, stored as they are", version, words=bytes(1 + 100_000_001))

# These archives are large themselves, and only their memory is of interest.
if TIMER:
    check("a section of 1.2 GB", 2, words=bytes(1_200_000_000))

    print("12 million tracks")
    nothing = fingerprint(b"")
    names = [f"{i:06x}" for i in range(12_000_000)] + ["bad"]
    os.mkdir("packed")
    pathlib.Path("packed/film.subs").write_bytes(
        archive(2, [(name, MASTER, nothing, b"", b"") for name in names]))
    measure("get", "packed/film.subs", "bad",
            problem="packed/film.subs: it has too many tracks, at over 10,000")
    assert int(pathlib.Path("peak").read_text()) < 50_000
