#!/usr/bin/env python3
"""Gives the built program, $PROGRAM, the most tracks that a film may have, and more.

It starts in an empty folder.
"""
import os, pathlib
from forgery import MASTER, archive, fingerprint
from program import attempt, run


def too_many(path):
    return f"{path}: it has too many tracks, at over 10,000"


def write(path, contents):
    os.makedirs(os.path.dirname(path), exist_ok=True)
    pathlib.Path(path).write_bytes(contents)


def read(path):
    return pathlib.Path(path).read_bytes()


for i in range(10_000):
    write(f"films/full/{i}.srt", f"1\n00:00:01,000 --> 00:00:02,000\n{i}\n".encode())
run("pack", "films/full", "full.subs")
full = read("full.subs")
assert run("list", "full.subs").count(b"\n") == 10_001
assert run("get", "full.subs", "9999.srt") == read("films/full/9999.srt")

# Every track can be named at once, and an archive can be filled again to the last place.
names = os.listdir("films/full")
paths = [f"films/full/{name}" for name in names]
run("replace", "full.subs", *paths)
run("rename", "full.subs", "0.srt", "z")
run("remove", "full.subs", "z")
run("add", "full.subs", "films/full/0.srt")
assert read("full.subs") == full
run("remove", "full.subs", *names)
run("add", "full.subs", *paths)
assert read("full.subs") == full

write("films/full/more.srt", b"")
done = attempt("add", "full.subs", "films/full/more.srt")
assert done.returncode == 1 and b"full.subs: it would have too many tracks" in done.stderr
write("films/small/en.srt", b"Hello")
run("pack", "films/full", "full.subs", problem=too_many("films/full"))
assert read("full.subs") == full
run("pack-catalog", "films", "packed", problem=too_many("films/full"))
assert os.listdir("packed") == ["small.subs"]

write("others/film/00000", b"")
for version in 1, 2:
    forged = archive(version, [(f"{i:05}", MASTER, fingerprint(b""), b"", b"") for i in range(10_001)])
    write("packed/film.subs", forged)
    for arguments in [
        ("get", "packed/film.subs", "00000"),
        ("list", "packed/film.subs"),
        ("unpack", "packed/film.subs", "out/film"),
        ("unpack-catalog", "packed", "out"),
        ("pack", "others/film", "packed/film.subs"),
        ("pack-catalog", "others", "packed"),
        ("add", "packed/film.subs", "films/small/en.srt"),
        ("replace", "packed/film.subs", "others/film/00000"),
        ("rename", "packed/film.subs", "00000", "z"),
        ("remove", "packed/film.subs", "00000"),
    ]:
        assert run(*arguments, problem=too_many("packed/film.subs")) == b""
        assert read("packed/film.subs") == forged
    run("unpack", "/dev/stdin", "out/film", problem=too_many("/dev/stdin"), piped=forged)
    assert os.listdir("out") == ["small"]
