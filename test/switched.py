#!/usr/bin/env python3
"""Runs the built program, $PROGRAM, through links that keep being switched back and forth.

It starts in an empty folder.
"""
import itertools, os, pathlib, threading
from program import attempt, run


def packed(name, tracks):
    os.mkdir(name)
    for track in tracks:
        pathlib.Path(name, track).write_text(name[:3] + track)
    run("pack", name, f"{name}.subs", timeout=60)
    return pathlib.Path(f"{name}.subs").read_bytes()


def switch(link, targets, is_done):
    for target in itertools.cycle(targets):
        os.symlink(target, "new-link")
        os.rename("new-link", link)
        if is_done.wait(0.0002):
            return


one, two = packed("one", ["en", "fr"]), packed("two", ["en", "de"])
one_less, two_less = packed("one-less", ["fr"]), packed("two-less", ["de"])
one_more = packed("one-more", ["en", "fr", "sv"])
first, second, backup = map(pathlib.Path, ["a/film.subs", "b/film.subs", "undo.subs"])
os.mkdir("a")
os.mkdir("b")

# The link is the archive's name, or that of its folder.
for link, targets, path in ("film", [first, second], "film"), ("folder", "ab", "folder/film.subs"):
    os.symlink(targets[0], link)
    is_done = threading.Event()
    switcher = threading.Thread(target=switch, args=(link, targets, is_done), daemon=True)
    switcher.start()
    for arguments, outcomes in 40 * [
        (["remove", path, "en"], [(one_less, two, b""), (one, two_less, b"")]),
        (["remove", path, "en", "--backup", backup], [(one_less, two, one), (one, two_less, two)]),
        (["pack", "one-more", path], [(one_more, two, b"")]),
    ]:
        for file, contents in (first, one), (second, two), (backup, b""):
            file.write_bytes(contents)
        code = attempt(*arguments, timeout=60).returncode
        found = first.read_bytes(), second.read_bytes(), backup.read_bytes()
        assert found in outcomes if code == 0 else (code, found) == (1, (one, two, b"")), arguments
        assert os.listdir("a") == os.listdir("b") == ["film.subs"]
    is_done.set()
    switcher.join()
