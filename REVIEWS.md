# Reviews

## 2027-01-08, of commit 1a43a85

Four bugs, each of which loses data. All need an unusual file or path, or another program's timing. Below, film.subs is the demo's first film, packed.

### Bugs, worst first

**1. A backup replaces a SubRip file whose times are spelled a little differently.** Here the user forgets the backup's PATH:

    tr '\n' '\r' < films/film-0000/00-template.srt > de.txt
    subshare add film.subs --backup de.txt sv.srt

- Right: exit code 1, and de.txt as it was. Rule 6 says that no subtitle file is replaced, and NOTES.md counts any file with SubRip in it. With LF at its lines' ends, the same file is refused.
- Seen: exit code 0 and no message. de.txt is now an archive, and its 1,500 cues are gone. The same happens with two spaces or none around the arrow, with two digits after the comma, and under the name de.srt.orig.

**2. If a link is pointed elsewhere during a change, another film's archive is overwritten.** one.subs is a film of `make_catalog.py FOLDER 1 40 30000`, which takes 0.35 s to change, and two.subs is any other film:

    ln -s one.subs current.subs
    subshare remove current.subs 01-copy.srt &
    sleep 0.05; ln -sfn two.subs current.subs; wait

- Right: one of the two archives loses 01-copy.srt, or the change is refused. By rule 9, every track that wasn't named still comes back.
- Seen: exit code 0 and no message. one.subs is unchanged. two.subs, which no other program wrote to, now has one.subs's other 39 tracks, and its own 40 are gone. With `--backup`, the backup does have the old two.subs.

**3. An archive that's named as /dev/stdin or /dev/fd/N isn't written whole or not at all.** The limit on a file's size stands in for a full disk:

    (ulimit -f 100; subshare remove /dev/stdin 01-copy.srt < film.subs)

- Right: exit code 1, and the archive as it was, by rules 6 and 9. That's what happens if it's named film.subs, or with `--backup`.
- Seen: exit code 1, and film.subs is cut from 647,114 bytes to 102,400. Only 5 of its 40 tracks unpack. With no limit, a kill at the write left it empty. `pack FOLDER /dev/fd/3 3< film.subs` cuts it short too.
- Also, `pack films/film-0001 /dev/stdout >> film.subs` exits with 0, but `get` goes on giving the old tracks.

**4. A change exits with 0, and its backup is an empty file.** A change that's killed just before its rename leaves a whole archive under a hidden name. Change that one, and back it up at the first one's path:

    cp film.subs .film.subs.db70219d4c357c50.saving~     # the name that the kill leaves
    subshare remove .film.subs.db70219d4c357c50.saving~ 01-copy.srt --backup film.subs

- Right: film.subs is exactly the archive that was replaced, by rule 12, or the change is refused.
- Seen: exit code 0 and no message. film.subs has 0 bytes, and 01-copy.srt is in neither file.
- With the two paths swapped, the change fails with "it's busy" but saves its backup, against rule 13.

### For the owner to decide

Each of these was tried. Most are gaps that README.md or NOTES.md names.

- **Which files may a backup replace?** It replaced MicroDVD in pl.txt, cinema subtitles in en.xml and SCC in en.scc.orig, with no warning. It refused, as "a subtitle file", a tar of a film and a note that mentions WEBVTT, though the ticket says that a file at PATH is replaced. It also replaces another film's only archive, which `pack` would refuse to do if a track's name were lost.
- **One wrong byte in a directory lets `pack` replace the archive,** with no warning. Packing an empty folder over it left 13 bytes, though all 40 tracks' data had been whole.
- **An archive that's moved into place during a change is overwritten,** and the change exits with 0. `mv` takes no lock, and is the obvious way to restore a backup.
- **Exit code 1 after a disk error doesn't mean that nothing changed.** If the last sync fails, the archive has been changed. If the sync of the backup's folder fails, the message is "the backup couldn't be saved", but the earlier backup has been replaced.
- **`list` exits with 0 for an archive that lacks its last 100 bytes,** so it's no check to make before deleting the originals.
- **A backup can be less private than its archive.** It keeps the permissions of a file that it replaces, and a new one doesn't get the archive's group.
- **Links that lead out of a film's or a catalog's folder are refused** by `pack` and the catalog commands, with advice to edit package.stet. `add` accepts the same link. Neither README.md nor NOTES.md says so.

### What held up

- `--backup` in each position, and at folders, links, long names, a 20 GB file and the archive itself.
- 2,000 random changes with backups, to archives of both versions, most with a flipped bit or cut short. Each matched a fresh `pack` and saved the old bytes, or changed nothing.
- 1,000 kills at random moments, and disk errors at each sync, rename, write and open. None left a partial file, or a changed archive with no backup.
- About 1,500 rounds of changes and packs at once, with and without locks, sharing a backup's path or backing up over each other's archives.
- 37 odd names through every command, and unpacking onto pipes, links and folders.
- Films of 10,000 tracks, and tracks of 100,000,000 bytes of seven kinds. The slowest, with millions of random cues, packed in 25 s.
- About 800 retimed films, with offsets of up to ten hours, random pairs of frame rates, and inserted scenes. All came back exactly. Only those that shared just 30 cues with the master went unaligned or got the wrong ratio.

### What's called proved

README.md said that "No backup, no change" was proved, but no claim ties the backup's failure to the archive's save. In a scratch copy, `save_in_turn` in src/backups.stet was made to ignore a `NotSaved` from `fill` when saving the archive. All 702 claims were still proved, and `remove … --backup nowhere/u` changed the archive and exited with 0. Sparing a subtitle file at PATH rests on the same helper. The committed helper is right, and README.md now calls that step only tested.

## 2027-01-08, a second review, of commit 03dbdec

Four more bugs. The code hasn't changed, so the four above are still there. As before, film.subs is the demo's first film, packed.

### Bugs, worst first

**1. A running `pack` silently undoes a correction, even one that's in its folder too.** Correct a file just after a pack has begun, and `replace` its track:

    subshare pack films/film-0000 film.subs &
    sleep 0.003; echo FIXED >> films/film-0000/01-copy.srt
    subshare replace film.subs films/film-0000/01-copy.srt; wait
    subshare get film.subs 01-copy.srt | grep -c FIXED

- Right: 1. By rule 10, the two act as if one ran after the other, and either order leaves the corrected track in the archive.
- Seen: 0, in 100 runs of 100. Both exit with 0 and print nothing, and the archive has the old track. With a film of `make_catalog.py FOLDER 1 40 30000`, `sleep 0.05` did it in 20 of 20.
- With that larger film, a track that's deleted from the folder and then dropped by `remove` comes back in the same way. A second `pack` of the corrected folder is undone too, against rule 7, if the first is slower (`taskset -c 0`, and `sleep 0.08`).

**2. An archive with zeros after its first five bytes passes as a whole film with no tracks.**

    dd if=/dev/zero of=film.subs bs=1 seek=5 count=8 conv=notrunc
    subshare unpack film.subs out
    subshare add film.subs sv.srt

- Right: exit code 1 from both, and the archive as it was. Rule 5 says that damage is reported, and a change is refused if the directory is damaged. NOTES.md lets bytes after the last track be ignored, but here those are the whole film.
- Seen: `unpack` exits with 0 and leaves an empty folder, and `list` exits with 0. So does `add`, which leaves an archive of sv.srt alone, though the 40 tracks' entries and data had been whole.
- The zeros have to begin at just that byte, and can run on to the file's end. `unpack` reported every other run of zeros or 0xff that was tried in the header.

**3. A constant offset isn't found between tracks that have a cue for each word.** These have about three cues a second, for 25 minutes. Run this Python beside an empty folder named words, then pack that and `list` it:

    import itertools, random
    random.seed(1)
    times = list(itertools.accumulate(random.randint(150, 450) for _ in range(5001)))
    clock = lambda t: f"{t // 3600000:02}:{t // 60000 % 60:02}:{t // 1000 % 60:02},{t % 1000:03}"
    for offset in 0, 500, 2000, 60000:
        with open(f"words/{offset}.srt", "w") as file:
            for a, b in zip(times, times[1:]):
                file.write(f"{clock(a + offset)} --> {clock(b + offset)}\nword\n\n")

- Right: three tracks lean on the master, with all 5,000 cues kept and a few dozen bytes of timings each, by rule 4. They're exact copies, no cues overlap, and each offset is well within 1,024 cues.
- Seen: all three are independent, with about 5,283 bytes of timings each. No data is lost.
- In 20 such films with pauses between sentences, an offset of half a second was missed every time, and so was the ratio 960/1001. With cues of 0.5 to 1.5 s, that ratio was missed in 10 of 20. With cues of 1.5 to 4 s, nothing was missed.

**4. A large file under a track's name costs `unpack` its whole size in memory, and can stop a catalog.** archives/ has 200 copies of film.subs, from 100.subs to 299.subs. The limit on memory stands in for a small machine:

    mkdir -p out/100; truncate -s 6G out/100/01-copy.srt
    (ulimit -v 4000000; subshare unpack-catalog archives out)

- Right: a line for that file, exit code 1, and every other track restored. NOTES.md says that `unpack` reports a file that differs and goes on, and that one film's problem doesn't stop the rest. Without that file, the catalog unpacks under the same limit.
- Seen: "stopped: Memory", exit code 102, and no track of any film restored. With no limit the answer is right, but takes 6 GB and 8 s, where such a catalog otherwise takes 13 MB and 1 s.
- An archive can bring this about, by naming a track after a video that's in the folder.

### For the owner to decide

- **Two unpacks into one folder don't take turns.** In each of 200 tries, one or both exited with 1 and "it's busy", though every track was there and whole. The tests allow that, but README.md says that "commands which run at once take turns".
- **A change drops any bytes after the last track,** with no warning. After `cat one.subs two.subs > both.subs`, a `remove` from both.subs lost all of the second film.
- **`unpack` reads all of a pipe before it sees that it isn't an archive.** 3 GB of zeros took 3 GB of memory.
- **A link that leads nowhere yet lets `pack` put its archive inside its input.** After `ln -s film/in.subs out.subs`, `pack film out.subs` exits with 0. It's only refused the second time.

### What held up

- Archives from two earlier builds, b0f6830 (the first version) and 80d27b8 (the second). For 1,310 random films with odd times, numbers and encodings, each unpacked exactly, listed alike, and after changes matched a fresh `pack`.
- 364 errors injected into the system calls of `pack` and `unpack`. None left a wrong file or a false success, and running `unpack` again always finished the job.
- Unreadable and read-only archives, tracks, folders and backups, tried as root without its right to ignore file modes.
- 200 unpacks while the archive was being changed, and two `pack-catalog` runs at once.
- Catalogs with 26 odd names of films, links among the archives and the output, and a pipe among the archives. A film whose name has over 250 bytes is refused.
- Full and closed output, low limits on open files, and 10,000 names in one change.
- Texts at the edges of a block's size and of its vocabulary. Forged archives with 40 tracks near the decoders' limits took at most 824 MB and 10 s.
- Alignment of reversed, shuffled and repeated tracks, halves of a film, roll-up captions, stray cues at 99 hours and 49 breaks for adverts. Tracks with every cue split in three, or a drift of 1%, went unaligned. All came back exactly.
