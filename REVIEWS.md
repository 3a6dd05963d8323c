# Reviews

## 2027-01-08, of commit 1a43a85

Four bugs, each of which loses data. All need an unusual file or path, or another program's timing. Below, film.subs is the demo's first film, packed.

### Bugs, worst first

**1. A backup replaces a SubRip file whose times are spelled a little differently.** Here the user forgets the backup's PATH:

    tr '\n' '\r' < films/film-0000/00-template.srt > de.txt
    subshare add film.subs --backup de.txt sv.srt

- Right: exit code 1, and de.txt as it was. Rule 6 says that no subtitle file is replaced, and NOTES.md counts any file with SubRip in it. With LF at its lines' ends, the same file is refused.
- Seen: exit code 0 and no message. de.txt is now an archive, and its 1,500 cues are gone. The same happens with two spaces or none around the arrow, with two digits after the comma, and under the name de.srt.orig.

**2. If a link is pointed elsewhere during a change, another film's archive is overwritten.** one.subs is a film of `make_catalog.py FOLDER 1 40 30000`, which takes 0.35 s to change, and two.subs is any other film:

    ln -s one.subs current.subs
    subshare remove current.subs 01-copy.srt &
    sleep 0.05; ln -sfn two.subs current.subs; wait

- Right: one of the two archives loses 01-copy.srt, or the change is refused. By rule 9, every track that wasn't named still comes back.
- Seen: exit code 0 and no message. one.subs is unchanged. two.subs, which no other program wrote to, now has one.subs's other 39 tracks, and its own 40 are gone. With `--backup`, the backup does have the old two.subs.

**3. An archive that's named as /dev/stdin or /dev/fd/N isn't written whole or not at all.** The limit on a file's size stands in for a full disk:

    (ulimit -f 100; subshare remove /dev/stdin 01-copy.srt < film.subs)

- Right: exit code 1, and the archive as it was, by rules 6 and 9. That's what happens if it's named film.subs, or with `--backup`.
- Seen: exit code 1, and film.subs is cut from 647,114 bytes to 102,400. Only 5 of its 40 tracks unpack. With no limit, a kill at the write left it empty. `pack FOLDER /dev/fd/3 3< film.subs` cuts it short too.
- Also, `pack films/film-0001 /dev/stdout >> film.subs` exits with 0, but `get` goes on giving the old tracks.

**4. A change exits with 0, and its backup is an empty file.** A change that's killed just before its rename leaves a whole archive under a hidden name. Change that one, and back it up at the first one's path:

    cp film.subs .film.subs.db70219d4c357c50.saving~     # the name that the kill leaves
    subshare remove .film.subs.db70219d4c357c50.saving~ 01-copy.srt --backup film.subs

- Right: film.subs is exactly the archive that was replaced, by rule 12, or the change is refused.
- Seen: exit code 0 and no message. film.subs has 0 bytes, and 01-copy.srt is in neither file.
- With the two paths swapped, the change fails with "it's busy" but saves its backup, against rule 13.

### For the owner to decide

Each of these was tried. Most are gaps that README.md or NOTES.md names.

- **Which files may a backup replace?** It replaced MicroDVD in pl.txt, cinema subtitles in en.xml and SCC in en.scc.orig, with no warning. It refused, as "a subtitle file", a tar of a film and a note that mentions WEBVTT, though the ticket says that a file at PATH is replaced. It also replaces another film's only archive, which `pack` would refuse to do if a track's name were lost.
- **One wrong byte in a directory lets `pack` replace the archive,** with no warning. Packing an empty folder over it left 13 bytes, though all 40 tracks' data had been whole.
- **An archive that's moved into place during a change is overwritten,** and the change exits with 0. `mv` takes no lock, and is the obvious way to restore a backup.
- **Exit code 1 after a disk error doesn't mean that nothing changed.** If the last sync fails, the archive has been changed. If the sync of the backup's folder fails, the message is "the backup couldn't be saved", but the earlier backup has been replaced.
- **`list` exits with 0 for an archive that lacks its last 100 bytes,** so it's no check to make before deleting the originals.
- **A backup can be less private than its archive.** It keeps the permissions of a file that it replaces, and a new one doesn't get the archive's group.
- **Links that lead out of a film's or a catalog's folder are refused** by `pack` and the catalog commands, with advice to edit package.stet. `add` accepts the same link. Neither README.md nor NOTES.md says so.

### What held up

- `--backup` in each position, and at folders, links, long names, a 20 GB file and the archive itself.
- 2,000 random changes with backups, to archives of both versions, most with a flipped bit or cut short. Each matched a fresh `pack` and saved the old bytes, or changed nothing.
- 1,000 kills at random moments, and disk errors at each sync, rename, write and open. None left a partial file, or a changed archive with no backup.
- About 1,500 rounds of changes and packs at once, with and without locks, sharing a backup's path or backing up over each other's archives.
- 37 odd names through every command, and unpacking onto pipes, links and folders.
- Films of 10,000 tracks, and tracks of 100,000,000 bytes of seven kinds. The slowest, with millions of random cues, packed in 25 s.
- About 800 retimed films, with offsets of up to ten hours, random pairs of frame rates, and inserted scenes. All came back exactly. Only those that shared just 30 cues with the master went unaligned or got the wrong ratio.

### What's called proved

README.md said that "No backup, no change" was proved, but no claim ties the backup's failure to the archive's save. In a scratch copy, `save_in_turn` in src/backups.stet was made to ignore a `NotSaved` from `fill` when saving the archive. All 702 claims were still proved, and `remove … --backup nowhere/u` changed the archive and exited with 0. Sparing a subtitle file at PATH rests on the same helper. The committed helper is right, and README.md now calls that step only tested.
