# Notes

## Open questions about the spec
None.

## Rules that must always hold
README.md's limits, and the other rules below, give the known exceptions.

1. **I get back what I put in.** Every cue returns with its exact text, order and millisecond times, even when cues overlap. The whole file is the same, byte for byte, for every file of up to 100,000,000 bytes.
2. **One language never needs another.** A track decodes from its own data and the master's timings alone.
3. **Sharing never costs me space.** A track is stored independently whenever leaning on the master would be larger.
4. **A retimed track still shares.** Constant offsets, frame rate ratios and inserted scenes are found, even with a cue for each word, and the time that takes grows in step with the number of cues.
5. **Damage is reported, and never handed to me as subtitles or as an empty film.** Nor does a change turn a damaged track into one that passes as whole with the wrong contents.
6. **A bad archive harms nothing else.** No archive, of either version, makes the program panic, write outside the folder that I named, stop the rest of a catalog, or take over 1 GB beyond the archive's own size to decode one track.
7. **My files aren't destroyed.** No command replaces a file that's neither empty nor an archive.
8. **Packing again never loses a track.** After any `pack` or `pack-catalog`, an archive still has a track under every name that it listed before.
9. **An archive is saved whole or not at all,** and so is a backup, even if the command is killed. When `pack` or a change succeeds, what it wrote is exactly the archive that it made. After `add`, `replace`, `rename` or `remove`, the archive is as it was, or is byte for byte what `pack` makes of the resulting tracks. Every track that I didn't name still comes back byte for byte, whatever became of the master.
10. **No command undoes another.** Packs and changes that run at once act as if one ran after the other, including what they read from my folder, and none fails just because another is running. So each change to a different track that exits with 0 is in the archive afterwards, and any change that exits with 0 has backed up, if it was asked to, exactly the archive that it replaced.
11. **No backup, no change.** With `--backup`, the archive never changes unless its backup has been saved, and is safely on disk. A change that's refused leaves the backup's path as it was.
12. **A command only replaces the archive that it read.** If a link is switched or an archive is moved into place meanwhile, one of the two archives gets just the change that I asked for, or it's refused and no file is changed.

## Other rules

### Sharing timings
- A cue's times are `START --> END` at the beginning of a line, up to 99:59:59.999, with one space on each side of the arrow, in an encoding that extends ASCII. Times that are spelled any other way, and files whose lines end with CR alone, stay among the words.
- The ratios that are looked for are those between 23.976, 24, 25, 29.97 and 30 frames a second. Other slow drift is followed as a series of scenes.
- A scene needs about a dozen of the master's cues to be recognized, and is looked for within 1,024 cues of where it's expected. Where most cues end differently from the master's, or several appear together, it's recognized by its starts alone. Those have to agree within 48 ms, five in 24 have to be different moments, and it's looked for within 128 cues.
- Where most cues start within 2.5 s of the one before, times have to agree more closely to count as the same: within a sixteenth of the usual interval and an eighth of how much the intervals vary, or else 2 ms. A track that can't be aligned that way is tried with the usual 250 ms.
- A track may go unaligned if it drifts by 1%, has every cue split in three, has six or more cues at every moment, or has cues under 20 ms. So may short cues that all have nearly the same length, or whose times stray from the master's by over a sixteenth of that length.
- A track's scenes may pass over four times as many of the master's cues as the two tracks have together. Scenes beyond that are stored as new cues.
- The master and a track's frame rate are chosen from samples of the cues, so neither is always the best. Two identical tracks can win over loosely timed ones that they're unrelated to, and with cues under 150 ms, so can a copy at another frame rate.
- When leaning and independent storage take the same space, the track is stored independently.
- Words never lean on another track, even one in the same language.

### Packing
- Archives are written in the second version of the format, and those in the first still open. The second packs over 20 times faster, but real prose takes about a tenth more room in it, and Thai, Korean and UTF-16 take 20 to 50% more.
- Packing and the changes hold every track's cues and coded words, so rule 6's 1 GB doesn't bound them.
- Every file in a film's folder is packed, whatever its name. A subfolder is refused and not skipped. Only names and contents are kept, and not modes or dates.
- `pack` refuses a film that has a file of over 100,000,000 bytes, and names the first such file as too large.
- `pack`'s output can't be inside its input, and nor can that of a catalog command. But a link that leads nowhere yet lets `pack` save there.
- `pack` refuses a link that leads out of the film's folder, and a catalog command one that leads out of the catalog's. `add` accepts such a link.
- `pack` and a backup take a file for an archive if its first five bytes are those of either version of the format, whatever its name and however damaged the rest is.
- An archive is only replaced if the folder has a file with the exact name of each track that it lists, even a damaged one. Otherwise it stays as it was, and each missing track gets a line. An archive whose directory is damaged, even in one byte, is replaced with no warning, and one whose directory the disk can't read is refused.
- A catalog works on fewer films at once if the limit on open files is low. It refuses a film whose name has over 250 bytes.

### Unpacking
- `unpack` and a change decode a track on each core at once, and `unpack-catalog` up to two.
- `unpack` leaves a file that already has the right contents, so it can be run again. It reports one that differs, and goes on. It reads all of such a file, so a huge one can use up the memory and stop a whole catalog.
- `unpack` saves a film's tracks together, and they appear once all are on disk. For more than 32 tracks it syncs the whole file system, so it also waits for what other programs have written there. A kill can leave hidden temporary files, which the next `unpack` removes. If they're packed first, they come back like any other file.
- `unpack` can read an archive from a pipe, and then holds all of its bytes, before it even sees whether it's an archive. The other commands need a file.

### Changes
- A change prints nothing. `add`, `replace` and `remove` take one file or name, or more.
- A change is refused if its archive is missing, isn't one or has a damaged directory; a name to add, or the new name, is taken, even by the old one; a name to replace, rename or remove isn't there exactly; a name is given twice; the new name is empty, `.` or `..`, or has a slash or over 255 bytes; or a file is unreadable, too large, not a regular file or the archive itself, by any link. Each problem with a name or a file gets a line, and damage is only looked for if there are none.
- A file's track is named by the last part of its path, even if that's a symbolic link. A track's name that begins with a dash has to come after `--`.
- A track that's damaged or too large can be replaced or removed. If any would stay, even renamed, the change is refused, and each gets a line under the name that it has now.
- When `replace` is given a master whose timings are damaged, the tracks that lean on it are decoded against the new file's times. Each that comes out with its recorded size and checksum counts as whole.

### Backups
- A backup replaces an empty file or any other archive, even a damaged one or another film's. Any other file at its path refuses the change.
- A backup can't be saved over the archive, by any link, or over a file that can't be read and written. Nor can it if the disk can't read all of the archive, or if either file is the hidden one that a killed save left. Those are only looked for if nothing else refuses the change.
- `--backup` can come before or after the other arguments. If it's given twice, the last one counts.
- A backup is saved through a symbolic link. A new one gets the archive's permissions, less the umask, but not its group, and its owner may write it. One that replaces a file keeps that file's permissions. So a backup can be less private than its archive.
- The changed archive is written beside the old one before the backup is saved, so a full disk doesn't cost the last backup. A kill or a disk error after that can leave the new backup, and the archive as it was.

### Commands at once
- `pack` and the changes lock the file that they replace, as flock(1) does, and wait for whoever holds that lock. On a disk with no locks they go ahead, and all but the first to save start again.
- `pack` holds nobody up while it first reads the folder. If the archive has been saved meanwhile, it reads the folder again, and the others wait. It also starts again if a file that it listed has gone. A pack that finishes between deleting a file and starting its `remove` is refused, like any that lacks a track.
- A change takes turns at its backup's path too. While another command is using that, or has locked the file there, it lets go of the archive and tries again.
- A command only saves over the very file that it looked at, with the same size and date. If another program has switched a link, or moved or copied a file there, it starts again with what's there now. If a link is switched late in the save, the first archive gets the change. One that's switched away and back can have it refused.
- Two unpacks into one folder don't take turns. Either can fail with "it's busy", though neither leaves a partial track.

### Damage
- Damage to one track, or a problem with one film of a catalog, is reported with exit code 1 and doesn't stop the rest. Damage to the master's timings also loses the tracks that lean on them, and damage to the directory loses the archive. A part that the disk can't read counts as damaged, and the disk's error is reported too.
- Bytes after an archive's last track are ignored, but one that lists no tracks and is longer than 13 bytes has a damaged directory.
- A track to which the directory gives over 100,000,000 bytes is reported as too large, ahead of any damage to it, in either version. If it's the master, the tracks that lean on it still use its timings.
- A track that would decode to over 100,000,000 bytes is damaged, whatever size the directory gives. Its timings alone show that, and so `list` does, if they have more cues, scenes or steps than src/bounds.stet allows.
- A section that's larger than any track's is damaged, and isn't read. A directory with a name of over 1,024 bytes is damaged.
- `pack` and `add` refuse to exceed 10,000 tracks, and every command refuses an archive that lists more, so it's never replaced. Each says "too many tracks". A directory counts as damaged instead if its checksum is wrong, or one of its first 10,001 entries is.
