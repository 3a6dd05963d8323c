# subshare

Compresses a film's subtitle tracks by storing their timings as shifts, splits and merges of one another.

It selects a master track and aligns the others with it, finding constant offsets, frame rate ratios, and scenes that were inserted, cut or moved. Their cues are then stored as kept, split, merged or new, with small corrections. The words of each track are compressed separately, as references to the track's own vocabulary. It understands SubRip and WebVTT, and every file comes back byte for byte.

## Running it

    stet build -o out/subshare
    python3 demo/make_catalog.py tmp/films 3         # made-up films, with 40 tracks each

    out/subshare pack tmp/films/film-0000 tmp/film.subs
    out/subshare list tmp/film.subs
    out/subshare get tmp/film.subs 04-pal.srt        # prints one track
    out/subshare unpack tmp/film.subs tmp/film

    out/subshare add tmp/film.subs late/sv.srt       # one file or more
    out/subshare replace tmp/film.subs fix/sv.srt
    out/subshare rename tmp/film.subs sv.srt sv-SE.srt
    out/subshare remove tmp/film.subs sv-SE.srt --backup tmp/undo.subs

    out/subshare pack-catalog tmp/films tmp/archives
    out/subshare unpack-catalog tmp/archives tmp/restored

A film is a folder of tracks, and a catalog is a folder of films. The exit code is 0 for success, 2 for wrong arguments and 1 for any other problem. Some of the lines that `list` prints:

    track                stored     file  words  timings  cues  kept  split  merged  new  scenes     ratio  offset
    00-template.srt      master   104706  16222     2167  1500
    01-copy.srt          leaning  113224  17130       10  1500  1500      0       0    0       1       1/1       0
    03-shifted.srt       leaning  142754  16142      440  1475  1281    136      58    0       1       1/1   -4130
    04-pal.srt           leaning  146038  16803      421  1487  1290    146      51    0       1  960/1001       0
    06-loose.vtt         leaning  107982  17054     1508  1493  1298    144      51    0       1       1/1       0
    07-pal-extended.srt  leaning  109773  17105      620  1553  1288    134      56   75       4  960/1001       0

`file`, `words` and `timings` are sizes in bytes. `kept`, `split`, `merged` and `new` count the track's own cues. The master's times are multiplied by `ratio`, and `offset` is the milliseconds added to them in the first scene.

Packing again replaces an archive, but only if the folder has a file for every track that it lists. To drop or rename a track, use `remove` or `rename` first.

`add`, `replace`, `rename` and `remove` print nothing. They make the archive just what `pack` would make of the resulting tracks, or else leave it as it was. A file's track is named by the last part of its path. Changes and packs that run at once act as if one ran after the other, so a track that's corrected in the folder and in the archive stays corrected, even during a `pack`.

Each takes `--backup PATH`, before or after its other arguments. That first saves the archive at PATH, byte for byte as it was just before this change, even if others are running. A change that's refused leaves PATH as it was, and one whose backup can't be saved is refused. A file that's already at PATH is only replaced if it's empty or another archive, even a damaged one or another film's. Any other file refuses the change.

A damaged track can be replaced or removed, and a change is refused if any would stay. If the master's timings are damaged, `replace` it with the original file, or one that has the same times, and the tracks that lean on it come back too.

## Limits

- **A film may have at most 10,000 tracks.** `pack` and `add` refuse to exceed that, and every command refuses an archive that lists more.
- **A track may have at most 100,000,000 bytes.** `pack`, `add` and `replace` refuse a larger file. In an archive of either version, a track that's listed as larger is reported as too large, and one that would decode to more as damaged. The other tracks and films go on.
- **Decoding a track takes under 1 GB** beyond the archive's size, even if it was forged. The most that has been measured is about 400 MB. `unpack` decodes a track on each core at once, and `unpack-catalog` up to two. A change decodes one on each core too.
- **A change may need as much memory as packing the film does.** Both hold the cues and coded words of every track, and a film has no greatest number of cues. The 1 GB is only for decoding one track.
- **A file that's put in place in the last instant before a save can't be seen.** `mv` and `cp` take no lock, so a command looks for the file that it read just before the rename that replaces it. What arrives between the two is lost. With `--backup`, an archive that arrives while the backup is being put in place is seen, but if the change is then refused, PATH keeps its new copy of the earlier archive. Switching a link is safe at any moment.
- **An archive that's named as /dev/stdin or /dev/fd/N is written in place,** so a kill or a full disk can ruin it. `pack FOLDER /dev/stdout >> film.subs` appends, and the file still gives its old tracks.
- **Exit code 1 after a failed sync can leave the archive or the backup changed.**
- **A change drops any bytes after the last track,** such as a second archive that was appended.
- **`list` doesn't check the words,** so it can pass an archive that's been cut short. Use `unpack` to check one before you delete its originals.
- **Times are only recognized in SubRip and WebVTT,** in UTF-8 or another encoding that extends ASCII, with one space on each side of the arrow. Other files (TTML, ASS, UTF-16) and other spellings come back exactly, but are stored as words and share no timings.
- **Words never lean on another track,** even one in the same language.
- **Words are coded for speed,** which costs real prose about a tenth more room than the format's first version did, and some scripts more.
- **The master isn't always the best.** Two identical tracks that are unrelated to the rest can win over tracks that are all loosely timed, which has made a film's timings up to a quarter larger.
- **Cues may be as short as 20 ms,** so tracks with a cue for each word share too. Shorter ones may go unaligned, and so may short cues that all have nearly the same length, or whose times each stray from the master's by more than about a sixteenth of that length. With cues under 150 ms, a copy at another frame rate is often made the master, which costs the original about two bits a cue.
- **A track with six or more cues at every moment may go unaligned.** It still comes back exactly.

## Size and speed

These are for the demo's made-up films, of 40 tracks and about 1,500 cues, on four cores. No real subtitles were at hand.

| | |
|-|-|
| One film | 4.5 MB becomes 0.65 MB, where `xz -9e` gives 1.18 MB |
| Its timings | 23 KB in all. A reworked track takes about 430 bytes, and the master 2,167 |
| Packing 200 films (902 MB) | 1.1 s and 31 MB, which includes decoding each track to check it |
| Unpacking them | 0.7 to 1 s and 15 MB, or longer if the disk can't keep up |
| Printing one track | 0.8 ms and 3 MB, about half of which is starting the program |

Most of an archive is words, and most of the time goes to them too. Each thread holds one track's file at a time, and while packing, its film's cues and coded words.

Archives are written in the second version of the format. Those in the first still open, at the old speed. The second is over 20 times faster to pack, and makes the demo's archives 5% smaller, but it isn't smaller on everything. On real sentences, taken from programs' translated messages, the words grew by 4 to 18% in most languages, 20% in Thai, 28% in Korean and 51% in UTF-16.

## How sure it is

The proofs are about films and archives in memory, except where a command is named. They share these gaps:
- They suppose that memory and time don't run out, and that the libraries do what they say, as in sorting, CRC-32 and saving a file whole. An archive that's named as /dev/stdin or the like isn't saved whole, so a kill or a full disk can ruin it.
- They show that a save is told which file the command looked at. That it then replaces no other, if a file is moved or a link is switched, is only tested.
- Reading the command line, reading a track's parts from the archive's file, and writing or printing what comes out are only tested.

**Proved**
- **Every file comes back.** A film's archive unpacks to just its files, each with its name and bytes, and each can be extracted alone. That holds for any contents, in up to 10,000 files of 100,000,000 bytes. `pack` only succeeds once it has saved that archive at the given path, made from what it read under each name in the folder.
- **Packing succeeds.** For a film within the limits, it comes to an end and doesn't panic, unless the archive would be too large for the format. That reading the folder and saving the archive succeed is only tested.
- **A change keeps every other track.** Each track that could be unpacked before, and isn't replaced or removed, unpacks to the same bytes afterwards, under its new name if it was renamed.
- **A change is whole, and hides no damage.** It saves nothing if a file or a name was refused, and only succeeds once it has saved. The new archive has just the tracks that were given and those that stay. Each that stays has its recorded size and CRC-32, so only damage that kept both would go unnoticed. Damage to the tracks that go doesn't stop it, if all that stay can be unpacked. Reading the given files, and which files and names are refused, are only tested.
- **A change saves no backup if a track's file or name was refused.** The other rules for `--backup` are only tested, as listed below.
- **One language never needs another.** A track needs only the directory, its own data and, if it leans, the master's timings. It comes out the same whatever has become of the other bytes. That `get` doesn't even read them is only tested.
- **Sharing never costs room.** A film has one master. Each other track leans on it just when that makes its timings smaller than this program's independent coding of them. That says nothing of how good either coding is.
- **Alignment accounts for every cue once,** as new or by cues that the master has. It passes over at most four times as many of the master's cues as the two tracks have together. Whether it finds the true offsets, and the time that takes, are only tested.
- **No archive can make decoding, `get` or `list` panic,** in either version, even with forged checksums. Decoding also comes to an end. The one exception is `list`'s sums of cues, which could only overflow for a track that's larger than memory. The rest of `unpack`, and the four changes, are only tested for panics.
- **Damage doesn't pass as an empty film.** An archive only opens with no tracks if it has just 13 bytes.
- **Nothing decodes to more than a track may have.** In either version, no file comes out with over 100,000,000 bytes, and no decoder returns more words, cues, scenes or steps than src/bounds.stet allows. No directory is read with over 10,000 entries. The memory that they take on the way is only measured.
- **`pack`, a backup and `unpack` replace no subtitle file.** `pack` and a backup only replace a file that they found to be empty or to begin with `SUBS`. `unpack` only saves under names that are free, though it also clears away the temporary file of a save that was killed.
- **A change only writes its archive and its backup,** once it has read the archive's directory. Nothing but packing, unpacking and the four changes writes a file.
- **Packing again keeps every track's name.** `pack` only replaces an archive once it has read the directory, and found that it's damaged or lists only tracks that are in the new one. That a folder which has every track is accepted is only tested.

**Checked on every run**
- A track is only written or printed if it has the original's size and CRC-32.
- A track's name can't lead out of the folder that it's unpacked into.
- `pack` still decodes each track and the new archive, and stops without saving unless all of it matches. That check is proved to pass, so it only guards against a slip of the machine or the compiler.

**Only tested**
- That archives from earlier releases still open, and give the files that were packed. The proofs only show that today's encoders and decoders agree with each other.
- That a file's times are recognized, and how small the archives are. A file that was stored as words alone would meet every claim.
- Alignment: offsets up to ten hours, every pair of frame rates, cues from 20 ms to 9 s, inserted, cut and moved scenes, tracks that only keep the master's starts, and the time for tracks of 60,000 cues, or 600,000 that were made to be slow. The narrow band is compared with a full search, and the master with the best of all tracks. Neither is always the very best.
- That a changed archive is byte for byte what `pack` makes of a folder, against a plain model, and that replacing a damaged master brings back the tracks that lean on it.
- That with `--backup` the archive never changes unless its backup has been saved, and that the backup has the old archive's very bytes. It's proved that the backup's step fails unless it has saved and synced a file at PATH, but not that this failure stops the archive's save.
- That a kill or a power cut leaves the old archive or the new one, and no partial track or backup.
- That a part of an archive that the disk can't read only costs the tracks that need it.
- The messages for tracks that are too large or too many, and that decoding one takes under 1 GB. To measure that, run test/forged.py with `--memory` in an empty folder, with the built program's path in `PROGRAM`.
- The catalog commands, and that packs and changes which run at once take turns and lose no change or correction.

## The code

| In src/ | |
|-|-|
| main, commands, catalog, listing | The command line, and all reading and writing |
| film, archive, timings | Packing and unpacking, the archive's layout, and its versions |
| changes | Which changes are refused, and the tracks that one leaves |
| replacing, backups | Which files may be replaced, taking turns at one, and saving a backup in a change's turn |
| bounds | How large a film, a track and each of its parts may be |
| subtitles, cue, timeline | Separating a file's times from its words, and putting cues in order |
| sharing, rhythms | Selecting the master, and deciding which tracks lean on it |
| alignment, master, speed, anchors, matching | Finding a plan: its ratio, its scenes, and each cue's step |
| plan, leaning, independent, edges, grid, divisor | Coding timings, with a plan or without |
| text_coder, tokens, spelling, phrases, references | Coding words |
| numbers, symbols, prefix_code, bits | The Huffman codes that both use |
| proofs/ | Lemmas, and the details of the format as spec functions. Each file is a part of one module |
| version_1/ | The first version's arithmetic coders. Only the tests call their encoders |

The format is written out in spec functions, such as `numbers_at`, which say what's at a position of some bytes. Each encoder claims that what it was given is there, and each decoder that it returns what's there. A change to a coder that leaves the format alone only has to keep its own claim.
