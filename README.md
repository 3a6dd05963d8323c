# subshare

subshare packs all of a film's subtitle tracks into one small archive, and gives each file back byte for byte.

A film's tracks show their cues at almost the same moments. So subshare selects one track as the *master*, and the others *lean* on it: their times are stored as shifts, splits and merges of the master's. It finds constant offsets, changes of frame rate, and scenes that were inserted, cut or moved. Each track's words are compressed separately.

## Running it

A film is a folder of SubRip or WebVTT files. These commands build the program, make up three films, and pack and restore the first:

    stet build -o out/subshare
    python3 demo/make_catalog.py tmp/films 3

    out/subshare pack tmp/films/film-0000 tmp/film.subs
    out/subshare unpack tmp/film.subs tmp/film
    out/subshare get tmp/film.subs 04-pal.srt > tmp/sv.srt
    out/subshare list tmp/film.subs

`get` prints one track, and `list` shows how each is stored. Here are some of its lines:

    track                stored     file  words  timings  cues  kept  split  merged  new  scenes     ratio  offset
    00-template.srt      master   104706  16222     2167  1500
    03-shifted.srt       leaning  142754  16142      440  1475  1281    136      58    0       1       1/1   -4130
    07-pal-extended.srt  leaning  109773  17105      620  1553  1288    134      56   75       4  960/1001       0

`file`, `words` and `timings` are sizes in bytes, and the next five columns count the track's cues. The master's times are multiplied by `ratio`, and `offset` is the milliseconds added to them in the first scene.

Four commands change an archive without its folder. Each takes `--backup PATH`, which first saves the old archive there.

    out/subshare add tmp/film.subs tmp/sv.srt
    out/subshare replace tmp/film.subs tmp/sv.srt
    out/subshare rename tmp/film.subs sv.srt sv-SE.srt
    out/subshare remove tmp/film.subs sv-SE.srt --backup tmp/undo.subs

Two more work on a catalog, which is a folder of films:

    out/subshare pack-catalog tmp/films tmp/archives
    out/subshare unpack-catalog tmp/archives tmp/restored

The exit code is 0 for success, 2 for wrong arguments and 1 for any other problem.

A made-up film of 40 tracks shrinks from 4.5 MB to 0.65 MB, where `xz -9e` gives 1.18 MB. Packing or unpacking 200 of them takes about a second on four cores. No real subtitles were at hand to measure.

## What is proved

- **Every file comes back,** with its name and bytes, whatever it holds. `pack` only succeeds once it has saved an archive of all the files in the folder.
- **What's saved is what was packed.** `pack` and the changes only succeed once they've written exactly the archive that they made, whether it's new or replaces one, with a backup or without.
- **One language never needs another.** A track needs only the archive's directory, its own data and the master's timings.
- **Sharing never costs room.** A track only leans if that makes its timings smaller than storing them independently.
- **A change keeps every other track,** byte for byte. It saves nothing if a file or a name is refused, or if a track that stays doesn't have its recorded size and CRC-32.
- **No subtitle file is chosen for replacing.** `pack` and a backup only save over a file that they found to be empty or to begin with `SUBS`, and `unpack` only saves under free names.
- **Packing again loses no track.** `pack` refuses a folder that lacks one of the old archive's tracks, unless that archive's directory is damaged.
- **No archive can crash decoding or `get`,** even a forged one. Decoding always ends, and gives no file of over 100,000,000 bytes.

The proofs suppose that memory doesn't run out, and that the libraries do what they say, as in saving a file whole. On every run, the program also checks each track's size and CRC-32 before it writes or prints it, and that no name leads out of the folder.

## What is only tested

- The proofs about a track's contents are for archives in memory. Reading the command line, the archive's file and a change's files is only tested, and so is writing the tracks that come out.
- Only tests show that times are recognized, that alignment finds the true offsets, ratios and scenes, and that archives are small. Speed and memory are only measured.
- Only tests show that archives from earlier releases still open, which changes are refused, and that a changed archive is just what `pack` would make.
- Only tests show that a backup has the old archive's bytes, and that the archive stays as it was if the backup fails.
- Kills, power cuts, disk errors, commands that run at once, and files that are moved during a command are only tested.
- The catalog commands are only tested, and so is that `pack`, `unpack` and the changes succeed when they should, and never crash.

## Limits

A film may have 10,000 tracks of up to 100,000,000 bytes each. Files in other formats, such as TTML, ASS or anything in UTF-16, come back exactly but share no timings.

These are the limits that can cost you data. NOTES.md has the lesser ones, and the exact rules.

- An archive that's named as /dev/stdin or /dev/fd/N is written in place, so a kill or a full disk can ruin it. `pack FOLDER /dev/stdout >> film.subs` appends, and the file still gives its old tracks.
- A change drops any bytes after the last track.
- Exit code 1 after a failed sync can leave the archive or the backup changed.
- `mv` and `cp` take no lock, so a file that they put in place in the last instant before a save is lost. If an archive arrives while a backup is being put in place, the backup is saved even if the change is then refused.
- `list` doesn't check the words, so it can pass an archive that's been cut short. Use `unpack` to check one before you delete its originals.

## The code

| In src/ | What it's for |
|-|-|
| main, commands/, listing | The command line, and what each command reads, writes and prints |
| source, replacing, backups | Reading an archive's file, replacing it in turn, and backing it up |
| problem, workers, bounds | Messages, the budget of open files, and the greatest sizes |
| film, changes, archive, timings | Packing, unpacking and changing tracks, and the archive's layout and versions |
| subtitles, cue, timeline | Separating a file's times from its words |
| sharing, rhythms | Selecting the master, and the tracks that lean on it |
| alignment, master, span, leeway, speed, anchors, matching | Finding a plan: its ratio, its scenes, and each cue's step |
| plan, leaning, independent, edges, grid, divisor | Coding timings |
| text_coder, tokens, spelling, phrases, references | Coding words |
| numbers, symbols, prefix_code, bits | The Huffman codes that both use |
| version_1/ | The first version's coders, for old archives |
| proofs/ | Lemmas, and the format as spec functions, which both encoders and decoders are proved to follow |
| main.tests, scenes/, commands.tests | Tests of whole commands, on a simulated machine |

To check a change, run `stet prove --thorough` and then `stet test --thorough --scripts`, which also runs the scripts in test/. If you reshape how an archive is saved, also run `slow/other_bytes.py`, which checks that saving other bytes still fails a proof.
