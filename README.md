# subshare

Compresses a film's subtitle tracks by storing their timings as shifts, splits and merges of one another.

It selects a master track and aligns the others with it, finding constant offsets, frame rate ratios, and scenes that were inserted, cut or moved. Their cues are then stored as kept, split, merged or new, with small corrections. The words of each track are compressed separately. It understands SubRip and WebVTT, and every file comes back byte for byte.

## Running it

    stet build -o out/subshare
    python3 demo/make_catalog.py tmp/films 3         # made-up films, with 40 tracks each

    out/subshare pack tmp/films/film-0000 tmp/film.subs
    out/subshare list tmp/film.subs
    out/subshare get tmp/film.subs 04-pal.srt        # prints one track
    out/subshare unpack tmp/film.subs tmp/film

    out/subshare pack-catalog tmp/films tmp/archives
    out/subshare unpack-catalog tmp/archives tmp/restored

A film is a folder of tracks, and a catalog is a folder of films. The exit code is 0 for success, 2 for wrong arguments and 1 for any other problem. Some of the lines that `list` prints:

    track                stored     file  words  timings  cues  kept  split  merged  new  scenes     ratio  offset
    00-template.srt      master   104706  16824     2163  1500
    01-copy.srt          leaning  105070  16941       14  1500  1500      0       0    0       1       1/1       0
    03-shifted.srt       leaning  142754  16811      401  1475  1281    136      58    0       1       1/1   -4130
    04-pal.srt           leaning  146038  17476      390  1487  1290    146      51    0       1  960/1001       0
    06-loose.vtt         leaning   98001  16788     1555  1493  1299    144      50    0       1       1/1       0
    07-pal-extended.srt  leaning  109773  17830      522  1553  1288    134      56   75       4  960/1001       0

`file`, `words` and `timings` are sizes in bytes. `kept`, `split`, `merged` and `new` count the track's own cues. The master's times are multiplied by `ratio`, and `offset` is the milliseconds added to them in the first scene.

## Size and speed

These are for the demo's made-up films, of 40 tracks and about 1,500 cues, on four cores. No real subtitles were at hand.

| | |
|-|-|
| One film | 4.4 MB becomes 0.65 MB, where `xz -9e` gives 1.14 MB |
| Its timings | 21 KB in all. A reworked track takes about 400 bytes, and the master 2,163 |
| Packing 50 films (219 MB) | 8 to 12 s, which includes decoding each archive to check it |
| Unpacking them | 3 to 4 s |
| Printing one track | 12 ms |

Most of an archive is words, and most of the time goes to them too. A film is held in memory while it's packed or unpacked.

## How sure it is

**Proved**
- A track only leans on the master if that makes its timings smaller than this program's independent coding of them. That it does lean when it should is only tested.
- No bytes can make the directory's parser or a track's decoders panic, even with forged checksums. That doesn't cover memory or time, and a forged archive can decode to many thousand times its size.
- Measuring a time in frames from a guess loses no millisecond, however bad the guess.
- `unpack` can only add files, and never replaces or removes one. `pack` only saves its archive after checking what's there. That the check refuses other files is only tested.

**Checked on every run**
- `pack` decodes each new archive, and stops without saving it unless every file comes back exactly.
- A track is only written or printed if it has the original's size and CRC-32.
- A track's name can't lead out of the folder that it's unpacked into.

**Only tested**
- That packing succeeds and round-trips for any input, including cues that overlap, repeat or are out of order.
- That `get` reads only the directory, the track and the master's timings, and that damage elsewhere doesn't affect it.
- Alignment: offsets up to ten hours, every pair of frame rates, inserted, cut and moved scenes, and tracks of 60,000 cues. The narrow band is compared with a full search, and the master with the best of all tracks. Neither is always the very best.
- That a kill or a power cut leaves the old archive or the new one, and no partial track.

## The code

| In src/ | |
|-|-|
| main, commands, catalog, listing | The command line, and all reading and writing |
| film, archive | Packing and unpacking, and the archive's layout |
| subtitles, cue, timeline | Separating a file's times from its words, and putting cues in order |
| sharing | Selecting the master, and deciding which tracks lean on it |
| alignment, speed, anchors, matching | Finding a plan: its ratio, its scenes, and each cue's step |
| plan, leaning, independent, time_model, grid | Coding timings, with a plan or without |
| text_coder, code_tree | Coding words |
| models, range_coder | The arithmetic coder that both use |
