# subshare

Compresses a film's subtitle tracks by storing their timings as shifts, splits and merges of one another.

It selects a master track and aligns the others with it, finding constant offsets, frame rate ratios, and scenes that were inserted, cut or moved. Their cues are then stored as kept, split, merged or new, with small corrections. The words of each track are compressed separately, as references to the track's own vocabulary. It understands SubRip and WebVTT, and every file comes back byte for byte.

## Running it

    stet build -o out/subshare
    python3 demo/make_catalog.py tmp/films 3         # made-up films, with 40 tracks each

    out/subshare pack tmp/films/film-0000 tmp/film.subs
    out/subshare list tmp/film.subs
    out/subshare get tmp/film.subs 04-pal.srt        # prints one track
    out/subshare unpack tmp/film.subs tmp/film

    out/subshare pack-catalog tmp/films tmp/archives
    out/subshare unpack-catalog tmp/archives tmp/restored

A film is a folder of tracks, and a catalog is a folder of films. The exit code is 0 for success, 2 for wrong arguments and 1 for any other problem. Some of the lines that `list` prints:

    track                stored     file  words  timings  cues  kept  split  merged  new  scenes     ratio  offset
    00-template.srt      master   104706  16222     2167  1500
    01-copy.srt          leaning  113224  17130       10  1500  1500      0       0    0       1       1/1       0
    03-shifted.srt       leaning  142754  16142      440  1475  1281    136      58    0       1       1/1   -4130
    04-pal.srt           leaning  146038  16803      421  1487  1290    146      51    0       1  960/1001       0
    06-loose.vtt         leaning  107982  17054     1508  1493  1298    144      51    0       1       1/1       0
    07-pal-extended.srt  leaning  109773  17105      620  1553  1288    134      56   75       4  960/1001       0

`file`, `words` and `timings` are sizes in bytes. `kept`, `split`, `merged` and `new` count the track's own cues. The master's times are multiplied by `ratio`, and `offset` is the milliseconds added to them in the first scene.

## Size and speed

These are for the demo's made-up films, of 40 tracks and about 1,500 cues, on four cores. No real subtitles were at hand.

| | |
|-|-|
| One film | 4.5 MB becomes 0.65 MB, where `xz -9e` gives 1.18 MB |
| Its timings | 23 KB in all. A reworked track takes about 430 bytes, and the master 2,167 |
| Packing 200 films (902 MB) | 1.1 s and 31 MB, which includes decoding each track to check it |
| Unpacking them | 0.7 to 1 s and 15 MB, or longer if the disk can't keep up |
| Printing one track | 0.8 ms and 3 MB, about half of which is starting the program |

Most of an archive is words, and most of the time goes to them too. Each thread holds one track's file at a time, and while packing, its film's cues and coded words.

Archives are written in the second version of the format. Those in the first still open, at the old speed. The second is over 20 times faster to pack, and makes the demo's archives 5% smaller, but it isn't smaller on everything. On real sentences, taken from programs' translated messages, the words grew by 4 to 18% in most languages, 20% in Thai, 28% in Korean and 51% in UTF-16.

## How sure it is

**Proved**
- A track only leans on the master if that makes its timings smaller than this program's independent coding of them, or than a quick lower bound on that. That the bound is right, and that a track does lean when it should, are only tested.
- No bytes can make the directory's parser or the first version's decoders of timings and words panic, even with forged checksums. That doesn't cover memory or time, and a forged archive can decode to many thousand times its size.
- Splitting a time into whole frames and the rest loses no millisecond.
- `unpack` can only add files, and never replaces or removes one. `pack` only saves its archive after checking what's there. That the check refuses other files is only tested.

**Checked on every run**
- `pack` decodes each track's words and compares the file that they give with the original. It then reads the new archive back and decodes its timings. It stops without saving unless all of that matches exactly.
- A track is only written or printed if it has the original's size and CRC-32.
- A track's name can't lead out of the folder that it's unpacked into.

**Only tested**
- That packing succeeds and round-trips for any input, including cues that overlap, repeat or are out of order.
- That no forged bytes make the second version's decoders panic, or the code that joins times and words in either version.
- That separating and joining a file's times gives what the plain versions in the tests do.
- That `get` reads only the directory, the track and the master's timings, and that damage elsewhere doesn't affect it.
- Alignment: offsets up to ten hours, every pair of frame rates, inserted, cut and moved scenes, and tracks of 60,000 cues. The narrow band is compared with a full search, and the master with the best of all tracks. Neither is always the very best.
- That a kill or a power cut leaves the old archive or the new one, and no partial track.

## The code

| In src/ | |
|-|-|
| main, commands, catalog, listing | The command line, and all reading and writing |
| film, archive, timings | Packing and unpacking, the archive's layout, and its versions |
| subtitles, cue, timeline | Separating a file's times from its words, and putting cues in order |
| sharing, rhythms | Selecting the master, and deciding which tracks lean on it |
| alignment, master, speed, anchors, matching | Finding a plan: its ratio, its scenes, and each cue's step |
| plan, leaning, independent, edges, grid, divisor | Coding timings, with a plan or without |
| text_coder, tokens, spelling, phrases, references | Coding words |
| numbers, symbols, prefix_code, bits | The Huffman codes that both use |
| version_1/ | The first version's arithmetic coders. Only the tests call their encoders |
