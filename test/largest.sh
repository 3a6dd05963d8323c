#!/bin/sh
# Runs the built program, $PROGRAM, on files of the greatest size. It starts in an empty folder.
set -eu

# One byte more is refused, and a catalog goes on.
mkdir -p films/large films/small
echo Hello > films/small/en.srt
head -c 100000001 /dev/zero > films/large/zeros
status=0
"$PROGRAM" pack-catalog films packed 2> errors || status=$?
[ "$status" -eq 1 ]
[ "$(cat errors)" = "subshare: films/large/zeros: it's too large, at over 100,000,000 bytes" ]
[ "$(ls -A packed)" = small.subs ]

status=0
"$PROGRAM" add packed/small.subs films/large/zeros 2> errors || status=$?
[ "$status" -eq 1 ]
grep -q "films/large/zeros: it's too large" errors

# These have the most words and the most cues that a track can have, and words that don't shrink.
mkdir film
python3 - <<'END'
import random
size = 100_000_000
open("film/marks", "wb").write(b"\1" * size)
open("film/noise", "wb").write(random.Random(1).randbytes(size))

clock = lambda t: f"{t // 60000:02}:{t // 1000 % 60:02}.{t % 1000:03}"
cues = "".join(f"{clock(900 * i)} --> {clock(900 * i + i * i % 800)}\n" for i in range(3000))
for name in "de.vtt", "en.vtt":
    open(f"film/{name}", "w").write((cues * (size // len(cues) + 1))[:size])
END

"$PROGRAM" pack film film.subs
"$PROGRAM" list film.subs > list
[ "$(grep -c ' 4166666' list)" -eq 2 ]
"$PROGRAM" unpack film.subs restored
diff -r film restored

# A change can be given such tracks, and carries them over, with a backup.
cp film.subs changed.subs
"$PROGRAM" remove changed.subs de.vtt marks --backup undo.subs
cmp undo.subs film.subs
"$PROGRAM" add changed.subs film/de.vtt film/marks
cmp changed.subs film.subs
