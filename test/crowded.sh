#!/bin/sh
# Packs a film that was made to be slow with the built program, $PROGRAM. It starts in an empty folder.
set -eu

# The master has 600,000 cues at one moment, and the other track repeats those around them. Passing
# over them for each repeat would take minutes.
mkdir film
python3 - <<'END'
import random
rng = random.Random(2)

def write(name, cues):
    clock = lambda t: f"{t // 3600000:02}:{t // 60000 % 60:02}:{t // 1000 % 60:02},{t % 1000:03}"
    open(name, "w").write("".join(f"{clock(start)} --> {clock(end)}\n\n" for start, end in cues))

starts = [40 * i + (0 if i < 12 else 420) for i in range(24)]
around = [(start, start + 30 + rng.randrange(900)) for start in starts]
master = around[:12] + [(500, 500 + rng.randrange(10**6)) for _ in range(600_000)] + around[12:]
write("film/master.srt", master)
write("film/same.srt", master)
write("film/repeats.srt", [(a + 3000 * k, b + 3000 * k) for k in range(25_000) for a, b in around])
END

timeout 60 "$PROGRAM" pack film film.subs
"$PROGRAM" unpack film.subs restored
diff -r film restored
