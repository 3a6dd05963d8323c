#!/bin/sh
# Runs the built program, $PROGRAM, on files of the greatest size. It starts in an empty folder.
set -eu

# One byte more is refused, and a catalog goes on.
mkdir -p films/large films/small
echo Hello > films/small/en.srt
head -c 100000001 /dev/zero > films/large/zeros
status=0
"$PROGRAM" pack-catalog films packed 2> errors || status=$?
[ "$status" -eq 1 ]
[ "$(cat errors)" = "subshare: films/large/zeros: it's too large, at over 100,000,000 bytes" ]
[ "$(ls -A packed)" = small.subs ]
