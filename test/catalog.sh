#!/bin/sh
# Packs made-up films of real size with the built program, $PROGRAM. It starts in an empty folder.
set -eu
make_catalog="$(dirname "$0")/../demo/make_catalog.py"

fail() { cat list; echo "$1"; exit 1; }

# Checks a film's list against what the tracks' names say was done to them.
check_alignment() {
  "$PROGRAM" list "$1" > list
  awk 'NR == 1 { next }
    ($2 == "master") != ($1 ~ /template/) { exit 1 }
    $2 == "master" { master_bytes = $5; next }
    $2 != "leaning" || $12 != ($1 ~ /pal/ ? "960/1001" : "1/1") { exit 1 }
    $1 !~ /extended/ && $11 != 1 { exit 1 }
    $1 ~ /extended/ && ($11 < 2 || $10 < 50) { exit 1 }
    $1 !~ /loose/ && $5 * 3 > master_bytes { exit 1 }
    $7 < 0.75 * $6 { exit 1 }' list || fail "$1: a track is badly aligned"
}

python3 "$make_catalog" films 5
"$PROGRAM" pack-catalog films archives
"$PROGRAM" unpack-catalog archives restored
diff -r films restored

# A batch of tracks mustn't keep more files open than the system allows.
(ulimit -n 64 && "$PROGRAM" unpack-catalog archives restored-again)
diff -r films restored-again

# Nor may the films that are under way at once. A limit that's enough for one is enough for all.
for film in $(seq 16); do mkdir -p "small/$film" && cp films/film-0000/0* "small/$film"; done
for limit in 12 16 20 24 32 40 48 64 96; do
  for _ in new replaced; do
    (ulimit -n "$limit" && "$PROGRAM" pack-catalog small "small-$limit.packed")
  done
  (ulimit -n "$limit" && "$PROGRAM" unpack-catalog "small-$limit.packed" "small-$limit")
  diff -r small "small-$limit"
done

for archive in archives/*; do check_alignment "$archive"; done
"$PROGRAM" get archives/film-0000.subs 07-pal-extended.srt | cmp - films/film-0000/07-pal-extended.srt

# These tracks run for 80 hours. A search of every pair of cues would take many minutes.
python3 "$make_catalog" long 1 9 60000
timeout 60 "$PROGRAM" pack long/film-0000 long.subs
check_alignment long.subs
