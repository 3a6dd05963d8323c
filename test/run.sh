#!/bin/sh
# Runs the built program, $PROGRAM, on real files. It starts in an empty folder.
set -eu

mkdir film
printf '1\r\n00:00:01,000 --> 00:00:02,000\r\nHello\r\n' > film/en.srt
printf '1\n00:00:01,000 --> 00:00:02,000\nCaf\351\n' > 'film/français latin-1.srt'
: > film/empty.srt

"$PROGRAM" pack film film.subs
"$PROGRAM" unpack film.subs restored
diff -r film restored

cat film.subs | "$PROGRAM" unpack /dev/stdin piped
diff -r film piped

# Packs that start together all succeed, unless one would lose a track that another has added.
pack_together() {
  rm -f raced.subs
  for folder; do ("$PROGRAM" pack "$folder" raced.subs 2>> errors && echo packed) & done | wc -l
}

for name in a b c d; do mkdir "$name" && echo "$name" > "$name/$name.srt"; done
for _ in $(seq 30); do
  [ "$(pack_together a a a a)" -eq 4 ]
  [ "$(pack_together a b c d)" -eq 1 ]
done
