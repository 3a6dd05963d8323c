#!/bin/sh
# Runs the built program, $PROGRAM, on real files. It starts in an empty folder.
set -eu

mkdir film
printf '1\r\n00:00:01,000 --> 00:00:02,000\r\nHello\r\n' > film/en.srt
printf '1\n00:00:01,000 --> 00:00:02,000\nCaf\351\n' > 'film/français latin-1.srt'
: > film/empty.srt

"$PROGRAM" pack film film.subs
"$PROGRAM" unpack film.subs restored
diff -r film restored

cat film.subs | "$PROGRAM" unpack /dev/stdin piped
diff -r film piped
"$PROGRAM" pack film /dev/stdout > printed.subs
cmp film.subs printed.subs

# A name's bytes are kept and counted as they are, even if they aren't UTF-8.
latin=$(printf 'caf\351.srt')
longest=$(head -c 255 /dev/zero | tr '\0' '\351')
echo Hello > "film/$latin"
"$PROGRAM" add film.subs "film/$latin"
"$PROGRAM" rename film.subs en.srt "$longest"
mv film/en.srt "film/$longest"
"$PROGRAM" pack film expected.subs
cmp film.subs expected.subs

# None of these waits for a pipe, or reads a device.
refused() {
  problem=$1 status=0
  shift
  timeout 60 "$PROGRAM" "$@" 2> errors || status=$?
  [ "$status" -eq 1 ] && grep -q "$problem" errors && cmp film.subs expected.subs
}

mkfifo pipe
ln film.subs linked
refused "over 255 bytes" rename film.subs empty.srt "${longest}n"
refused "pipe: it isn't a regular file" add film.subs pipe
refused "zero: it isn't a regular file" add film.subs /dev/zero
refused "linked: it's the archive itself" add film.subs linked
refused "pipe: it isn't a subtitle archive" remove pipe empty.srt
refused "pipe: it isn't a regular file" remove film.subs empty.srt --backup pipe
refused "null: it isn't a regular file" remove film.subs empty.srt --backup /dev/null
refused "linked: it's the archive itself" remove film.subs empty.srt --backup linked
refused "isn't an archive" remove film.subs empty.srt --backup "film/$latin"
refused "nowhere/undo.subs: no such file" remove film.subs empty.srt --backup nowhere/undo.subs

# Packs that start together all succeed, unless one would lose a track that another has added.
pack_together() {
  rm -f raced.subs
  for folder; do ("$PROGRAM" pack "$folder" raced.subs 2>> errors && echo packed) & done | wc -l
}

for name in a b c d; do mkdir "$name" && echo "$name" > "$name/$name.srt"; done
for _ in $(seq 30); do
  [ "$(pack_together a a a a)" -eq 4 ]
  [ "$(pack_together a b c d)" -eq 1 ]
done

# So do changes to different tracks, among packs that are refused, and all of them are kept.
mkdir before after late
for i in $(seq 6); do
  for name in old gone moved; do echo "$name $i" > "before/$name$i"; done
  for name in old new; do echo "late $name $i" | tee "late/$name$i" > "after/$name$i"; done
  cp "before/moved$i" "after/renamed$i"
done

"$PROGRAM" pack after after.subs
change() { "$PROGRAM" "$@" >> printed 2>&1 || echo "$* failed" >> printed; }
for _ in $(seq 10); do
  rm -f raced.subs
  "$PROGRAM" pack before raced.subs
  for i in $(seq 6); do
    change add raced.subs "late/new$i" &
    change replace raced.subs "late/old$i" &
    change rename raced.subs "moved$i" "renamed$i" &
    change remove raced.subs "gone$i" &
    "$PROGRAM" pack a raced.subs 2>> errors &
  done
  wait
  diff printed /dev/null
  cmp raced.subs after.subs
done

# Each backup has one track fewer than the one before it, and each change made the next from its own.
for _ in $(seq 10); do
  rm -rf raced.subs backups
  mkdir backups
  "$PROGRAM" pack before raced.subs
  cp raced.subs replayed.subs
  for name in $(ls before); do change remove raced.subs "$name" --backup "backups/$name" & done
  wait
  diff printed /dev/null
  for name in $(ls -S backups); do
    cmp "backups/$name" replayed.subs
    "$PROGRAM" remove replayed.subs "$name"
  done
  cmp raced.subs replayed.subs
done
