// Packs a film's subtitle files into an archive, and gets them out again.

import parallel
import ./archive { Damage, Entry, Fingerprint, Name, Track }
import ./grid
import ./independent
import ./subtitles
import ./text_coder
import ./timeline { Timeline }

pub data File { name: Name, contents: List<u8> }

// One damaged track doesn't stop the others from being restored.
pub type Outcome = restored(File) | damaged(Name, Damage)

// The files have to be in order of name.
pub fn pack(files: [File]) -> List<u8> {
  // No archive is handed out unless it gives back every file exactly.
  claim restores(result, files)

  packed = archive.write(parallel.map(files, file => encode(file)))
  if not restores(packed, files) { panic("the new archive doesn't decode to its files") }
  packed
}

pub fn unpack(packed: [u8]) -> List<Outcome> fails Damage {
  entries = archive.read_directory((offset, size) => archive.part_of(packed, offset, size))
  parallel.map(entries, entry => {
    contents = restore(
      entry,
      (offset, size) => archive.part_of(packed, offset, size),
    ) catch damage {
      return Outcome.damaged(entry.name, damage)
    }

    Outcome.restored(File { name: entry.name, contents })
  })
}

fn restores(packed: [u8], files: [File]) -> Bool {
  outcomes = unpack(packed) catch _ { return false }
  outcomes == files.map(file => Outcome.restored(file))
}

fn encode(file: File) -> Track {
  parts = subtitles.separate(file.contents)
  Track {
    name: file.name,
    original: Fingerprint.of(file.contents),
    timings: independent.encode(Timeline.of(parts.cues), grid.detect(parts.cues)),
    words: text_coder.encode(parts.words),
  }
}

fn restore<E>(entry: Entry, fetch: fn(Size, Size) -> List<u8>? fails E) -> List<u8> {
  // What doesn't have the original's size and checksum is never returned.
  claim if succeeds { Fingerprint.of(result) == entry.original }

  track = entry.read_track(fetch)
  timeline = independent.decode(track.timings) catch _ { fail Damage.timings }
  words = text_coder.decode(track.words) catch _ { fail Damage.words }
  contents = subtitles.join(timeline.in_file_order(), words) catch _ { fail Damage.mismatch }
  if Fingerprint.of(contents) != entry.original { fail Damage.mismatch }
  contents
}
