// Packs a film's subtitle files into an archive, and gets them out again.

import parallel
import ./archive { Damage, Entry, Fingerprint, Name, Track, Version }
import ./cue { Cue }
import ./sharing
import ./subtitles
import ./text_coder
import ./timeline { Timeline }
import ./timings
import ./version_1/text_coder as old_text_coder

pub data File { name: Name, contents: List<u8> }

// One damaged track doesn't stop the others from being restored.
pub type Outcome = restored(File) | damaged(Name, Damage)

pub fn pack(files: [File]) -> List<u8> {
  require every i in 1..files.size { files[i - 1].name < files[i].name }

  // No archive is handed out unless it gives back every file exactly.
  claim restores(result, files)

  parts = parallel.map(files, file => subtitles.separate(file.contents))
  coded = sharing.encode(parallel.map(parts, part => Timeline.of(part.cues)))
  tracks = parallel.filled_by(files.size, i => Track {
    name: files[i].name,
    storage: coded[i].storage,
    original: Fingerprint.of(files[i].contents),
    timings: coded[i].bytes,
    words: text_coder.encode(parts[i].words),
  })

  packed = archive.write(tracks)
  if not restores(packed, files) { panic("the new archive doesn't decode to its files") }
  packed
}

pub fn unpack(packed: [u8]) -> List<Outcome> fails Damage {
  entries = archive.read_directory((offset, size) => archive.part_of(packed, offset, size))
  master = read_master(entries, (offset, size) => archive.part_of(packed, offset, size))
  parallel.map(entries, entry => {
    contents = restore(
      entry.version,
      entry.read_track((offset, size) => archive.part_of(packed, offset, size)),
      master,
    ) catch damage {
      return Outcome.damaged(entry.name, damage)
    }

    Outcome.restored(File { name: entry.name, contents })
  })
}

// Restores one track. It fetches that track's sections, and the master's timings if it leans on
// them.
pub fn extract<E>(
  entry: Entry,
  entries: [Entry],
  fetch: fn(Size, Size) -> List<u8>? fails E,
) -> List<u8> {
  master = if entry.storage is :leaning { read_master(entries, fetch) } else { none }
  restore(entry.version, entry.read_track(fetch), master)
}

fn restores(packed: [u8], files: [File]) -> Bool {
  outcomes = unpack(packed) catch _ { return false }
  outcomes == files.map(file => Outcome.restored(file))
}

// Returns the master's cues in order of time, or none if they're damaged.
fn read_master<E>(entries: [Entry], fetch: fn(Size, Size) -> List<u8>? fails E) -> List<Cue>? {
  master = try entries.first_where(entry => entry.storage is :master)
  coded = try master.timings.read(fetch)
  timeline = timings.decode_alone(master.version, coded) catch _ { return none }
  timeline.cues
}

// This is given nothing of any other track but the master's cues.
fn restore(version: Version, track: Track, master: List<Cue>?) -> List<u8> fails Damage {
  // What doesn't have the original's size and checksum is never returned.
  claim if succeeds { Fingerprint.of(result) == track.original }

  // No bytes can crash the decoders, even if they were forged to have the right checksums.
  tested claim never panics

  timeline = if track.storage is :leaning {
    cues = master else fail :master
    timings.decode_leaning(version, track.timings, cues) catch _ { fail :timings }
  } else {
    timings.decode_alone(version, track.timings) catch _ { fail :timings }
  }

  words = decode_words(version, track.words) catch _ { fail :words }
  contents = subtitles.join(timeline.in_file_order(), words) catch _ { fail :mismatch }
  if Fingerprint.of(contents) != track.original { fail :mismatch }
  contents
}

fn decode_words(version: Version, coded: [u8]) -> List<u8> {
  match version {
    :first => old_text_coder.decode(coded)
    :second => text_coder.decode(coded)
  }
}
