// Packs a film's subtitle files into an archive, and gets them out again.

import parallel
import ./archive { Damage, Entry, Fingerprint, Name, Track, Version }
import ./cue { Cue }
import ./sharing
import ./subtitles { Subtitles }
import ./text_coder
import ./timeline { Timeline }
import ./timings
import ./version_1/text_coder as old_text_coder

pub data File { name: Name, contents: List<u8> }

// One damaged track doesn't stop the others from being restored.
pub type Outcome = restored(File) | damaged(Name, Damage)

// A track whose words have been coded, so that its file needn't stay in memory. Its timings wait
// for the film's other tracks.
pub type Prepared {
  pub readonly name: Name,
  original: Fingerprint,
  timeline: Timeline,
  words: List<u8>,
}

pub fn prepare(file: File) -> Prepared {
  // No track is handed on unless it gives back its file exactly.
  claim gives_back(result, file)

  Subtitles { cues, words } = take subtitles.separate(file.contents)
  track = Prepared {
    name: file.name,
    original: Fingerprint.of(file.contents),
    timeline: Timeline.of(cues),
    words: text_coder.encode(words),
  }

  if not gives_back(track, file) { panic("a coded track doesn't decode to its file") }
  track
}

pub fn pack(tracks: [Prepared]) -> List<u8> {
  require every i in 1..tracks.size { tracks[i - 1].name < tracks[i].name }

  // No archive is handed out unless it gives back every prepared track exactly.
  claim holds(result, tracks)

  coded = sharing.encode(tracks.map(track => track.timeline))
  packed = archive.write(List.filled_by(tracks.size, i => archive.Parts {
    name: tracks[i].name,
    storage: coded[i].storage,
    original: tracks[i].original,
    timings: coded[i].bytes,
    words: tracks[i].words,
  }))

  if not holds(packed, tracks) { panic("the new archive doesn't decode to its tracks") }
  packed
}

// Passes on each track in turn. Only `at_once` of them are in memory, and are decoded in parallel.
pub inline fn unpack<E>(
  entries: [Entry],
  at_once: Int,
  fetch: fn(Size, Size) -> List<u8>? fails E,
  handle: fn(Outcome) fails E,
) {
  require at_once > 0

  master = read_master(entries, fetch)
  for group in entries.chunks(at_once) {
    tracks = group.map(entry => fetch_track(entry, fetch))
    for outcome in parallel.filled_by(group.size, i => outcome_of(group[i], tracks[i], master)) {
      handle(outcome)
    }
  }
}

// What `unpack` makes of an archive that's in memory. The claims about whole archives go through
// here, since the commands also wait for files.
pub fn unpack_all(packed: [u8], at_once: Int) -> List<Outcome> fails Damage {
  require at_once > 0

  // No archive can crash it or keep it in a loop for good.
  claim never panics
  claim terminates

  entries = archive.read_directory((offset, size) => archive.part_of(packed, offset, size))
  var outcomes = List<Outcome>()
  unpack(
    entries,
    at_once,
    (offset, size) => archive.part_of(packed, offset, size),
    outcome => { outcomes.push(outcome) },
  )

  outcomes
}

// Restores one track. It fetches that track's sections, and the master's timings if it leans on
// them.
pub fn extract<E>(
  entry: Entry,
  entries: [Entry],
  fetch: fn(Size, Size) -> List<u8>? fails E,
) -> List<u8> {
  master = if entry.storage is :leaning { read_master(entries, fetch) } else { none }
  restore(entry.version, entry.read_track(fetch), master)
}

type Fetched = whole(Track) | damaged(Damage)

fn fetch_track<E>(entry: Entry, fetch: fn(Size, Size) -> List<u8>? fails E) -> Fetched fails E {
  :whole(entry.read_track(fetch) catch Damage(damage) { return :damaged(damage) })
}

fn outcome_of(entry: Entry, fetched: Fetched, master: List<Cue>?) -> Outcome {
  contents = match fetched {
    :whole(track) => restore(entry.version, track, master) catch damage {
      return :damaged(entry.name, damage)
    }
    :damaged(damage) => return :damaged(entry.name, damage)
  }

  :restored(File { name: entry.name, contents })
}

fn gives_back(track: Prepared, file: File) -> Bool {
  contents = rebuild(archive.latest, track.timeline, track.words) catch _ { return false }
  contents == file.contents
}

fn holds(packed: [u8], tracks: [Prepared]) -> Bool {
  entries = archive.read_directory(
    (offset, size) => archive.part_of(packed, offset, size)
  ) catch _ {
    return false
  }

  master = read_master(entries, (offset, size) => archive.part_of(packed, offset, size))
  entries.size == tracks.size
    and parallel
      .filled_by(tracks.size, i => {
        (entry, wanted) = (entries[i], tracks[i])
        track = entry.read_track((offset, size) => archive.part_of(packed, offset, size)) catch _ {
          return false
        }

        timeline = decode_timeline(entry.version, track, master) catch _ { return false }
        entry.version == archive.latest
          and track.name == wanted.name
          and track.original == wanted.original
          and track.words == wanted.words
          and timeline == wanted.timeline
      })
      .all(is_held => is_held)
}

// Returns the master's cues in order of time, or none if they're damaged.
fn read_master<E>(entries: [Entry], fetch: fn(Size, Size) -> List<u8>? fails E) -> List<Cue>? {
  master = try entries.first_where(entry => entry.storage is :master)
  coded = try master.timings.read(fetch)
  timeline = timings.decode_alone(master.version, coded) catch _ { return none }
  timeline.cues
}

// This is given nothing of any other track but the master's cues.
fn restore(version: Version, track: Track, master: List<Cue>?) -> List<u8> fails Damage {
  // What doesn't have the original's size and checksum is never returned.
  claim if succeeds { Fingerprint.of(result) == track.original }

  // No bytes can crash the decoders, even if they were forged to have the right checksums.
  claim never panics

  contents = rebuild(version, decode_timeline(version, track, master), track.words)
  if Fingerprint.of(contents) != track.original { fail :mismatch }
  contents
}

fn decode_timeline(version: Version, track: Track, master: List<Cue>?) -> Timeline fails Damage {
  if track.storage is :leaning {
    cues = master else fail :master
    timings.decode_leaning(version, track.timings, cues) catch _ { fail :timings }
  } else {
    timings.decode_alone(version, track.timings) catch _ { fail :timings }
  }
}

fn rebuild(version: Version, timeline: Timeline, coded_words: [u8]) -> List<u8> fails Damage {
  words = match version {
    :first => old_text_coder.decode(coded_words) catch _ { fail :words }
    :second => text_coder.decode(coded_words) catch _ { fail :words }
  }

  subtitles.join(timeline.in_file_order(), words) catch _ { fail :mismatch }
}
