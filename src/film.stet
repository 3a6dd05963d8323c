// Packs a film's subtitle files into an archive, and gets them out again.

part proofs/film
part proofs/film_in_memory

import parallel
import ./archive { Damage, Entry, Fingerprint, Name, Track, Version, directory_in }
import ./bounds { max_cues, max_track_size, max_tracks }
import ./cue { Cue }
import ./sharing
import ./subtitles { Subtitles }
import ./text_coder
import ./timeline { Timeline }
import ./timings
import ./version_1/text_coder as old_text_coder

pub data File { name: Name, contents: List<u8> } where contents.size <= max_track_size

// One damaged track doesn't stop the others from being restored.
pub type Outcome = restored(File) | damaged(Name, Damage)

// A track whose words have been coded, so that its file needn't stay in memory. Its timings wait
// for the film's other tracks.
pub type Prepared {
  pub readonly name: Name,
  original: Fingerprint,
  pub readonly timeline: Timeline,
  words: List<u8>,
  pub readonly file: ProofOnly<File>,
}
  // It has its file's name and fingerprint, and decodes to its contents.
  claim @name == @file.name and @original == Fingerprint.of(@file.contents)
  claim @timeline.cues.size <= max_cues
  claim gives_back(@timeline, @words, @file.contents)

pub fn prepare(file: File) -> Prepared {
  // Any bytes can be prepared.
  claim never panics
  claim terminates
  claim result.file == file

  (timeline, coded) = take_apart(file.contents)
  if not gives_back(timeline, coded, file.contents) {
    panic("a coded track doesn't decode to its file")
  }

  Prepared {
    name: file.name,
    original: Fingerprint.of(file.contents),
    timeline,
    words: coded,
    file: proof_only(file),
  }
}

fn take_apart(contents: [u8]) -> (Timeline, List<u8>) {
  proved require contents.size <= max_track_size
  claim never panics
  claim result.0.cues.size <= max_cues

  // The check in `prepare` always passes. It stays there in case the machine or the compiler slips.
  claim if gives_back(result.0, result.1, contents) returns is_same { is_same }

  Subtitles { cues, words } = take subtitles.separate(contents)
  (Timeline.of(cues), text_coder.encode(words))
}

pub fn pack(tracks: [Prepared]) -> List<u8> {
  require tracks.size <= max_tracks
  require every i in 1..tracks.size { tracks[i - 1].name < tracks[i].name }

  // Any film can be packed, unless it's too large for the format.
  claim never panics except [archive.too_large]
  claim terminates

  // No archive is handed out unless it unpacks to just the files that were prepared, each with its
  // name.
  claim every at_once: Int {
    if at_once > 0 { are_restored(unpack_all(result, at_once), tracks) }
  }

  // And each of them can be had by itself.
  claim every i, track in tracks { extract_at(result, i) == track.file }

  packed = assemble(tracks)
  if not holds(packed, tracks) { panic("the new archive doesn't decode to its tracks") }
  packed
}

fn assemble(tracks: [Prepared]) -> List<u8> {
  proved require tracks.size <= max_tracks
  proved require every i in 1..tracks.size { tracks[i - 1].name < tracks[i].name }
  claim never panics except [archive.too_large]

  // The check in `pack` always passes too.
  claim if holds(result, tracks) returns is_held { is_held }

  timelines: List<read Timeline> = tracks.map(track => track.timeline)
  coded = sharing.encode(timelines)
  prove every m in 0..tracks.size, i in 0..tracks.size {
    if coded[m].storage is :master {
      coded[i].decodes_to(tracks[i].timeline, tracks[m].timeline.cues)
    }
  }

  packed = archive.write(List.filled_by(tracks.size, i => archive.Parts {
    name: tracks[i].name,
    storage: coded[i].storage,
    original: tracks[i].original,
    timings: coded[i].bytes,
    words: tracks[i].words,
  }))

  proof all_are_held(packed, directory_in(packed), coded, tracks)
  packed
}

// Passes on each track in turn, with its position. Only `at_once` of them are in memory, and are
// decoded in parallel.
pub inline fn unpack<E>(
  entries: [Entry],
  at_once: Int,
  fetch: fn(Size, Size) -> List<u8>? fails E,
  handle: fn(Int, Outcome) fails E,
) {
  require at_once > 0

  master = read_master(entries, fetch)
  var done = 0
  while done < entries.size {
    group = entries[done..].first_items(at_once)
    tracks = group.map(entry => fetch_track(entry, fetch))
    outcomes = parallel.filled_by(group.size, i => outcome_of(group[i], tracks[i], master))
    for i, outcome in outcomes { handle(done + i, outcome) }
    done += group.size
  }
}

// Restores one track. It fetches that track's sections, and the master's timings if it leans on
// them.
pub fn extract<E>(
  entry: Entry,
  entries: [Entry],
  fetch: fn(Size, Size) -> List<u8>? fails E,
) -> List<u8> {
  if entry.is_too_large() { fail Damage.too_large }
  master = if entry.storage is :leaning { read_master(entries, fetch) } else { none }
  restore(entry.version, entry.read_track(fetch), master)
}

pub type Fetched = whole(Track) | damaged(Damage)

pub fn fetch_track<E>(entry: Entry, fetch: fn(Size, Size) -> List<u8>? fails E) -> Fetched fails E {
  claim if succeeds and result is :whole(track) { track.original == entry.original }

  if entry.is_too_large() { return :damaged(:too_large) }
  :whole(entry.read_track(fetch) catch Damage(damage) { return :damaged(damage) })
}

pub fn outcome_of(entry: Entry, fetched: Fetched, master: List<Cue>?) -> Outcome {
  contents = match fetched {
    :whole(track) => restore(entry.version, track, master) catch damage {
      return :damaged(entry.name, damage)
    }
    :damaged(damage) => return :damaged(entry.name, damage)
  }

  :restored(File { name: entry.name, contents })
}

fn gives_back(timeline: Timeline, words: [u8], contents: [u8]) -> Bool {
  rebuilt = rebuild(archive.latest, timeline, words) catch _ { return false }
  rebuilt == contents
}

fn holds(packed: [u8], tracks: [Prepared]) -> Bool {
  entries = directory_in(packed) catch _ { return false }
  master = master_in(packed, entries)
  entries.size == tracks.size
    and parallel
      .filled_by(tracks.size, i => holds_track(packed, entries[i], master, tracks[i]))
      .all(is_held => is_held)
}

fn holds_track(packed: [u8], entry: Entry, master: List<Cue>?, wanted: Prepared) -> Bool {
  track = entry.track_in(packed) catch _ { return false }

  timeline = decode_timeline(entry.version, track, master) catch _ { return false }
  entry.version == archive.latest
    and track.name == wanted.name
    and track.original == wanted.original
    and track.words == wanted.words
    and timeline == wanted.timeline
}

pub fn master_in(packed: [u8], entries: [Entry]) -> List<Cue>? {
  read_master(entries, (offset, size) => archive.part_of(packed, offset, size))
}

// Returns the master's cues in order of time, or none if they're damaged.
pub fn read_master<E>(entries: [Entry], fetch: fn(Size, Size) -> List<u8>? fails E) -> List<Cue>? {
  master = try entries.first_where(entry => entry.storage is :master)
  coded = try master.timings.read(fetch)
  timeline = timings.decode_alone(master.version, coded) catch _ { return none }
  timeline.cues
}

// This is given nothing of any other track but the master's cues.
fn restore(version: Version, track: Track, master: List<Cue>?) -> List<u8> fails Damage {
  // What doesn't have the original's size and checksum is never returned.
  claim if succeeds { Fingerprint.of(result) == track.original }

  // No bytes can crash the decoders, even if they were forged to have the right checksums.
  claim never panics

  contents = rebuild(version, decode_timeline(version, track, master), track.words)
  if Fingerprint.of(contents) != track.original { fail :mismatch }
  contents
}

fn decode_timeline(version: Version, track: Track, master: List<Cue>?) -> Timeline fails Damage {
  if track.storage is :leaning {
    cues = master else fail :master
    timings.decode_leaning(version, track.timings, cues) catch _ { fail :timings }
  } else {
    timings.decode_alone(version, track.timings) catch _ { fail :timings }
  }
}

fn rebuild(version: Version, timeline: Timeline, coded_words: [u8]) -> List<u8> fails Damage {
  claim if succeeds { result.size <= max_track_size }

  words = match version {
    :first => old_text_coder.decode(coded_words) catch _ { fail :words }
    :second => text_coder.decode(coded_words) catch _ { fail :words }
  }

  // The first test keeps down the memory that joining sets aside, and the second is exact.
  if subtitles.least_file_size(timeline.cues.size, words.size) > max_track_size { fail :words }
  contents = subtitles.join(timeline.in_file_order(), words) catch _ { fail :mismatch }
  if contents.size > max_track_size { fail :words }
  contents
}
