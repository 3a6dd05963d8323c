import ./samples { dialogue, retimed, reworked, subrip }

fn packed_from(files: [File]) -> List<u8> { pack(files.map(file => prepare(file))) }

fn unpacked(packed: [u8]) -> List<Outcome> { unpack_all(packed, 3) }

fn expect_round_trip(files: [File]) {
  expect unpacked(packed_from(files)) == files.map(file => Outcome.restored(file))
}

test "any files come back exactly" (contents: List<List<u8>>) {
  expect_round_trip(List.filled_by(contents.size, i => File {
    name: i.zero_pad(6),
    contents: contents[i],
  }))
}

test "any cues come back exactly, when tracks have some in common" (
  common: List<Cue>,
  own: List<List<Cue>>,
) {
  expect_round_trip(List.filled_by(own.size, i => File {
    name: i.zero_pad(6),
    contents: subrip(own[i] + common, "Hi"),
  }))
}

// It has a master, two tracks that lean on it, and one from another film. The French has cues that
// overlap, repeat, run backward and are out of order.
fn sample_film() -> List<File> {
  template = dialogue(1, 60)
  pal = retimed(
    template,
    time => time * 24 / 25 + if time > template[29].end { 90_000 } else { 500 },
  )
  odd = [Cue { start: 0, end: 359_999_999 }, template[5], Cue { start: 50_000, end: 40_000 }]
  [
    File { name: "de.srt", contents: subrip(reworked(pal, 1), "Hallo") },
    File { name: "en.srt", contents: subrip(template, "Hello") },
    File { name: "fr.srt", contents: subrip(reworked(template, 2) + odd, "Allô") },
    File { name: "other.srt", contents: subrip(dialogue(2, 30), "Hi") },
  ]
}

test "retimed, reworked and odd tracks lean on the master, and come back exactly" {
  expect directory_in(packed_from(sample_film())).map(entry => entry.storage)
    == [:leaning, :master, :leaning, :independent]
  expect_round_trip(sample_film())
}

test "the checks before saving notice a track that wouldn't come back" {
  files = sample_film()
  tracks = files.map(file => prepare(file))
  expect not gives_back(tracks[0].timeline, tracks[0].words, files[1].contents)
  var changed = copy tracks
  match each(0..4) {
    0 => changed[0].timeline = tracks[1].timeline
    1 => changed[0].words = tracks[1].words
    2 => changed[0].original = tracks[1].original
    else => changed.truncate(3)
  }

  expect not holds(pack(tracks), changed)
}

test "no track takes more room in a film than in an archive of its own" (extra: List<Cue>) {
  files = sample_film() + [File { name: "sv.srt", contents: subrip(extra, "Hej") }]
  for i, entry in directory_in(packed_from(files)) {
    alone = directory_in(packed_from([files[i]]))[0]
    expect entry.timings.fingerprint.size <= alone.timings.fingerprint.size
    expect entry.words.fingerprint == alone.words.fingerprint
  }
}

test "a track is decoded from its own sections and the master's timings alone" {
  files = sample_film()
  packed = packed_from(files)
  entries = directory_in(packed)
  for i, entry in entries {
    var fetched = List<Int>()
    contents = extract(entry, entries, (offset, size) => {
      fetched.push(offset)
      archive.part_of(packed, offset, size)
    })

    expect contents == files[i].contents
    own: List<Int> = [entry.timings.offset, entry.words.offset]
    shared: List<Int> = if entry.storage is :leaning { [entries[1].timings.offset] } else { [] }
    expect fetched == shared + own
  }
}

test "damage to the master's timings only costs the tracks that need them" {
  files = sample_film()
  var packed = packed_from(files)
  packed[directory_in(packed)[1].timings.offset] ^= 1
  expect unpacked(packed) == [
    :damaged("de.srt", :master),
    :damaged("en.srt", :timings),
    :damaged("fr.srt", :master),
    :restored(files[3]),
  ]
}

test "a master that's listed as too large costs no other track" {
  files = sample_film()
  var tracks = files.map(file => prepare(file))
  (size, damage) = each((100_000_000, Damage.mismatch), (100_000_001, Damage.too_large))
  tracks[1].original.size = size
  expect unpacked(assemble(tracks))
    == [:restored(files[0]), :damaged("en.srt", damage), :restored(files[2]), :restored(files[3])]
}

// An archive that was made to do harm has the right checksums, so its bytes reach the decoders.
test "a forged track is refused or comes out right, and never panics" {
  files = sample_film()
  packed = packed_from(files)
  entries = directory_in(packed)
  master = master_in(packed, entries)
  i = each(0, 1)
  track = entries[i].track_in(packed)
  for at in 0..track.timings.size + track.words.size {
    var forged = copy track
    flip = u8(1) << (at % 8)
    if at < track.timings.size {
      forged.timings[at] ^= flip
    } else {
      forged.words[at - track.timings.size] ^= flip
    }

    contents = restore(archive.latest, forged, master) catch _ { continue }
    expect contents == files[i].contents
  }
}

// The coders' tables and models are all part of the format. A change that breaks these tests needs
// a new version number. The first archive holds the demo's first film, with 8 tracks of 50 cues,
// and the second has 7 tracks of 200 cues, in four scripts.
const version_1: [u8] = embed "../test/golden/version-1.subs"
const version_2: [u8] = embed "../test/golden/version-2.subs"

fn fingerprint_of_all(packed: [u8]) -> Fingerprint {
  var everything = List<u8>()
  for outcome in unpacked(packed) {
    if outcome is :restored(file) { everything.extend(file.contents) }
  }

  Fingerprint.of(everything)
}

test "an archive from the first release still unpacks" {
  expect fingerprint_of_all(version_1) == Fingerprint { size: 39431, checksum: 270295699 }
}

test "an archive from the second release still unpacks" {
  expect fingerprint_of_all(version_2) == Fingerprint { size: 114592, checksum: 312787263 }
}

// Damage near the start of a section reaches its codes, which are most of what a decoder trusts.
test "a track with any bytes forged is refused or comes out right" (
  is_old: Bool,
  which: u8,
  changes: List<(Bool, u8, u8, u8)>,
) {
  packed = if is_old { version_1 } else { version_2 }
  entries = directory_in(packed)
  master = master_in(packed, entries)
  entry = entries[which % entries.size]
  var track = entry.track_in(packed)
  for (is_in_words, at, spread, byte) in changes.first_items(3) {
    edit section = if is_in_words { track.words } else { track.timings }
    section[(Int(at) << (spread % 6)) % section.size] = byte
  }

  contents = restore(entry.version, track, master) catch _ { return }
  expect Fingerprint.of(contents) == entry.original
}
