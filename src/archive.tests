fn sample(name: Name) -> Track {
  Track {
    name,
    storage: :leaning,
    original: Fingerprint.of(name),
    timings: [1, 2],
    words: [3, 4, 5],
  }
}

fn write_all(tracks: [Track]) -> List<u8> {
  write(tracks.map(track => Parts {
    name: track.name,
    storage: track.storage,
    original: track.original,
    timings: track.timings,
    words: track.words,
  }))
}

fn read_all(archive: [u8]) -> List<Track> {
  directory_in(archive).map(entry => entry.track_in(archive))
}

test "tracks come back" (parts: List<(Storage, Fingerprint, List<u8>, List<u8>)>) {
  var tracks = List<Track>()
  for i, (storage, original, timings, words) in parts {
    tracks.push(Track { name: "{i.zero_pad(6)}.srt", storage, original, timings, words })
  }

  expect read_all(write_all(tracks)) == tracks
}

test "any byte that's changed or cut off is noticed" {
  archive = write_all([sample("de.srt"), sample("en.srt")])
  for at in 0..archive.size {
    var changed = copy archive
    changed[at] ^= 0x10
    expect read_all(changed) fails _
    expect read_all(archive[..at]) fails _
  }
}

test "no run of equal bytes passes for a film with other tracks" {
  archive = write_all([sample("de.srt"), sample("en.srt")])
  (version, filler) = (each(Version.all), each(u8(0), u8(0xff)))
  for from in signature_size..archive.size {
    for to in from..=archive.size {
      var changed = copy archive
      changed[4] = version.byte
      for at in from..to { changed[at] = filler }
      tracks = read_all(changed) catch _ { continue }
      expect tracks == read_all(archive)
    }
  }
}

test "an empty film opens, and bytes after a last track are ignored" {
  expect read_all(concat([magic, [each(Version.all).byte], [u8(0); 8]])) == []
  expect read_all(concat([write_all([sample("en.srt")]), "more"])) == [sample("en.srt")]
}

// The directory's checksum is right, as it would be in an archive that was made to do harm.
fn with_names(names: [Str], size: u64 = 0) -> List<u8> {
  var directory = List<u8>()
  for name in names {
    cursor.put_length_prefixed(edit directory, name)
    directory.push(0)
    leb128.put(edit directory, size)
    directory.extend([u8(0); 14])
  }

  concat([
    magic,
    [latest.byte],
    u32(directory.size).le_bytes(),
    crc.crc32(0, directory).le_bytes(),
    directory,
  ])
}

test "a name that could leave the folder or replace another track is refused" {
  expect read_all(with_names(["a", "b"])).size == 2
  expect read_all(with_names([each("", ".", "..", "../a", "/a", "a\u{0}")])) fails :directory
  expect read_all(with_names(["a", "a"])) fails :directory
}

test "a name that no folder could hold is refused" {
  expect read_all(with_names(["n".repeat(1024)])).size == 1
  expect read_all(with_names(["n".repeat(1025)])) fails :directory
}

test "any size over 100,000,000 is too large, and leaves the directory whole" (any_size: u64) {
  size = each(any_size, 100_000_000, 100_000_001, u64.max_value())
  expect directory_in(with_names(["a"], size))[0].is_too_large() == (size > 100_000_000)
}

test "other files and other versions are told apart" {
  expect read_all("1\n00:00:01,000 --> 00:00:02,000\n") fails :not_an_archive
  expect read_all(concat([magic, [3], [u8(0); 8]])) fails :other_version
}

test "a directory may list 10,000 tracks, and no more, in either version" {
  names = List.filled_by(10_001, i => i.zero_pad(5))
  var most = with_names(names[1..].map(name => name[..]))
  var more = with_names(names.map(name => name[..]))
  version = each(Version.all)
  most[4] = version.byte
  more[4] = version.byte
  expect directory_in(most).size == 10_000
  expect directory_in(more) fails :too_many
}

test "a directory that's too long to hold is still checked to its end" {
  names = List.filled_by(each(10_001, 25_000), i => i.zero_pad(5) + "n".repeat(1019))
  var archive = with_names(names.map(name => name[..]), u64.max_value())
  expect read_directory((offset, size) => {
    expect size < 11_000_000
    part_of(archive, offset, size)
  }) fails :too_many

  expect directory_in(archive[..archive.size - 1]) fails :directory
  archive[archive.size - 1] ^= 1
  expect directory_in(archive) fails :directory
}
