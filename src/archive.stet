// The file that holds one film's tracks.
//
//   5 bytes    "SUBS", and the format's version
//   4 bytes    the directory's size
//   4 bytes    the directory's CRC-32
//   directory  for each track, in order of name:
//                its name, after the name's size
//                a byte for how its timings are stored
//                the size and CRC-32 of the original file, of its coded timings and of its coded words
//   the rest   each track's timings and then its words, in the same order
//
// Fixed-size numbers are little-endian, and sizes in the directory are LEB128. Every section has
// its own checksum, so that reading one never takes reading another.

part proofs/archive

import crc
import cursor
import leb128
import ./bounds { max_name_size, max_track_size, max_tracks }

const magic = "SUBS"
pub const signature_size = 5
const header_size = 13

// A size may be spelled with up to ten bytes.
const max_row_size = (10 + max_name_size) + 1 + 3 * (10 + 4)

// This much of a directory is enough to show that it lists too many tracks.
const most_read = (max_tracks + 1) * max_row_size

// The versions have the same layout, and differ in how the sections are coded. Only the latest is
// written.
pub table Version | byte: u8 {
  first           | 1
  second          | 2
}

pub const latest: Version = :second

pub table Damage | message: Str {
  not_an_archive | "it isn't a subtitle archive"
  other_version  | "it's in a version of the format that this program doesn't know"
  directory      | "its directory is damaged"
  too_many       | "it has too many tracks, at over 10,000"
  too_large      | "it's too large, at over 100,000,000 bytes"
  timings        | "its timings are damaged"
  master         | "the master's timings, which it leans on, are damaged"
  words          | "its words are damaged"
  mismatch       | "it doesn't decode to the file that was packed"
}

// One name in a folder, which can't lead to any other folder.
pub type Name = Text
  where not (it.is_empty() or it == "." or it == ".." or it.has('/') or it.has(0)),
    it.size <= max_name_size

// The master's timings are stored just as an independent track's are.
pub type Storage = master | leaning | independent

pub data Fingerprint { size: Size, checksum: u32 }

pub fn Fingerprint.of(bytes: [u8]) -> Fingerprint {
  Fingerprint { size: bytes.size, checksum: crc.crc32(0, bytes) }
}

pub data Track {
  name: Name,
  storage: Storage,
  original: Fingerprint,
  timings: List<u8>,
  words: List<u8>,
}

// A track that's about to be written, and whose sections are elsewhere.
pub data Parts {
  name: read Name,
  storage: Storage,
  original: Fingerprint,
  timings: [u8],
  words: [u8],
}

// A track as the directory describes it.
pub data Entry {
  version: Version,
  name: Name,
  storage: Storage,
  original: Fingerprint,
  timings: Section,
  words: Section,
}

pub fn Entry.is_too_large(self) -> Bool { @original.size > max_track_size }

pub data Section { offset: Size, fingerprint: Fingerprint }

pub fn write(tracks: [Parts]) -> List<u8> {
  require tracks.size <= max_tracks
  require every i in 1..tracks.size { tracks[i - 1].name < tracks[i].name }
  claim never panics except [too_large]

  // The archive lists just these tracks, and has each one's sections where its entry says.
  claim directory_in(result) returns entries
    and entries.size == tracks.size
    and every i, entry in entries {
      entry.lists(tracks[i])
        and entry.timings.has(result, tracks[i].timings)
        and entry.words.has(result, tracks[i].words)
    }

  var directory = List<u8>()
  spec var rows = List<Row>()
  for i, track in tracks {
    invariant directory == rows.flat_map(row_bytes) and rows.size == i
    invariant every k, row in rows { row.describes(tracks[k]) }

    row = Row {
      name: track.name,
      storage: track.storage,
      original: track.original,
      timings: Fingerprint.of(track.timings),
      words: Fingerprint.of(track.words),
    }

    put_row(edit directory, row)
    spec rows.push(row)
  }

  var archive = concat([magic, [latest.byte]])
  archive.reserve_exact(size_after_signature(directory, tracks))
  archive.put_le32(u32.of(directory.size) else too_large())
  archive.put_le32(crc.crc32(0, directory))
  archive.extend(directory)
  spec head = archive
  for i, track in tracks {
    invariant archive.size == head.size + sections_size(rows, i) and archive[..head.size] == head
    invariant every k in 0..i {
      start = head.size + sections_size(rows, k)
      middle = start + rows[k].timings.size
      end = middle + rows[k].words.size
      end <= archive.size
        and archive[start..middle] == tracks[k].timings
        and archive[middle..end] == tracks[k].words
    }

    archive.extend(track.timings)
    archive.extend(track.words)
  }

  proof opens(archive, directory, rows)
  archive
}

fn size_after_signature(directory: [u8], tracks: [Parts]) -> Size {
  var size: Size = 8 + directory.size
  for track in tracks {
    size = Size.of(size + track.timings.size + track.words.size) else too_large()
  }

  size
}

// The directory would be over 4 GB, or the archive larger than any memory.
pub fn too_large() -> never { panic("the film is too large for one archive") }

// What the directory says of a track.
data Row {
  name: Name,
  storage: Storage,
  original: Fingerprint,
  timings: Fingerprint,
  words: Fingerprint,
}

fn put_row(edit directory: List<u8>, row: Row) {
  claim directory == old directory + row_bytes(row)

  cursor.put_length_prefixed(edit directory, row.name)
  directory.push(u8(Int(row.storage)))
  put_fingerprint(edit directory, row.original)
  put_fingerprint(edit directory, row.timings)
  put_fingerprint(edit directory, row.words)
}

fn put_fingerprint(edit directory: List<u8>, fingerprint: Fingerprint) {
  claim directory == old directory + fingerprint_bytes(fingerprint)

  leb128.put(edit directory, u64(fingerprint.size))
  directory.put_le32(fingerprint.checksum)
}

pub spec fn Entry.lists(self, track: Parts) -> Bool {
  @version == latest
    and @name == track.name
    and @storage == track.storage
    and @original == track.original
}

pub spec fn Section.has(self, archive: [u8], bytes: [u8]) -> Bool {
  @offset + bytes.size <= archive.size
    and archive[@offset..@offset + bytes.size] == bytes
    and @fingerprint == Fingerprint.of(bytes)
}

pub fn directory_in(archive: [u8]) -> List<Entry> fails Damage {
  claim never panics
  claim terminates
  claim if succeeds { result.size <= max_tracks }

  // Only a header alone is an empty film, so no damage can make a film's tracks pass for none.
  claim if succeeds and result.is_empty() { archive.size == header_size }

  read_directory((offset, size) => part_of(archive, offset, size))
}

// Here and below, `fetch(offset, size)` returns that part of the archive, or none if it ends first.
pub fn read_directory<E>(fetch: fn(Size, Size) -> List<u8>? fails E) -> List<Entry> {
  header = fetch(0, header_size) else fail Damage.not_an_archive
  if header.size != header_size { fail Damage.not_an_archive }
  version = read_signature(header[..signature_size])

  fingerprint = Fingerprint { size: header.load_le32(5), checksum: header.load_le32(9) }
  section = Section { offset: header_size, fingerprint }
  directory = section.read_start(fetch) else fail Damage.directory

  // A header that's been wiped with zeros has an empty directory's size, and its checksum too.
  if directory.is_empty() and fetch(header_size, 1) is not none { fail Damage.directory }
  parse_directory(version, directory) catch cursor.Error(_) { fail Damage.directory }
}

pub fn read_signature(signature: [u8]) -> Version fails Damage {
  some([byte]) = signature.strip_prefix(magic) else fail Damage.not_an_archive
  Version.all.first_where(version => version.byte == byte) else fail Damage.other_version
}

pub fn Entry.read_track<E>(self, fetch: fn(Size, Size) -> List<u8>? fails E) -> Track {
  timings = @timings.read(fetch) else fail Damage.timings
  words = @words.read(fetch) else fail Damage.words
  Track { name: @name, storage: @storage, original: @original, timings, words }
}

pub fn Entry.track_in(self, archive: [u8]) -> Track fails Damage {
  @read_track((offset, size) => part_of(archive, offset, size))
}

// Returns none if the section is missing or has changed.
pub fn Section.read<E>(self, fetch: fn(Size, Size) -> List<u8>? fails E) -> List<u8>? {
  bytes = try fetch(@offset, @fingerprint.size)
  if Fingerprint.of(bytes) == @fingerprint { bytes } else { none }
}

// The same, but it only keeps the first `most_read` bytes.
fn Section.read_start<E>(self, fetch: fn(Size, Size) -> List<u8>? fails E) -> List<u8>? {
  if @fingerprint.size <= most_read { return @read(fetch) }
  start = try fetch(@offset, most_read)
  var checksum = crc.crc32(0, start)
  for at in most_read..@fingerprint.size by most_read {
    piece = try fetch(@offset + at, min(most_read, @fingerprint.size - at))
    checksum = crc.crc32(checksum, piece)
  }

  if checksum == @fingerprint.checksum { start } else { none }
}

// Two archives have the same bytes there, or both end too soon.
pub spec fn Section.is_alike_in(self, one: [u8], other: [u8]) -> Bool {
  end = @offset + @fingerprint.size
  if end <= one.size {
    end <= other.size and one[@offset..end] == other[@offset..end]
  } else {
    end > other.size
  }
}

// The `fetch` of an archive that's in memory. A reader's form that ends in `_in` passes it for you.
pub fn part_of(archive: [u8], offset: Size, size: Size) -> List<u8>? {
  copy (try archive.slice(offset, offset + size))
}

fn parse_directory(version: Version, directory: [u8]) -> List<Entry> {
  claim never panics

  // It never takes the start of a longer directory for the whole.
  claim if succeeds { directory.size < most_read }
  claim if succeeds { result.size <= max_tracks }
  claim every rows: List<Row> {
    if is_directory_of(directory, rows) {
      succeeds and are_entries_of(result, version, header_size + directory.size, rows)
    }
  }

  var fields = cursor.new(directory), entries = List<Entry>()
  var offset = header_size + directory.size
  while not fields.is_at_end() {
    invariant entries.size <= max_tracks
    invariant directory.size - fields.remaining() <= entries.size * max_row_size
    invariant every rows: List<Row> {
      if is_directory_of(directory, rows) {
        entries.size <= rows.size
          and fields.rest == rows[entries.size..].flat_map(row_bytes)
          and offset == header_size + directory.size + sections_size(rows, entries.size)
          and every i, entry in entries {
            entry.is_of(version, header_size + directory.size, rows, i)
          }
      }
    }

    prove every rows: List<Row> {
      if is_directory_of(directory, rows) {
        entries.size < rows.size
          and fields.rest
            == row_bytes(rows[entries.size]) + rows[entries.size + 1..].flat_map(row_bytes)
          and sections_size(rows, entries.size + 1) <= 1 << 48
      }
    } by {
      sections_grow(rows, entries.size + 1, rows.size)
    }

    Row { name, storage, original, timings, words } = take read_row(edit fields)
    if entries.last() is some(previous) and previous.name >= name { fail Damage.directory }
    if entries.size >= max_tracks { fail Damage.too_many }
    start = Size.of(offset) else fail Damage.directory
    middle = Size.of(start + timings.size) else fail Damage.directory
    offset = middle + words.size
    entries.push(Entry {
      version,
      name,
      storage,
      original,
      timings: Section { offset: start, fingerprint: timings },
      words: Section { offset: middle, fingerprint: words },
    })
  }

  entries
}

fn read_row(edit fields: cursor.Cursor) -> Row {
  claim if succeeds {
    0 < old fields.remaining() - fields.remaining() <= max_row_size
  }

  claim every row: Row {
    if (old fields.rest).starts_with(row_bytes(row)) {
      succeeds and result == row and old fields.rest == row_bytes(row) + fields.rest
    }
  }

  text = fields.length_prefixed().utf8() else fail Damage.directory

  // `Name.of` would copy it before testing this.
  if text.size > max_name_size { fail Damage.directory }
  Row {
    name: Name.of(text) else fail Damage.directory,
    storage: Storage.all.get(fields.u8()) else fail Damage.directory,
    original: read_fingerprint(edit fields),
    timings: read_fingerprint(edit fields),
    words: read_fingerprint(edit fields),
  }
}

fn read_fingerprint(edit fields: cursor.Cursor) -> Fingerprint {
  claim 0 <= old fields.remaining() - fields.remaining() <= 14
  claim every fingerprint: Fingerprint {
    if (old fields.rest).starts_with(fingerprint_bytes(fingerprint)) {
      succeeds
        and result == fingerprint
        and old fields.rest == fingerprint_bytes(fingerprint) + fields.rest
    }
  }

  // A size that's beyond any file's is still only that track's problem.
  size = Size.of(fields.varint()) else (1 << 56)
  Fingerprint { size, checksum: fields.le32() }
}
