// The bytes of a directory, and the entries that they stand for.

part of archive

spec fn fingerprint_bytes(fingerprint: Fingerprint) -> List<u8> {
  claim result.size <= 14

  leb128.encoding(fingerprint.size) + four_bytes(fingerprint.checksum)
}

spec fn four_bytes(number: u32) -> List<u8> {
  [u8.wrap(number), u8.wrap(number >> 8), u8.wrap(number >> 16), u8.wrap(number >> 24)]
}

spec fn row_bytes(row: Row) -> List<u8> {
  claim 0 < result.size <= max_row_size

  leb128.encoding(row.name.size)
    + row.name.bytes
    + [u8(Int(row.storage))]
    + fingerprint_bytes(row.original)
    + fingerprint_bytes(row.timings)
    + fingerprint_bytes(row.words)
}

spec fn Row.describes(self, track: Parts) -> Bool {
  @name == track.name
    and @storage == track.storage
    and @original == track.original
    and @timings == Fingerprint.of(track.timings)
    and @words == Fingerprint.of(track.words)
}

// How many bytes the sections of the first tracks take.
spec fn sections_size(rows: [Row], count: Int) -> Int {
  decreases count
  claim result >= 0

  if not (0 < count <= rows.size) { return 0 }
  sections_size(rows, count - 1) + rows[count - 1].timings.size + rows[count - 1].words.size
}

proof fn sections_grow(rows: [Row], fewer: Int, count: Int) {
  require 0 <= fewer, count <= rows.size
  decreases count
  claim if fewer <= count { sections_size(rows, fewer) <= sections_size(rows, count) }

  if fewer < count { sections_grow(rows, fewer, count - 1) }
}

spec fn is_directory_of(directory: [u8], rows: [Row]) -> Bool {
  directory == rows.flat_map(row_bytes)
    and rows.size <= max_tracks
    and sections_size(rows, rows.size) <= 1 << 48
    and every i in 1..rows.size { rows[i - 1].name < rows[i].name }
}

// The first track's sections begin at `start`.
spec fn Entry.is_of(self, version: Version, start: Int, rows: [Row], i: Int) -> Bool {
  row = rows.get(i) else return false
  @version == version
    and @name == row.name
    and @storage == row.storage
    and @original == row.original
    and @timings.fingerprint == row.timings
    and @words.fingerprint == row.words
    and @timings.offset == start + sections_size(rows, i)
    and @words.offset == @timings.offset + row.timings.size
}

spec fn are_entries_of(entries: [Entry], version: Version, start: Int, rows: [Row]) -> Bool {
  entries.size == rows.size and every i, entry in entries { entry.is_of(version, start, rows, i) }
}

proof fn rows_are_short(rows: [Row]) {
  decreases rows.size
  claim rows.flat_map(row_bytes).size <= rows.size * max_row_size

  if not rows.is_empty() { rows_are_short(rows[1..]) }
}

proof fn opens(archive: [u8], directory: [u8], rows: List<Row>) {
  spec start = header_size + directory.size

  require is_directory_of(directory, rows), directory.size < 1 << 32, start <= archive.size
  require if rows.is_empty() { archive.size == start }
  require archive[..signature_size] == magic.bytes + [latest.byte],
    archive[header_size..start] == directory
  require archive.load_le32(5) == directory.size, archive.load_le32(9) == crc.crc32(0, directory)

  claim directory_in(archive) returns entries and are_entries_of(entries, latest, start, rows)

  rows_are_short(rows)
}
