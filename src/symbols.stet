// Codes a list of symbols, each with a prefix code that's picked by the symbol before it.
//
// Decoding one symbol has to wait for the last. So a long list is cut into four lanes, which the
// decoder reads side by side.

part proofs/symbols
part proofs/symbols_table

import cursor/bits as stream { number_at, word_matches }
import ./bits { Corrupt, Reader, Section, Writer, field_at, section_at, size_at }
import ./prefix_code { Code, Codeword, code_at, member_at }

pub const alphabet_size = 514
pub type Symbol = u16 where it < alphabet_size

pub const max_size = 1 << 30

const max_contexts = 64
type Context = Int where 0 <= it < max_contexts

const lane_count = 4
const least_size_for_lanes = 1024

// How many codewords are written or read at once.
const burst = bits.max_width / prefix_code.max_length

// A symbol that's in the list, and the context of those after it. A lane begins in context 0.
data Member { symbol: Symbol, context: Context }

pub spec fn symbols_at(data: [u8], at: Int) -> ([Int], Int)? {
  opaque

  (count, next) = try size_at(data, at)
  if count == 0 { return ([], next) }
  (members, body_start) = try members_at(data, next)
  (symbols, end) = try body_at(data, body_start, members, count)
  if symbols.size == count { (symbols, end) } else { none }
}

// Symbols that `key` gives the same number share a context. It's told how common each one is, or
// less than that if there would be too many contexts.
pub inline fn put(edit writer: Writer, symbols: [Symbol], key: fn(Symbol, Size) -> Int) {
  proved require symbols.size <= max_size
  claim every data: List<u8> {
    if writer.begins(data) {
      (old writer).begins(data)
        and symbols_at(data, old writer.bit_count()) == (symbols, writer.bit_count())
    }
  }

  writer.put_size(symbols.size)
  if symbols.is_empty() { return }

  counts = count_each(symbols)
  var members = List<Member>(), keys = List<Int>()
  for halvings in 0..8 {
    invariant are_opened_in_turn(members)
    invariant halvings == 0 or are_members_of(members, symbols)

    (members, keys) = ([], [])
    for i, count in counts {
      invariant are_opened_in_turn(members)
        and keys.size <= min(max_contexts, last_opened(members) + 1)
      invariant are_rising(members)
        and members.size <= i
        and every member in members { member.symbol < i }
      invariant every k in 0..i {
        counts[k] == 0 or any member in members { member.symbol == k }
      }

      if count == 0 { continue }
      own = key(Symbol(i), count >> halvings)
      if keys.size < max_contexts { keys.push_unique(own) }
      members.push(Member { symbol: Symbol(i), context: keys.find(own) else 0 })
    }

    if keys.size < max_contexts { break }
  }

  put_members(edit writer, members)
  put_lanes(edit writer, symbols, members)
}

// Fails if there are more than `most` symbols.
pub fn get(edit reader: Reader, most: Size) -> List<Symbol> fails Corrupt {
  claim never panics
  claim if succeeds { result.size <= most and reader.is_past(old reader) }
  claim if symbols_at(reader.bytes, old reader.position) is some((symbols, end))
      and symbols.size <= most {
    succeeds and result == symbols and reader.position == end
  }

  var symbols: List<Symbol> = List.filled(reader.get_size(most), 0)
  if symbols.is_empty() { return symbols }

  members = get_members(edit reader)
  table = Table.of(members, get_codes(edit reader, members))
  get_sections(edit reader, table, edit symbols)
  symbols
}

inline fn get_sections(edit reader: Reader, table: Table, edit symbols: [Symbol]) fails Corrupt {
  spec lanes = if symbols.size < least_size_for_lanes { 1 } else { lane_count }
  claim if succeeds { reader.is_past(old reader) }
  claim if lanes_at(reader.bytes, old reader.position, table.book(), symbols.size, lanes, lanes)
      is some((all, end)) {
    succeeds and symbols == all and reader.position == end
  }

  if symbols.size < least_size_for_lanes {
    lane = Lane.at(reader.skip_section(), table)
    proof is_lane(reader.bytes, old reader.position, table, symbols.size)
    finish_lane(reader.bytes, table, lane, 0, edit symbols)
  } else {
    proof are_lanes(reader.bytes, reader.position, table, symbols.size)
    sections = [
      reader.skip_section(),
      reader.skip_section(),
      reader.skip_section(),
      reader.skip_section(),
    ]
    get_lanes(reader.bytes, table, sections, edit symbols)
  }
}

fn count_each(symbols: [Symbol]) -> [u32; alphabet_size] {
  proved require symbols.size <= max_size
  claim never panics
  claim every symbol in symbols { result[symbol] > 0 }

  // With two tallies, a common symbol waits less for its last count to be stored.
  var even = [u32(0); alphabet_size], odd = [u32(0); alphabet_size]
  for i in 0..symbols.size / 2 {
    invariant every k in 0..2 * i { even[symbols[k]] + odd[symbols[k]] > 0 }

    even[symbols[2 * i]] += 1
    odd[symbols[2 * i + 1]] += 1
  }

  if symbols.size % 2 == 1 { even[symbols[symbols.size - 1]] += 1 }
  for i in 0..alphabet_size { even[i] += odd[i] }

  even
}

// A context is written as how many were opened after it, so 0 opens a new one.
fn put_members(edit writer: Writer, members: [Member]) {
  proved require members.size <= alphabet_size
  proved require members.size > 0 and are_rising(members) and are_opened_in_turn(members)
  claim never panics
  claim every data: List<u8> {
    if writer.begins(data) {
      (old writer).begins(data)
        and members_at(data, old writer.bit_count()) == (members, writer.bit_count())
    }
  }

  writer.put_size(members.size - 1)
  spec head = writer
  var next = 0, opened = 0
  for i, member in members {
    invariant next == next_symbol(members[..i]) and opened == last_opened(members[..i])
    invariant every data: List<u8> {
      if writer.begins(data) {
        head.begins(data)
          and first_members_at(data, head.bit_count(), i) == (members[..i], writer.bit_count())
      }
    }

    writer.put_size(member.symbol - next)
    next = member.symbol + 1
    writer.put(Int(member.context == 0), 1)
    if member.context == 0 { continue }
    writer.put_size(opened + 1 - member.context)
    opened = max(opened, member.context)
  }
}

fn get_members(edit reader: Reader) -> List<Member> fails Corrupt {
  claim if succeeds { result.size <= alphabet_size and reader.is_past(old reader) }
  claim if members_at(reader.bytes, old reader.position) is some((members, end)) {
    succeeds and result == members and reader.position == end
  }

  var members = List<Member>(), next: Size = 0, opened: Context = 0
  count = reader.get_size(alphabet_size - 1) + 1
  spec start = reader.position
  for i in 0..count {
    invariant next == next_symbol(members) and opened == last_opened(members)
    invariant first_members_at(reader.bytes, start, count) is none
      or first_members_at(reader.bytes, start, i) == (members, reader.position)

    proof fewer_members(reader.bytes, start, i + 1, count)
    symbol = next + reader.get_size(alphabet_size - 1 - next)
    next = symbol + 1
    context = if reader.get(1) == 1 { 0 } else { opened + 1 - reader.get_size(opened) }
    if context >= max_contexts { fail Corrupt {} }
    opened = max(opened, context)
    members.push(Member { symbol: Symbol(symbol), context })
  }

  members
}

fn context_count(members: [Member]) -> Size {
  claim result == last_opened(members) + 1 and every member in members { member.context < result }

  var last: Context = 0
  for member in members { last = max(last, member.context) }

  last + 1
}

// The codes are a table with a row for each context, and a column for each member.
simd fn put_lanes(edit writer: Writer, symbols: [Symbol], members: [Member]) {
  proved require symbols.size > 0 and are_members_of(members, symbols)
  proved require symbols.size <= max_size
  claim never panics
  claim every data: List<u8> {
    if writer.begins(data) {
      (old writer).begins(data)
        and body_at(data, old writer.bit_count(), members, symbols.size)
          == (symbols, writer.bit_count())
    }
  }

  lanes = if symbols.size < least_size_for_lanes { 1 } else { lane_count }
  contexts = context_count(members)
  (cells, counts) = cells_of(symbols, members, lanes, contexts)

  var codewords = List.filled(counts.size, Codeword { bits: 0, length: 0 })
  spec var codes = List<List<prefix_code.Member>>()
  for context in 0..contexts {
    invariant codes.size == context and codewords.size == counts.size
    invariant are_codewords(codewords, counts, Book { members, codes })
    invariant every data: List<u8> {
      if writer.begins(data) {
        (old writer).begins(data)
          and codes_at(data, old writer.bit_count(), members.size, context) is some((found, end))
          and found == codes
          and end == writer.bit_count()
      }
    }

    code = Code.of(counts.chunk(context, members.size))
    code.put(edit writer)
    code.fill_codewords(edit codewords.chunk(context, members.size))
    spec codes.push(code.members)
  }

  spec (head, book) = (writer, Book { members, codes })
  for lane in 0..lanes {
    invariant every data: List<u8> {
      if writer.begins(data) {
        head.begins(data)
          and lanes_at(data, head.bit_count(), book, symbols.size, lanes, lane)
            == (symbols[..lane_start(symbols.size, lane, lanes)], writer.bit_count())
      }
    }

    (from, to) = lane_bounds(symbols.size, lane, lanes)
    section = write_lane(cells[from..to], codewords)
    spec at = writer.bit_count()
    writer.put_section(section)
    prove every data: List<u8> {
      if writer.begins(data) {
        lane_at(data, at, book, to - from) == (symbols[from..to], writer.bit_count())
      }
    } by {
      lane_reads_back(data, at, book, symbols[from..to], cells[from..to], counts, codewords)
    }
  }
}

// The last lane also has the symbols that are left over.
fn lane_bounds(size: Size, lane: Size, lanes: Size) -> (Size, Size) {
  proved require lane < lanes and (lanes == 1 or lanes == lane_count)
  claim never panics
  claim result == (lane_start(size, lane, lanes), lane_start(size, lane + 1, lanes))

  (size / lanes * lane, if lane + 1 == lanes { size } else { size / lanes * (lane + 1) })
}

// Returns each symbol's cell of the table, and how many symbols each cell has.
inline fn cells_of(
  symbols: [Symbol],
  members: [Member],
  lanes: Size,
  contexts: Size,
) -> (List<u16>, List<u32>) {
  proved require are_members_of(members, symbols) and (lanes == 1 or lanes == lane_count)
  proved require symbols.size <= max_size
    and contexts <= max_contexts
    and every member in members { member.context < contexts }
  claim result.0.size == symbols.size and result.1.size == contexts * members.size
  claim every lane in 0..lanes {
    (from, to) = (lane_start(symbols.size, lane, lanes), lane_start(symbols.size, lane + 1, lanes))
    are_cells_of(result.0[from..to], members, symbols[from..to])
  }

  claim every cell in result.0 { cell < result.1.size and result.1[cell] > 0 }

  var rows = [u16(0); alphabet_size], columns = [u16(0); alphabet_size]
  for column, member in members {
    invariant every k in 0..column {
      columns[members[k].symbol] == k
        and rows[members[k].symbol] == members[k].context * members.size
    }

    rows[member.symbol] = u16(member.context * members.size)
    columns[member.symbol] = u16(column)
  }

  prove every symbol in symbols {
    columns[symbol] == column_of(members, symbol)
      and rows[symbol] == context_of(members, symbol) * members.size
  }

  proof cells_fit(members, symbols, contexts)
  var cells = List.filled(symbols.size, u16(0))
  var counts = List.filled(contexts * members.size, u32(0))
  for lane in 0..lanes {
    invariant every count in counts { count <= lane_start(symbols.size, lane, lanes) }
    invariant every done in 0..lane {
      (from, to) =
        (lane_start(symbols.size, done, lanes), lane_start(symbols.size, done + 1, lanes))
      are_cells_of(cells[from..to], members, symbols[from..to])
    }

    invariant every i in 0..lane_start(symbols.size, lane, lanes) {
      cells[i] < counts.size and counts[cells[i]] > 0
    }

    (from, to) = lane_bounds(symbols.size, lane, lanes)
    count_cells(symbols[from..to], rows, columns, edit cells[from..to], edit counts)
  }

  (cells, counts)
}

inline fn count_cells(
  symbols: [Symbol],
  rows: [u16; alphabet_size],
  columns: [u16; alphabet_size],
  edit cells: [u16],
  edit counts: [u32],
) {
  require cells.size == symbols.size
  proved require symbols.size <= max_size
    and counts.size <= 1 << 16
    and every count in counts { count <= max_size }
  proved require every symbol in symbols {
    columns[symbol] < counts.size
      and every other in symbols { rows[other] + columns[symbol] < counts.size }
  }

  claim every i, symbol in symbols {
    cells[i] == columns[symbol] + if i == 0 { 0 } else { rows[symbols[i - 1]] }
  }

  claim every cell in cells { cell < counts.size and counts[cell] > 0 }
  claim every cell, count in counts { 0 <= count - (old counts)[cell] <= symbols.size }

  var row = u16(0)
  for i, symbol in symbols {
    invariant every k, count in counts { 0 <= count - (old counts)[k] <= i }

    cell = row + columns[symbol]
    cells[i] = cell
    counts[cell] += 1
    row = rows[symbol]
  }
}

simd fn write_lane(cells: [u16], codewords: [Codeword]) -> Writer {
  proved require cells.size <= max_size and every cell in cells { cell < codewords.size }
  claim never panics
  claim result.bit_count() <= cells.size * prefix_code.max_length
  spec count = cells.size
  spec are_tidy = every cell in cells {
    codeword_of(codewords, cell).bits >> codeword_of(codewords, cell).length == 0
  }

  claim result.bit_count() == bits_before(cells, codewords, count)
  claim every data: List<u8> {
    if are_tidy and result.begins(data) { has_codewords(data, cells, codewords, 0, count) }
  }

  var writer = Writer(), at = 0
  writer.make_room(cells.size * prefix_code.max_length)
  while at + burst <= cells.size {
    invariant 0 <= at <= count and writer.bit_count() == bits_before(cells, codewords, at)

    var value = u64(0), width = 0
    for k in 0..burst {
      invariant 0 <= width <= k * prefix_code.max_length
        and writer.bit_count() + width == bits_before(cells, codewords, at + k)
      invariant if are_tidy { value >> width == 0 }
      invariant every data: List<u8> {
        if are_tidy and number_at(data, writer.bit_count(), width) == value {
          has_codewords(data, cells, codewords, at, at + k)
        }
      }

      codeword = codewords[cells[at + k]]
      proof adds_codeword(writer.bit_count(), value, width, codeword)
      value = (value << codeword.length) | codeword.bits
      width += codeword.length
    }

    writer.put_in_room(value, width)
    at += burst
  }

  for i in at..cells.size {
    invariant writer.bit_count() == bits_before(cells, codewords, i)
    invariant every data: List<u8> {
      if are_tidy and writer.begins(data) { has_codewords(data, cells, codewords, 0, i) }
    }

    writer.put_in_room(codewords[cells[i]].bits, codewords[cells[i]].length)
  }

  writer
}

// An entry of the decoder's table has a symbol, its codeword's length, and the place and width of
// the part of the table for the next symbol. It's one number, so that it takes one register.
type Entry { packed: u64 } where (packed >> 16) & 0xffff < alphabet_size

// Whatever bits follow, the next entry is in a table of this size.
spec fn Entry.stays_within(self, size: Int) -> Bool {
  shift = Int((@packed >> 8) & 63)
  Int(@packed >> 32) + (1 << (64 - shift)) <= size
}

spec fn Entry.only_leads(self) -> Bool { @packed & 0xffff_00ff == 0 }

spec fn is_closed(table: [Entry]) -> Bool {
  every entry in table { entry.stays_within(table.size) }
}

inline fn Entry.new(symbol: Symbol, length: prefix_code.Length, next: Entry) -> Entry {
  claim result.packed >> 32 == next.packed >> 32
    and (result.packed >> 8) & 63 == (next.packed >> 8) & 63
  claim if next.only_leads() { result.symbol() == symbol and result.length() == length }

  Entry { packed: next.packed | (u64(symbol) << 16) | u64(length) }
}

// Makes an entry that only leads to a part of the table.
fn Entry.before(place: u32, width: Int) -> Entry {
  require 1 <= width <= prefix_code.max_length
  claim result.only_leads()
    and result.packed >> 32 == place
    and (result.packed >> 8) & 63 == 64 - width

  Entry { packed: (u64(place) << 32) | (u64(64 - width) << 8) }
}

inline fn Entry.length(self) -> Int { Int(@packed & 63) }

inline fn Entry.symbol(self) -> Symbol { u16((@packed >> 16) & 0xffff) }

// Returns where the next symbol's entry is, given the bits that follow this one's codeword.
inline fn Entry.next(self, word: u64) -> Int {
  Int(@packed >> 32) + Int(word >> Int((@packed >> 8) & 63))
}

simd fn get_codes(edit reader: Reader, members: [Member]) -> List<Code> fails Corrupt {
  proved require members.size <= alphabet_size
  claim never panics
  claim if succeeds {
    result.size == last_opened(members) + 1
      and result.size == context_count(members)
      and reader.is_past(old reader)
  }

  claim if succeeds {
    every code in result { code.is_valid(members.size) }
  }

  claim if codes_at(reader.bytes, old reader.position, members.size, last_opened(members) + 1)
      is some((codes, end)) {
    succeeds and result.map(code => code.members) == codes and reader.position == end
  }

  var codes = List<Code>()
  count = context_count(members)
  for context in 0..count {
    invariant if codes_at(reader.bytes, old reader.position, members.size, count) is not none {
      codes_at(reader.bytes, old reader.position, members.size, context) is some((found, end))
        and found == codes.map(code => code.members)
        and end == reader.position
    }

    proof fewer_codes(reader.bytes, old reader.position, members.size, context + 1, count)
    codes.push(Code.get(edit reader, members.size))
  }

  codes
}

// `before` has an entry that leads to each context's part of the entries.
type Table {
  entries: List<Entry>,
  before: List<Entry>,
  members: ProofOnly<List<Member>>,
  codes: ProofOnly<List<Code>>,
}
  claim @before.size > 0 and is_closed(@entries) and @before[0].stays_within(@entries.size)
  claim @before.size == @codes.size and has_parts(@entries, @before, @members, @codes, @codes.size)

spec fn Table.book(self) -> Book {
  Book { members: @members, codes: @codes.map(code => code.members) }
}

simd fn Table.of(members: List<Member>, codes: List<Code>) -> Table {
  proved require 0 < codes.size <= max_contexts
    and every member in members { member.context < codes.size }
  proved require every code in codes { code.is_valid(members.size) }
  claim never panics
  claim result.members == members and result.codes == codes

  var before = List<Entry>(), size = 0
  for context, code in codes {
    invariant before.size == context
      and size == part_start(codes, context)
      and size <= context * 1024
    invariant every k, entry in before {
      entry.only_leads()
        and entry.stays_within(size)
        and entry.place() == part_start(codes, k)
        and entry.width() == table_width(codes[k])
    }

    before.push(Entry.before(u32(size), table_width(code)))
    size += 1 << table_width(code)
  }

  var entries = List.filled(size, before[0]), place = 0
  for context, code in codes {
    invariant place == part_start(codes, context) and entries.size == size and is_closed(entries)

    end = place + (1 << table_width(code))
    spec earlier = entries
    fill_part(edit entries[place..end], code, members, before, proof_only(size))
    proof adds_part(earlier, entries, before, members, codes, context)
    place = end
  }

  Table { entries, before, members: proof_only(members), codes: proof_only(codes) }
}

inline fn fill_part(
  edit part: [Entry],
  code: Code,
  members: [Member],
  before: [Entry],
  size: ProofOnly<Int>,
) {
  proved require code.is_valid(members.size)
    and part.size <= 1024
    and every member in members { member.context < before.size }
  proved require every entry in before { entry.only_leads() and entry.stays_within(size) }
  proved require every entry in part { entry.stays_within(size) }
  claim every entry in part { entry.stays_within(size) }
  claim is_part_of(part, code, members, before)

  code.fill_table(edit part, (column, length) => {
    Entry(members[column].symbol, length, before[members[column].context])
  })
}

fn table_width(code: Code) -> Int { max(code.longest, 1) }

data Lane { position: Size, end: Size, last: Entry, start: ProofOnly<Size> }

// It can go on in the table, and its position is no further than this many symbols can take it.
spec fn Lane.is_sound(self, table: [Entry], done: Int) -> Bool {
  @last.stays_within(table.size) and @position <= (1 << 51) + 64 * done
}

fn Lane.at(section: Section, table: Table) -> Lane {
  Lane {
    position: section.start,
    end: section.end,
    last: table.before[0],
    start: proof_only(section.start),
  }
}

simd fn get_lanes(
  bytes: [u8],
  table: Table,
  sections: [Section; lane_count],
  edit symbols: [Symbol],
) fails Corrupt {
  proved require every section in sections { section.start <= 1 << 51 }
  claim never panics
  claim if every k, section in sections {
    is_whole(bytes, table, section, lane_size(symbols.size, k))
  } {
    succeeds and every k, section in sections {
      are_read(
        bytes,
        table,
        section.start,
        symbols,
        lane_start(symbols.size, k, lane_count),
        lane_size(symbols.size, k),
      )
    }
  }

  // The lanes have separate variables, since an array would be moved in and out of a vector.
  (size, entries) = (symbols.size / lane_count, table.entries[..])
  var at = 0, a = Lane.at(sections[0], table), b = Lane.at(sections[1], table)
  var c = Lane.at(sections[2], table), d = Lane.at(sections[3], table)
  while at + burst <= size {
    invariant 0 <= at <= size
    invariant a.is_of(sections[0])
      and b.is_of(sections[1])
      and c.is_of(sections[2])
      and d.is_of(sections[3])
    invariant a.is_sound(entries, at)
      and b.is_sound(entries, at)
      and c.is_sound(entries, at)
      and d.is_sound(entries, at)
    invariant a.has_read(bytes, table, at)
      and b.has_read(bytes, table, at)
      and c.has_read(bytes, table, at)
      and d.has_read(bytes, table, at)
    invariant are_read(bytes, table, a.start, symbols, 0, at)
      and are_read(bytes, table, b.start, symbols, size, at)
    invariant are_read(bytes, table, c.start, symbols, 2 * size, at)
      and are_read(bytes, table, d.start, symbols, 3 * size, at)

    var word_a = a.load(bytes, table, proof_only(at))
    var word_b = b.load(bytes, table, proof_only(at))
    var word_c = c.load(bytes, table, proof_only(at))
    var word_d = d.load(bytes, table, proof_only(at))
    for i in at..at + burst {
      invariant a.is_of(sections[0])
        and b.is_of(sections[1])
        and c.is_of(sections[2])
        and d.is_of(sections[3])
      invariant a.is_sound(entries, at)
        and b.is_sound(entries, at)
        and c.is_sound(entries, at)
        and d.is_sound(entries, at)
      invariant a.is_reading(bytes, table, word_a, at, i)
        and b.is_reading(bytes, table, word_b, at, i)
      invariant c.is_reading(bytes, table, word_c, at, i)
        and d.is_reading(bytes, table, word_d, at, i)
      invariant are_read(bytes, table, a.start, symbols, 0, i)
        and are_read(bytes, table, b.start, symbols, size, i)
      invariant are_read(bytes, table, c.start, symbols, 2 * size, i)
        and are_read(bytes, table, d.start, symbols, 3 * size, i)

      proof steps_on(bytes, table, a, word_a, at, i)
      proof steps_on(bytes, table, b, word_b, at, i)
      proof steps_on(bytes, table, c, word_c, at, i)
      proof steps_on(bytes, table, d, word_d, at, i)
      symbols[i] = a.step(entries, edit word_a)
      symbols[size + i] = b.step(entries, edit word_b)
      symbols[2 * size + i] = c.step(entries, edit word_c)
      symbols[3 * size + i] = d.step(entries, edit word_d)
    }

    a.catch_up(word_a)
    b.catch_up(word_b)
    c.catch_up(word_c)
    d.catch_up(word_d)
    at += burst
  }

  for k, lane in [a, b, c, d] {
    invariant every j, section in sections {
      are_read(
        bytes,
        table,
        section.start,
        symbols,
        lane_start(symbols.size, j, lane_count),
        if j < k { lane_size(symbols.size, j) } else { at },
      )
    }

    (from, to) = lane_bounds(symbols.size, k, lane_count)
    finish_lane(bytes, table, lane, at, edit symbols[from..to])
  }
}

// The word's lowest bit is a marker, which shows `catch_up` how far it has been shifted.
inline fn Lane.load(self, bytes: [u8], table: Table, done: ProofOnly<Int>) -> u64 {
  claim if @has_read(bytes, table, done) { @is_reading(bytes, table, result, done, done) }

  bits.peek(bytes, @position) | 1
}

inline fn Lane.step(edit self, table: [Entry], edit word: u64) -> Symbol {
  proved require @last.stays_within(table.size)

  @last = table[@last.next(word)]
  word = word <<% @last.length()
  @last.symbol()
}

inline fn Lane.catch_up(edit self, word: u64) { @position += word.trailing_zeros() }

// Reads a lane's symbols after those that are done.
simd fn finish_lane(bytes: [u8], table: Table, lane: Lane, done: Size, edit symbols: [Symbol])
    fails Corrupt {
  proved require done <= symbols.size
    and lane.is_sound(table.entries, 1 << 48)
    and lane.has_read(bytes, table, done)
  proved require are_read(bytes, table, lane.start, symbols, 0, done)
  claim never panics
  claim are_read(bytes, table, lane.start, symbols, 0, symbols.size)
  claim if walk(bytes, lane.start, table.book(), symbols.size)?.at == lane.end { succeeds }

  var position = lane.position, last = lane.last
  for i in done..symbols.size {
    invariant last.stays_within(table.entries.size) and position <= lane.position + 64 * i
    invariant Lane { ..lane, position, last }.has_read(bytes, table, i)
    invariant are_read(bytes, table, lane.start, symbols, 0, i)

    word = bits.peek(bytes, position)
    proof reads_next(bytes, table, lane.start, i, position, last, word)
    last = table.entries[last.next(word)]
    symbols[i] = last.symbol()
    position += last.length()
  }

  if position != lane.end { fail Corrupt {} }
}
