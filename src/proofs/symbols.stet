// How a list of symbols is laid out, and why the encoder follows that.

part of symbols

spec fn members_at(data: [u8], at: Int) -> ([Member], Int)? {
  opaque

  claim if result is some((members, _)) { members.size <= alphabet_size }

  (last, next) = try size_at(data, at)
  if last >= alphabet_size { return none }
  first_members_at(data, next, last + 1)
}

spec fn first_members_at(data: [u8], at: Int, count: Int) -> ([Member], Int)? {
  decreases count
  claim if result is some((members, _)) { members.size == max(count, 0) }

  if count <= 0 { return ([], at) }
  (before, start) = try first_members_at(data, at, count - 1)
  (skip, flag_start) = try size_at(data, start)
  symbol = next_symbol(before) + skip
  if not (0 <= symbol < alphabet_size) { return none }
  (is_first, next) = try field_at(data, flag_start, 1)
  if is_first == 1 {
    return (before + [Member { symbol: u16(symbol), context: 0 }], next)
  }

  (back, end) = try size_at(data, next)
  context = last_opened(before) + 1 - back
  if not (0 < context < max_contexts) { return none }
  (before + [Member { symbol: u16(symbol), context }], end)
}

spec fn next_symbol(before: [Member]) -> Int {
  if before.is_empty() { 0 } else { before[before.size - 1].symbol + 1 }
}

spec fn last_opened(members: [Member]) -> Int {
  claim 0 <= result < max_contexts

  last = members.last() else return 0
  max(last_opened(members[..members.size - 1]), last.context)
}

// The members, and each context's code, whose symbols are positions among the members.
spec data Book { members: List<Member>, codes: List<List<prefix_code.Member>> }

spec fn body_at(data: [u8], at: Int, members: [Member], count: Int) -> ([Int], Int)? {
  opaque

  if members.size > alphabet_size { return none }
  (codes, next) = try codes_at(data, at, members.size, last_opened(members) + 1)
  lanes = if count < least_size_for_lanes { 1 } else { lane_count }
  lanes_at(data, next, Book { members, codes }, count, lanes, lanes)
}

spec fn codes_at(
  data: [u8],
  at: Int,
  columns: Size,
  count: Int,
) -> (List<List<prefix_code.Member>>, Int)? {
  decreases count
  claim if result is some((codes, _)) { codes.size == max(count, 0) }

  if count <= 0 { return ([], at) }
  (before, next) = try codes_at(data, at, columns, count - 1)
  (code, end) = try code_at(data, next, columns)
  (before + [code], end)
}

spec fn lane_start(size: Int, lane: Int, lanes: Int) -> Int {
  if lane >= lanes { size } else if lane <= 0 { 0 } else { size / lane_count * lane }
}

// The first `count` lanes, of a list of this size.
spec fn lanes_at(
  data: [u8],
  at: Int,
  book: Book,
  size: Int,
  lanes: Int,
  count: Int,
) -> ([Int], Int)? {
  decreases count

  if count <= 0 { return ([], at) }
  (before, next) = try lanes_at(data, at, book, size, lanes, count - 1)
  (lane, end) = try lane_at(
    data,
    next,
    book,
    lane_start(size, count, lanes) - lane_start(size, count - 1, lanes),
  )
  (before + lane, end)
}

spec fn lane_at(data: [u8], at: Int, book: Book, size: Int) -> ([Int], Int)? {
  opaque

  (start, end) = try section_at(data, at)
  if walk(data, start, book, size)?.at != end { return none }
  (range_list(0, size).map(i => walk(data, start, book, i + 1)?.symbol else 0), end)
}

// The last symbol that was read, and where and in what context the next one is.
spec data Walked { symbol: Int, at: Int, context: Int }

spec fn walk(data: [u8], start: Int, book: Book, count: Int) -> Walked? {
  decreases count

  if count <= 0 { return Walked { symbol: 0, at: start, context: 0 } }
  step_from(data, book, try walk(data, start, book, count - 1))
}

spec fn step_from(data: [u8], book: Book, before: Walked) -> Walked? {
  opaque

  code = try book.codes.get(before.context)
  coded = code[try member_at(data, before.at, code)]
  member = try book.members.get(coded.symbol)
  Walked { symbol: member.symbol, at: before.at + coded.length, context: member.context }
}

spec fn are_rising(members: [Member]) -> Bool {
  every j in 0..members.size {
    every i in 0..j { members[i].symbol < members[j].symbol }
  }
}

spec fn are_opened_in_turn(members: [Member]) -> Bool {
  every i, member in members { member.context <= last_opened(members[..i]) + 1 }
}

proof fn cells_fit(members: [Member], symbols: [Symbol], contexts: Size) {
  require are_members_of(members, symbols), every member in members { member.context < contexts }
  claim every symbol in symbols {
    0 <= column_of(members, symbol) < members.size
      and 0 <= context_of(members, symbol) * members.size <= contexts * members.size - members.size
  }
}

spec fn are_members_of(members: [Member], symbols: [Symbol]) -> Bool {
  members.size <= alphabet_size and are_rising(members) and every symbol in symbols {
    any member in members { member.symbol == symbol }
  }
}

spec fn column_of(members: [Member], symbol: Int) -> Int {
  members.find_where(member => member.symbol == symbol) else 0
}

spec fn context_of(members: [Member], symbol: Int) -> Int {
  members.get(column_of(members, symbol))?.context else 0
}

spec fn context_before(members: [Member], lane: [Symbol], i: Int) -> Int {
  if lane.get(i - 1) is some(symbol) { context_of(members, symbol) } else { 0 }
}

spec fn are_cells_of(cells: [u16], members: [Member], lane: [Symbol]) -> Bool {
  opaque

  cells.size == lane.size and every i, symbol in lane {
    cells[i] == context_before(members, lane, i) * members.size + column_of(members, symbol)
  }
}

spec fn codeword_of(codewords: [Codeword], cell: Int) -> Codeword {
  codewords.get(cell) else Codeword { bits: 0, length: 0 }
}

spec fn is_codeword(codeword: Codeword, code: [prefix_code.Member], column: Int) -> Bool {
  claim if result { codeword.bits >> codeword.length == 0 }

  any i, member in code { member.symbol == column and codeword.is_of(code, i) }
}

// Each cell that's used has its codeword, in the rows that have a code so far.
spec fn are_codewords(codewords: [Codeword], counts: [u32], book: Book) -> Bool {
  opaque

  columns = book.members.size
  every row, code in book.codes {
    every cell in row * columns..row * columns + columns {
      (counts.get(cell) else 0) == 0
        or is_codeword(codeword_of(codewords, cell), code, cell - row * columns)
    }
  }
}

spec fn bits_before(cells: [u16], codewords: [Codeword], count: Int) -> Int {
  decreases count
  claim 0 <= result <= max(count, 0) * prefix_code.max_length

  if not (0 < count <= cells.size) { return 0 }
  bits_before(cells, codewords, count - 1) + codeword_of(codewords, cells[count - 1]).length
}

spec fn has_codewords(data: [u8], cells: [u16], codewords: [Codeword], from: Int, to: Int) -> Bool {
  every i in from..to {
    codeword = codeword_of(codewords, cells.get(i) else 0)
    number_at(data, bits_before(cells, codewords, i), codeword.length) == codeword.bits
  }
}

proof fn adds_codeword(at: Int, value: u64, width: Int, codeword: Codeword) {
  require 0 <= width <= 40

  spec (both, is_tidy) = (
    (value <<% codeword.length) | codeword.bits,
    value >> width == 0 and codeword.bits >> codeword.length == 0,
  )
  claim if is_tidy { both >> (width + codeword.length) == 0 }
  claim every data: List<u8> {
    if is_tidy and number_at(data, at, width + codeword.length) == both {
      number_at(data, at, width) == value
        and number_at(data, at + width, codeword.length) == codeword.bits
    }
  } by {
    bits.splits(data, at, value, width, codeword.bits, codeword.length)
  }

  prove if is_tidy { both == (value << codeword.length) + codeword.bits }
}

proof fn has_codeword(
  book: Book,
  lane: [Symbol],
  cells: [u16],
  counts: [u32],
  codewords: [Codeword],
  i: Int,
) {
  require 0 <= i < lane.size,
    are_members_of(book.members, lane),
    are_cells_of(cells, book.members, lane)
  require every member in book.members { member.context < book.codes.size }
  require are_codewords(codewords, counts, book),
    every cell in cells { cell < counts.size and counts[cell] > 0 }

  spec (row, column) = (context_before(book.members, lane, i), column_of(book.members, lane[i]))
  claim i < cells.size
    and 0 <= row < book.codes.size
    and 0 <= column < book.members.size
    and book.members[column].symbol == lane[i]
  claim is_codeword(codeword_of(codewords, cells[i]), book.codes[row], column)
}

proof fn walks_back(
  data: [u8],
  start: Int,
  book: Book,
  lane: [Symbol],
  cells: [u16],
  counts: [u32],
  codewords: [Codeword],
  count: Int,
) {
  require 0 <= count <= lane.size,
    are_members_of(book.members, lane),
    are_cells_of(cells, book.members, lane)
  require every member in book.members { member.context < book.codes.size }
  require are_codewords(codewords, counts, book),
    every cell in cells { cell < counts.size and counts[cell] > 0 }
  require 0 <= start <= 8 * data.size,
    start % 8 == 0,
    has_codewords(data[start / 8..], cells, codewords, 0, lane.size)
  decreases count
  claim walk(data, start, book, count) == Walked {
    symbol: lane.get(count - 1) else 0,
    at: start + bits_before(cells, codewords, count),
    context: context_before(book.members, lane, count),
  }

  if count > 0 {
    walks_back(data, start, book, lane, cells, counts, codewords, count - 1)
    has_codeword(book, lane, cells, counts, codewords, count - 1)
    spec (codeword, offset) =
      (codeword_of(codewords, cells[count - 1]), bits_before(cells, codewords, count - 1))
    spec code = book.codes[context_before(book.members, lane, count - 1)]
    bits.is_further_on(data, start, offset, codeword.length)
    prove every i in 0..code.size {
      if codeword.is_of(code, i) { member_at(data, start + offset, code) == i }
    } by {
      prefix_code.codeword_reads_back(data, start + offset, code, i, codeword)
    }
  }
}

proof fn lane_reads_back(
  data: [u8],
  at: Int,
  book: Book,
  lane: [Symbol],
  cells: [u16],
  counts: [u32],
  codewords: [Codeword],
) {
  require are_members_of(book.members, lane), are_cells_of(cells, book.members, lane)
  require every member in book.members { member.context < book.codes.size }
  require are_codewords(codewords, counts, book),
    every cell in cells { cell < counts.size and counts[cell] > 0 }

  spec are_tidy = every cell in cells {
    codeword_of(codewords, cell).bits >> codeword_of(codewords, cell).length == 0
  }

  claim are_tidy
  claim if section_at(data, at) is some((start, end))
      and start >= 0
      and end == start + bits_before(cells, codewords, cells.size)
      and has_codewords(data[start / 8..], cells, codewords, 0, cells.size) {
    lane_at(data, at, book, lane.size) == (lane, end)
  }

  prove every i in 0..lane.size {
    codeword_of(codewords, cells[i]).bits >> codeword_of(codewords, cells[i]).length == 0
  } by {
    has_codeword(book, lane, cells, counts, codewords, i)
  }

  if section_at(data, at) is some((start, _))
      and start >= 0
      and has_codewords(data[start / 8..], cells, codewords, 0, cells.size) {
    walks_back(data, start, book, lane, cells, counts, codewords, lane.size)
    prove every i in 0..lane.size { walk(data, start, book, i + 1)?.symbol == lane[i] } by {
      walks_back(data, start, book, lane, cells, counts, codewords, i + 1)
    }
  }
}
