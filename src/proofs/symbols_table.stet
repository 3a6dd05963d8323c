// Why the decoder's table follows the format.

part of symbols

proof fn fewer_members(data: [u8], at: Int, fewer: Int, count: Int) {
  require 0 <= fewer <= count
  decreases count
  claim first_members_at(data, at, count) is none or first_members_at(data, at, fewer) is not none

  if fewer < count { fewer_members(data, at, fewer, count - 1) }
}

proof fn fewer_codes(data: [u8], at: Int, columns: Size, fewer: Int, count: Int) {
  require 0 <= fewer <= count
  decreases count
  claim codes_at(data, at, columns, count) is none or codes_at(data, at, columns, fewer) is not none

  if fewer < count { fewer_codes(data, at, columns, fewer, count - 1) }
}

proof fn shorter_walk(data: [u8], start: Int, book: Book, fewer: Int, count: Int) {
  require 0 <= fewer <= count
  decreases count
  claim walk(data, start, book, count) is none or walk(data, start, book, fewer) is not none

  if fewer < count { shorter_walk(data, start, book, fewer, count - 1) }
}

spec fn Entry.place(self) -> Int { Int(@packed >> 32) }

spec fn Entry.width(self) -> Int { 64 - Int((@packed >> 8) & 63) }

spec fn Entry.leads_to(self, before: [Entry], context: Int) -> Bool {
  0 <= context < before.size
    and @place() == before[context].place()
    and @width() == before[context].width()
}

spec fn Entry.stands_for(
  self,
  coded: prefix_code.Member,
  members: [Member],
  before: [Entry],
) -> Bool {
  opaque

  member = members.get(coded.symbol) else return false
  @symbol() == member.symbol and @length() == coded.length and @leads_to(before, member.context)
}

spec fn part_start(codes: [Code], context: Int) -> Int {
  decreases context
  claim result >= 0

  if not (0 < context <= codes.size) { return 0 }
  part_start(codes, context - 1) + (1 << table_width(codes[context - 1]))
}

spec fn is_part_of(part: [Entry], code: Code, members: [Member], before: [Entry]) -> Bool {
  opaque

  every i, coded in code.members {
    coded.length <= code.longest and every k, entry in part {
      if prefix_code.is_entry_of(k, part.size, code.members, i) {
        entry.stands_for(coded, members, before)
      }
    }
  }
}

// The first `count` contexts have their parts.
spec fn has_parts(
  entries: [Entry],
  before: [Entry],
  members: [Member],
  codes: [Code],
  count: Int,
) -> Bool {
  count <= codes.size and count <= before.size and every k in 0..count {
    (from, to) = (part_start(codes, k), part_start(codes, k) + (1 << table_width(codes[k])))
    before[k].place() == from
      and before[k].width() == table_width(codes[k])
      and to <= entries.size
      and is_part_of(entries[from..to], codes[k], members, before)
  }
}

proof fn adds_part(
  earlier: [Entry],
  entries: [Entry],
  before: [Entry],
  members: [Member],
  codes: [Code],
  context: Int,
) {
  require 0 <= context < codes.size,
    before.size == codes.size,
    has_parts(earlier, before, members, codes, context)

  spec from = part_start(codes, context)
  spec to = from + (1 << table_width(codes[context]))

  require to <= entries.size, entries.size == earlier.size, entries[..from] == earlier[..from]
  require before[context].place() == from, before[context].width() == table_width(codes[context])
  require is_part_of(entries[from..to], codes[context], members, before)

  claim has_parts(entries, before, members, codes, context + 1)
}

spec fn lane_size(size: Int, lane: Int) -> Int {
  lane_start(size, lane + 1, lane_count) - lane_start(size, lane, lane_count)
}

// The section has just this many symbols.
spec fn is_whole(data: [u8], table: Table, section: Section, size: Int) -> Bool {
  walk(data, section.start, table.book(), size)?.at == section.end
}

// From `from` on, the list has the first symbols of the lane that begins at `start`.
spec fn are_read(
  data: [u8],
  table: Table,
  start: Int,
  symbols: [Symbol],
  from: Int,
  count: Int,
) -> Bool {
  0 <= from and from + count <= symbols.size and every i in from..from + count {
    if walk(data, start, table.book(), i - from + 1) is some(walked) { symbols[i] == walked.symbol }
  }
}

spec fn Lane.is_of(self, section: Section) -> Bool {
  @start == section.start and @end == section.end
}

spec fn Lane.has_read(self, data: [u8], table: Table, count: Int) -> Bool {
  walked = walk(data, @start, table.book(), count) else return true
  @position == walked.at and @last.leads_to(table.before, walked.context)
}

// The word was loaded after `loaded` symbols, and has the bits that come after `count`.
spec fn Lane.is_reading(
  self,
  data: [u8],
  table: Table,
  word: u64,
  loaded: Int,
  count: Int,
) -> Bool {
  walked = walk(data, @start, table.book(), count) else return true
  used = word.trailing_zeros()
  used <= prefix_code.max_length * (count - loaded)
    and @position + used == walked.at
    and word_matches(word, data, walked.at, 57 - used)
    and @last.leads_to(table.before, walked.context)
}

proof fn reads_next(
  data: [u8],
  table: Table,
  start: Int,
  count: Int,
  at: Int,
  last: Entry,
  word: u64,
) {
  require count >= 0, last.stays_within(table.entries.size)
  require if walk(data, start, table.book(), count) is some(walked) {
    at == walked.at
      and last.leads_to(table.before, walked.context)
      and word_matches(word, data, at, prefix_code.max_length)
  }

  spec entry = table.entries[last.next(word)]
  claim if walk(data, start, table.book(), count + 1) is some(next) {
    entry.symbol() == next.symbol
      and at + entry.length() == next.at
      and entry.length() <= prefix_code.max_length
      and entry.leads_to(table.before, next.context)
  }

  if walk(data, start, table.book(), count) is some(walked)
      and member_at(data, at, table.codes[walked.context].members) is some(i) {
    spec code = table.codes[walked.context]
    spec (from, width) = (part_start(table.codes, walked.context), table_width(code))
    spec part = table.entries[from..from + (1 << width)]
    prove is_part_of(part, code, table.members, table.before)
    prefix_code.table_finds(data, at, code.members, i, width)
    bits.leads(word, data, at, width)
    prove word >> (64 - width) == bits.leading(word, width) by { cases width }
    prove entry.stands_for(code.members[i], table.members, table.before)
  }
}

proof fn steps_on(data: [u8], table: Table, lane: Lane, word: u64, loaded: Int, count: Int) {
  require 0 <= loaded <= count < loaded + burst,
    lane.last.stays_within(table.entries.size),
    lane.is_reading(data, table, word, loaded, count)

  spec entry = table.entries[lane.last.next(word)]
  claim Lane { ..lane, last: entry }.is_reading(
    data,
    table,
    word <<% entry.length(),
    loaded,
    count + 1,
  )
  claim if walk(data, lane.start, table.book(), count + 1) is some(next) {
    entry.symbol() == next.symbol
  }

  spec used = word.trailing_zeros()
  reads_next(data, table, lane.start, count, lane.position + used, lane.last, word)
}

proof fn is_lane(data: [u8], at: Int, table: Table, size: Int) {
  require size >= 0
  claim if lane_at(data, at, table.book(), size) is some((lane, end)) {
    section_at(data, at) is some((start, section_end))
      and section_end == end
      and lane.size == size
      and walk(data, start, table.book(), size)?.at == end
      and every i in 0..size { walk(data, start, table.book(), i + 1)?.symbol == lane[i] }
  }

  if section_at(data, at) is some((start, _))
      and walk(data, start, table.book(), size) is not none {
    prove every i in 0..size { walk(data, start, table.book(), i + 1) is not none } by {
      shorter_walk(data, start, table.book(), i + 1, size)
    }
  }
}

// Where a section is written, if this many come before it.
spec fn after_sections(data: [u8], at: Int, count: Int) -> Int {
  decreases count

  if count <= 0 {
    at
  } else if section_at(data, after_sections(data, at, count - 1)) is some((_, end)) {
    end
  } else {
    0
  }
}

proof fn are_lanes(data: [u8], at: Int, table: Table, size: Int) {
  require size >= 0
  claim if lanes_at(data, at, table.book(), size, lane_count, lane_count) is some((all, end)) {
    all.size == size and end == after_sections(data, at, lane_count) and every k in 0..lane_count {
      from = lane_start(size, k, lane_count)
      section_at(data, after_sections(data, at, k)) is some((start, section_end))
        and walk(data, start, table.book(), lane_size(size, k))?.at == section_end
        and every i in from..from + lane_size(size, k) {
          walk(data, start, table.book(), i - from + 1)?.symbol == all[i]
        }
    }
  } by {
    is_lane(data, after_sections(data, at, 2), table, lane_size(size, 2))
  }
}
