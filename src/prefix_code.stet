// Huffman codes. One is made from the counts of a stream's symbols and stored before them, so
// coding a symbol takes one lookup, and nothing has to be learned along the way.

part proofs/huffman
part proofs/prefix_code

import cursor/bits as stream { number_at }
import sorted/numbers as sorting
import ./bits { Corrupt, Reader, Writer, signed_at, size_at }

// Five codewords fit in one read, and a decoder's table stays small.
pub const max_length = 10
pub const max_symbols = 1 << max_length
pub type Length = Int where 0 <= it <= max_length

pub data Codeword { bits: u16, length: ShortLength }
pub type ShortLength = u8 where it <= max_length

// A symbol that has a codeword. If it's the only one, that takes no bits.
pub data Member { symbol: Size, length: Length }

// The members are in order of their symbols, and their codewords leave no string of bits unused.
pub type Code { pub readonly members: List<Member>, pub readonly longest: Length }

// How many strings of `max_length` bits begin with a codeword whose length is in `from..to`.
spec fn share(members: [Member], from: Int, to: Int) -> Int {
  claim 0 <= result <= max_symbols * members.size

  members.sum(member => if from <= member.length < to { max_symbols >> member.length } else { 0 })
}

// Its codewords fit together, and it has none for a symbol beyond the count.
pub spec fn Code.is_valid(self, symbol_count: Int) -> Bool {
  are_complete(@members)
    and are_rising(@members)
    and every member in @members { member.symbol < symbol_count and member.length <= @longest }
}

pub spec fn are_complete(members: [Member]) -> Bool {
  share(members, 0, max_length + 1) == max_symbols
}

spec fn are_rising(members: [Member]) -> Bool {
  every j in 0..members.size {
    every i in 0..j { members[i].symbol < members[j].symbol }
  }
}

// A member's codeword with zeros after it, up to `max_length` bits. Shorter codewords come first,
// and those of one length are in the order of their symbols.
pub spec fn padded(members: [Member], i: Int) -> Int {
  if not (0 <= i < members.size) { return 0 }
  length = members[i].length
  share(members, 0, length) + share(members[..i], length, length + 1)
}

// These `max_length` bits begin with a member's codeword.
spec fn begin_with(window: Int, members: [Member], i: Int) -> Bool {
  0 <= i < members.size and 0 <= window - padded(members, i) < max_symbols >> members[i].length
}

// Returns the position among the members of the one whose codeword is here.
pub spec fn member_at(data: [u8], at: Int, members: [Member]) -> Int? {
  opaque

  claim if result is some(i) {
    0 <= i < members.size and begin_with(number_at(data, at, max_length), members, i)
  }

  range_list(0, members.size)
    .first_where(i => begin_with(number_at(data, at, max_length), members, i))
}

pub spec fn Codeword.is_of(self, members: [Member], i: Int) -> Bool {
  0 <= i < members.size
    and @length == members[i].length
    and @bits >> @length == 0
    and @bits << (max_length - @length) == padded(members, i)
}

// In a table of this size, the entry is one of a member's.
pub spec fn is_entry_of(k: Int, size: Int, members: [Member], i: Int) -> Bool {
  0 <= i < members.size
    and size >= 0
    and 0 <= k - ((padded(members, i) * size) >> max_length) < size >> members[i].length
}

// No codeword begins with another, so each is read as its own member.
pub proof fn codeword_reads_back(
  data: [u8],
  at: Int,
  members: [Member],
  i: Int,
  codeword: Codeword,
) {
  require codeword.is_of(members, i), number_at(data, at, codeword.length) == codeword.bits
  claim member_at(data, at, members) == i

  prove begin_with(number_at(data, at, max_length), members, i)
  prove every j in 0..members.size {
    if j != i { not begin_with(number_at(data, at, max_length), members, j) }
  } by {
    are_apart(members, i, j)
  }
}

// The next few bits pick an entry of the member whose codeword they begin with.
pub proof fn table_finds(data: [u8], at: Int, members: [Member], i: Int, width: Length) {
  require member_at(data, at, members) == i, members[i].length <= width
  claim is_entry_of(number_at(data, at, width), 1 << width, members, i)

  bits.joins(data, at, width, max_length - width)
  is_aligned(members, i)
  in_part(
    padded(members, i),
    members[i].length,
    width,
    number_at(data, at, width),
    number_at(data, at + width, max_length - width),
  )
}

pub spec fn code_at(data: [u8], at: Int, symbol_count: Size) -> ([Member], Int)? {
  opaque

  (last, next) = try size_at(data, at)
  if last >= symbol_count { return none }
  (members, end) = try members_at(data, next, last + 1, (last + 1).bit_width(), symbol_count)
  if are_complete(members) { (members, end) } else { none }
}

spec fn members_at(
  data: [u8],
  at: Int,
  count: Int,
  first_length: Int,
  symbol_count: Size,
) -> ([Member], Int)? {
  decreases count
  claim if result is some((members, _)) { members.size == max(count, 0) }

  if count <= 0 { return ([], at) }
  (before, skip_start) = try members_at(data, at, count - 1, first_length, symbol_count)
  (skip, change_start) = try size_at(data, skip_start)
  (change, end) = try signed_at(data, change_start)
  symbol = next_symbol(before) + skip
  length = last_length(before, first_length) + change
  if not (symbol < symbol_count and 0 <= length <= max_length) { return none }
  (before + [Member { symbol, length }], end)
}

spec fn next_symbol(before: [Member]) -> Int {
  if before.is_empty() { 0 } else { before[before.size - 1].symbol + 1 }
}

spec fn last_length(before: [Member], first_length: Int) -> Int {
  if before.is_empty() { first_length } else { before[before.size - 1].length }
}

pub fn Code.of(counts: [u32]) -> Code {
  require counts.size <= max_symbols
  claim never panics

  // A decoder will accept it, and every symbol that occurs has a codeword.
  claim result.is_valid(max(counts.size, 1))
  claim every symbol, count in counts { count == 0 or has_symbol(result.members, symbol) }

  var members = List<Member>(), keys = List<u64>()
  members.reserve(counts.size)
  keys.reserve(counts.size)
  for symbol, count in counts {
    invariant keys.size == members.size and members.size <= symbol and are_rising(members)
    invariant every member in members { member.symbol < symbol and member.length == 0 }
    invariant every i, key in keys { owner(key) == i and key < 1 << 42 }

    if count == 0 { continue }
    keys.push(u64(count) << max_length | u64(members.size))
    members.push(Member { symbol, length: 0 })
  }

  if members.is_empty() { members.push(Member { symbol: 0, length: 0 }) }
  if members.size == 1 { return Code { members, longest: 0 } }

  sorting.sort_u64s(edit keys)
  set_lengths(edit members, keys, length_counts(keys.map(key => Int(key >> max_length))))
  Code { longest: members[owner(keys[0])].length, members }
}

pub spec fn has_symbol(members: [Member], symbol: Int) -> Bool {
  any member in members { member.symbol == symbol }
}

// A key is a symbol's count, and then its position among the members.
inline fn owner(key: u64) -> Size { Int(key & (max_symbols - 1)) }

// The members get the lengths in the order of their keys, longest first.
fn set_lengths(edit members: [Member], keys: [u64], counts: LengthCounts) {
  proved require keys.size == members.size and keys.size > 0 and counts.sum() == keys.size
  proved require every key in keys { owner(key) < members.size }
  proved require keys.all_distinct(key => owner(key))
  proved require every member in members { member.length == 0 }
  proved require every count in counts { count >= 0 }
  claim never panics
  claim every i, member in members { member.symbol == (old members)[i].symbol }
  claim every member in members { member.length <= members[owner(keys[0])].length }
  claim share(members, 0, max_length + 1) == share_from(counts, 0)

  var rank = 0
  for length, count in reverse counts {
    invariant rank == counts[length..].sum() and 0 <= rank <= keys.size
    invariant share(members, 0, max_length + 1)
      == share_from(counts, length) + (keys.size - rank) * max_symbols

    for i, key in keys[rank..rank + count] {
      invariant share(members, 0, max_length + 1)
        == share_from(counts, length + 1)
          + i * (max_symbols >> length)
          + (keys.size - rank - i) * max_symbols
      invariant every r in rank + i..keys.size { members[owner(keys[r])].length == 0 }
      invariant every member in members { member.length <= members[owner(keys[0])].length }
      invariant rank + i == 0 or members[owner(keys[0])].length >= length

      members[owner(key)].length = length
    }

    rank += count
  }
}

// How many codewords have each length.
type LengthCounts = [Int; max_length + 1]

// Takes at least two weights, in rising order.
fn length_counts(take weights: List<Int>) -> LengthCounts {
  proved require 2 <= weights.size <= max_symbols
    and every weight in weights { 0 <= weight < 1 << 32 }
  claim never panics
  claim every count in result { count >= 0 }

  // There's a codeword for each weight, and they leave no string of bits unused.
  claim result.sum() == (old weights).size and share_from(result, 0) == max_symbols

  leaf_count = weights.size
  var parents = grow_tree(weights)
  spec tree = parents

  // From the root down, each fork's parent is replaced by its depth.
  root = 2 * leaf_count - 1
  for node in reverse leaf_count + 1..root {
    invariant parents.size == tree.size and parents[root] == 0
    invariant every k in 0..node { parents[k] == tree[k] }
    invariant every k in node..root { parents[k] == parents[tree[k]] + 1 and parents[k] > 0 }

    parents[node] = parents[parents[node]] + 1
  }

  proof leaves_fill_root(tree, parents, leaf_count)
  proof uncut_leaves_fit(tree, parents, leaf_count)
  var counts = [0; max_length + 1], taken = 0
  for i, parent in parents[..leaf_count] {
    invariant every count in counts { count >= 0 }
    invariant taken - counts[max_length] == children_share(uncut(parents), tree[..i])
    invariant counts.sum() == i and share_from(counts, 0) == taken
    invariant taken == children_share(parents, tree[..i])

    length = min(parents[parent] + 1, max_length)
    counts[length] += 1
    taken += max_symbols >> length
  }

  // Codewords that were cut short have no room. One at a time, they move in beside a shorter one.
  for moved in 0..taken - max_symbols {
    invariant every count in counts { count >= 0 }
    invariant moved == 0 or moved <= taken - max_symbols
    invariant counts[max_length] >= taken - max_symbols - moved
    invariant counts.sum() == leaf_count and share_from(counts, 0) == taken - moved

    var length = max_length - 1
    while counts[length] == 0 {
      invariant length >= 0 and every longer in length + 1..max_length { counts[longer] == 0 }

      length -= 1
    }

    counts[length] -= 1
    counts[length + 1] += 2
    counts[max_length] -= 1
  }

  counts
}

// Returns each node's parent. The leaves come first, then a gap of one, and then the forks.
inline fn grow_tree(take weights: List<Int>) -> List<Int> {
  proved require 2 <= weights.size <= max_symbols
    and every weight in weights { 0 <= weight < 1 << 32 }
  claim is_tree(result, (old weights).size)

  // Forks are made in order of weight too, so the lightest node is at the head of one of two
  // queues. Each queue ends with a weight that's never taken.
  leaf_count = weights.size
  weights.grow_by(leaf_count + 1, 1 << 60)
  var parents = List.filled(weights.size, 0), leaf = 0, fork = leaf_count + 1
  for parent in leaf_count + 1..2 * leaf_count {
    invariant are_queued(weights, leaf_count, leaf, fork, parent, 0)
    invariant is_forest(parents, leaf_count, leaf, fork, parent, 0)

    var weight = 0
    for child in 0..2 {
      invariant are_queued(weights, leaf_count, leaf, fork, parent, weight)
      invariant is_forest(parents, leaf_count, leaf, fork, parent, child)

      is_leaf = weights[leaf] <= weights[fork]
      lightest = if is_leaf { leaf } else { fork }
      weight += weights[lightest]
      parents[lightest] = parent
      leaf += Int(is_leaf)
      fork += Int(not is_leaf)
    }

    weights[parent] = weight
  }

  parents
}

pub fn Code.put(self, edit writer: Writer) {
  proved require @is_valid(max_symbols)
  claim never panics
  claim writer.bit_count() >= old writer.bit_count()
  claim every data: List<u8> {
    if writer.begins(data) { (old writer).begins(data) }
  }

  claim every data: List<u8>, symbol_count: Size {
    if writer.begins(data) and @is_valid(symbol_count) {
      code_at(data, old writer.bit_count(), symbol_count) == (@members, writer.bit_count())
    }
  }

  writer.put_size(@members.size - 1)
  spec (head, first_length) = (writer, @members.size.bit_width())
  var next = 0, length = @members.size.bit_width()
  for i, member in @members {
    invariant next == next_symbol(@members[..i])
      and length == last_length(@members[..i], first_length)
      and next >= i
    invariant every data: List<u8> {
      if writer.begins(data) { head.begins(data) }
    }

    invariant every data: List<u8>, symbol_count: Size {
      if writer.begins(data) and @is_valid(symbol_count) {
        members_at(data, head.bit_count(), i, first_length, symbol_count)
          == (@members[..i], writer.bit_count())
      }
    }

    writer.put_size(member.symbol - next)
    writer.put_signed(member.length - length)
    (next, length) = (member.symbol + 1, member.length)
  }
}

pub fn Code.get(edit reader: Reader, symbol_count: Size) -> Code fails Corrupt {
  require symbol_count <= max_symbols
  claim never panics
  claim if succeeds { result.is_valid(symbol_count) and reader.is_past(old reader) }
  claim if code_at(reader.bytes, old reader.position, symbol_count) is some((members, end)) {
    succeeds and result.members == members and reader.position == end
  }

  count = reader.get_size(symbol_count - 1) + 1
  spec (start, first_length) = (reader.position, count.bit_width())
  var members = List<Member>(), longest: Length = 0, taken = 0
  var next = 0, length = count.bit_width()
  members.reserve(count)
  for i in 0..count {
    invariant taken == share(members, 0, max_length + 1)
    invariant every member in members {
      member.symbol < min(next, symbol_count) and member.length <= longest
    }

    invariant are_rising(members) and reader.is_past(old reader)
    invariant next == next_symbol(members) and length == last_length(members, first_length)
    invariant if members_at(reader.bytes, start, count, first_length, symbol_count) is not none {
      members_at(reader.bytes, start, i, first_length, symbol_count) == (members, reader.position)
    }

    proof fewer_members(reader.bytes, start, i + 1, count, first_length, symbol_count)
    symbol = next + reader.get_size(symbol_count - 1 - next)
    length = Length.of(length + reader.get_signed()) else fail Corrupt {}
    members.push(Member { symbol, length })
    longest = max(longest, length)
    taken += max_symbols >> length
    next = symbol + 1
  }

  if taken != max_symbols { fail Corrupt {} }
  Code { members, longest }
}

// Sets the codeword of each symbol that has one.
pub fn Code.fill_codewords(self, edit codewords: [Codeword]) {
  proved require @is_valid(codewords.size)
  claim never panics
  claim if are_complete(@members) and are_rising(@members) {
    every i, member in @members {
      member.symbol < codewords.size and codewords[member.symbol].is_of(@members, i)
    }
  }

  @each_member((i, first) => {
    invariant if are_complete(@members) and are_rising(@members) {
      every j in 0..i {
        @members[j].symbol < codewords.size and codewords[@members[j].symbol].is_of(@members, j)
      }
    }

    Member { symbol, length } = @members[i]
    proof is_aligned(@members, i)
    codewords[symbol] = Codeword { bits: u16(first >> (max_length - length)), length: u8(length) }
  })
}

// Fills a table of 2, 4, 8 or more entries, in which the stream's next bits pick a symbol's entry.
pub inline fn Code.fill_table<T: Plain>(self, edit table: [T], entry: fn(Size, Length) -> T) {
  @each_member((i, first) => {
    invariant every j in 0..i, k in 0..table.size {
      if is_entry_of(k, table.size, @members, j) {
        identical(table[k], entry(@members[j].symbol, @members[j].length))
      }
    }

    invariant every k in 0..table.size {
      identical(table[k], (old table)[k])
        or any member in @members { identical(table[k], entry(member.symbol, member.length)) }
    }

    Member { symbol, length } = @members[i]
    proof parts_are_apart(@members, i, table.size)
    proof part_fits(first, length, table.size)
    start = (first * table.size) >> max_length
    table[start..start + (table.size >> length)].fill(entry(symbol, length))
  })
}

// Passes on each member's position, and its codeword as `padded` gives it.
inline fn Code.each_member(self, visit: fn(Int, Size)) {
  var firsts = [0; max_length + 2]
  for i, member in @members {
    invariant every k in 0..max_length + 2 { firsts[k] == share(@members[..i], k - 1, k) }

    firsts[member.length + 1] += max_symbols >> member.length
  }

  for length in 1..max_length + 1 {
    invariant every k in 0..length { firsts[k] == share(@members, 0, k) }
    invariant every k in length..max_length + 2 { firsts[k] == share(@members, k - 1, k) }

    firsts[length] += firsts[length - 1]
  }

  for i, member in @members {
    invariant every k in 0..max_length + 1 {
      firsts[k] == share(@members, 0, k) + share(@members[..i], k, k + 1)
    }

    prove 0
        <= firsts[member.length]
        <= share(@members, 0, max_length + 1) - (max_symbols >> member.length) by {
      codeword_fits(@members, i)
    }

    prove firsts[member.length] == padded(@members, i)
    visit(i, firsts[member.length])
    firsts[member.length] += max_symbols >> member.length
  }
}
