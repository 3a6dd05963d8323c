// Huffman codes. One is made from the counts of a stream's symbols and stored before them, so
// coding a symbol takes one lookup, and nothing has to be learned along the way.

part proofs/prefix_code

import sorted/numbers as sorting
import ./bits { Corrupt, Reader, Writer }

// Five codewords fit in one read, and a decoder's table stays small.
pub const max_length = 10
pub const max_symbols = 1 << max_length
pub type Length = Int where 0 <= it <= max_length

pub data Codeword { bits: u16, length: ShortLength }
pub type ShortLength = u8 where it <= max_length

// A symbol that has a codeword. If it's the only one, that takes no bits.
data Member { symbol: Size, length: Length }

// The members are in order of their symbols, and their codewords leave no string of bits unused.
pub type Code { members: List<Member>, pub readonly longest: Length }

// How many strings of `max_length` bits begin with a codeword whose length is in `from..to`.
spec fn share(members: [Member], from: Int, to: Int) -> Int {
  claim 0 <= result <= max_symbols * members.size

  members.sum(member => if from <= member.length < to { max_symbols >> member.length } else { 0 })
}

// Its codewords fit together, and it has none for a symbol beyond the count.
pub spec fn Code.is_valid(self, symbol_count: Int) -> Bool {
  share(@members, 0, max_length + 1) == max_symbols
    and every member in @members { member.symbol < symbol_count }
}

pub fn Code.of(counts: [u32]) -> Code {
  require counts.size <= max_symbols

  var members = List<Member>(), keys = List<u64>()
  members.reserve(counts.size)
  keys.reserve(counts.size)
  for symbol, count in counts {
    if count == 0 { continue }
    keys.push(u64(count) << max_length | u64(members.size))
    members.push(Member { symbol, length: 0 })
  }

  if members.is_empty() { members.push(Member { symbol: 0, length: 0 }) }
  if members.size == 1 { return Code { members, longest: 0 } }

  // The rarest symbols get the longest codewords.
  sorting.sort_u64s(edit keys)
  var rank = 0
  for length, count in reverse length_counts(keys.map(key => Int(key >> max_length))) {
    for key in keys[rank..rank + count] { members[Int(key) % max_symbols].length = length }
    rank += count
  }

  Code { longest: members[Int(keys[0]) % max_symbols].length, members }
}

// Returns how many codewords have each length, given at least two weights in rising order.
fn length_counts(take weights: List<Int>) -> [Int; max_length + 1] {
  // Forks are made in order of weight too, so the lightest node is at the head of one of two
  // queues. Each queue ends with a weight that's never taken.
  leaf_count = weights.size
  weights.grow_by(leaf_count + 1, 1 << 60)
  var parents = List.filled(weights.size, 0), leaf = 0, fork = leaf_count + 1
  root = 2 * leaf_count - 1
  for parent in leaf_count + 1..=root {
    var weight = 0
    for _ in 0..2 {
      is_leaf = weights[leaf] <= weights[fork]
      lightest = if is_leaf { leaf } else { fork }
      weight += weights[lightest]
      parents[lightest] = parent
      leaf += Int(is_leaf)
      fork += Int(not is_leaf)
    }

    weights[parent] = weight
  }

  // From the root down, each fork's parent is replaced by its depth.
  for node in reverse leaf_count + 1..root { parents[node] = parents[parents[node]] + 1 }
  var counts = [0; max_length + 1], taken = 0
  for parent in parents[..leaf_count] {
    length = min(parents[parent] + 1, max_length)
    counts[length] += 1
    taken += max_symbols >> length
  }

  // Codewords that were cut short have no room. One at a time, they move in beside a shorter one.
  for _ in max_symbols..taken {
    var length = max_length - 1
    while counts[length] == 0 { length -= 1 }
    counts[length] -= 1
    counts[length + 1] += 2
    counts[max_length] -= 1
  }

  counts
}

pub fn Code.put(self, edit writer: Writer) {
  claim writer.bit_count() >= old writer.bit_count()

  writer.put_size(@members.size - 1)
  var next = 0, last_length = @members.size.bit_width()
  for member in @members {
    invariant writer.bit_count() >= old writer.bit_count()

    writer.put_size(member.symbol - next)
    writer.put_signed(member.length - last_length)
    (next, last_length) = (member.symbol + 1, member.length)
  }
}

pub fn Code.get(edit reader: Reader, symbol_count: Size) -> Code fails Corrupt {
  require symbol_count <= max_symbols
  claim never panics
  claim if succeeds { result.is_valid(symbol_count) and reader.is_past(old reader) }

  count = reader.get_size(symbol_count - 1) + 1
  var members = List<Member>(), longest: Length = 0, taken = 0
  var next = 0, last_length = count.bit_width()
  members.reserve(count)
  for _ in 0..count {
    invariant taken == share(members, 0, max_length + 1)
    invariant every member in members { member.symbol < symbol_count }

    symbol = next + reader.get_size(symbol_count - 1 - next)
    length = Length.of(last_length + reader.get_signed()) else fail Corrupt {}
    members.push(Member { symbol, length })
    longest = max(longest, length)
    taken += max_symbols >> length
    (next, last_length) = (symbol + 1, length)
  }

  if taken != max_symbols { fail Corrupt {} }
  Code { members, longest }
}

// Sets the codeword of each symbol that has one.
pub fn Code.fill_codewords(self, edit codewords: [Codeword]) {
  @each_member((symbol, length, first) => {
    codewords[symbol] = Codeword { bits: u16(first >> (max_length - length)), length: u8(length) }
  })
}

// Fills a table of 2, 4, 8 or more entries, in which the stream's next bits pick a symbol's entry.
pub inline fn Code.fill_table<T: Plain>(self, edit table: [T], entry: fn(Size, Length) -> T) {
  @each_member((symbol, length, first) => {
    invariant every k in 0..table.size {
      identical(table[k], (old table)[k])
        or any member in @members { identical(table[k], entry(member.symbol, member.length)) }
    }

    proof part_fits(first, length, table.size)
    start = (first * table.size) >> max_length
    table[start..start + (table.size >> length)].fill(entry(symbol, length))
  })
}

// Passes on each symbol, its length, and its codeword with zeros after it, up to `max_length` bits.
// Shorter codewords come first, and those of one length are in the order of their symbols.
inline fn Code.each_member(self, visit: fn(Size, Length, Size)) {
  var firsts = [0; max_length + 2]
  for i, member in @members {
    invariant every k in 0..max_length + 2 { firsts[k] == share(@members[..i], k - 1, k) }

    firsts[member.length + 1] += max_symbols >> member.length
  }

  for length in 1..max_length + 1 {
    invariant every k in 0..length { firsts[k] == share(@members, 0, k) }
    invariant every k in length..max_length + 2 { firsts[k] == share(@members, k - 1, k) }

    firsts[length] += firsts[length - 1]
  }

  for i, member in @members {
    invariant every k in 0..max_length + 1 {
      firsts[k] == share(@members, 0, k) + share(@members[..i], k, k + 1)
    }

    prove 0
        <= firsts[member.length]
        <= share(@members, 0, max_length + 1) - (max_symbols >> member.length) by {
      codeword_fits(@members, i)
    }

    visit(member.symbol, member.length, firsts[member.length])
    firsts[member.length] += max_symbols >> member.length
  }
}
