// Why each codeword has a part of the table.

part of prefix_code

// A member's codeword comes after all the shorter ones, and the earlier ones of its own length.
proof fn codeword_fits(members: [Member], i: Size) {
  require i < members.size

  spec length = members[i].length
  claim share(members, 0, length)
      + share(members[..i], length, length + 1)
      + (max_symbols >> length)
    <= share(members, 0, max_length + 1)
}

proof fn part_fits(first: Int, length: Length, size: Size) {
  claim if first >= 0 and first + (max_symbols >> length) <= max_symbols {
    ((first * size) >> max_length) + (size >> length) <= size
  }
}

proof fn share_is_aligned(members: [Member], from: Int, to: Int, length: Length) {
  require to <= length + 1
  claim share(members, from, to) % (max_symbols >> length) == 0

  if members.size > 0 {
    share_is_aligned(members[..members.size - 1], from, to, length)
  }
}

// Nothing but zeros follows a codeword in `padded`.
proof fn is_aligned(members: [Member], i: Int) {
  require 0 <= i < members.size

  spec length = members[i].length
  claim padded(members, i) % (max_symbols >> length) == 0

  share_is_aligned(members, 0, length, length)
  share_is_aligned(members[..i], length, length + 1, length)
}

proof fn comes_before(members: [Member], i: Int, j: Int) {
  require 0 <= i < members.size, 0 <= j < members.size

  spec (length, other) = (members[i].length, members[j].length)

  require length < other or (length == other and i < j)

  claim padded(members, i) + (max_symbols >> length) <= padded(members, j)

  prove share(members[..i + 1], length, length + 1) <= share(members, length, length + 1)
  if length == other {
    prove share(members[..i + 1], length, length + 1) <= share(members[..j], length, length + 1)
  }
}

proof fn are_apart(members: [Member], i: Int, j: Int) {
  require 0 <= i < members.size, 0 <= j < members.size, i != j
  claim padded(members, i) + (max_symbols >> members[i].length) <= padded(members, j)
    or padded(members, j) + (max_symbols >> members[j].length) <= padded(members, i)

  spec (length, other) = (members[i].length, members[j].length)
  if length < other or (length == other and i < j) {
    comes_before(members, i, j)
  } else {
    comes_before(members, j, i)
  }
}

proof fn part_ends(first: Int, length: Length, next: Int, size: Size) {
  claim if first >= 0 and first + (max_symbols >> length) <= next {
    ((first * size) >> max_length) + (size >> length) <= (next * size) >> max_length
  }
}

proof fn parts_are_apart(members: [Member], i: Int, size: Size) {
  require 0 <= i < members.size
  claim every j in 0..i {
    every k in 0..size {
      not (is_entry_of(k, size, members, i) and is_entry_of(k, size, members, j))
    }
  } by {
    are_apart(members, i, j)
    part_ends(padded(members, i), members[i].length, padded(members, j), size)
    part_ends(padded(members, j), members[j].length, padded(members, i), size)
  }
}

proof fn in_part(first: Int, length: Length, width: Length, high: Int, low: Int) {
  require length <= width, first >= 0, first % (max_symbols >> length) == 0
  require high >= 0, 0 <= low < 1 << (max_length - width)
  require 0 <= (high << (max_length - width)) + low - first < max_symbols >> length
  claim 0 <= high - ((first * (1 << width)) >> max_length) < (1 << width) >> length
}

proof fn fewer_members(
  data: [u8],
  at: Int,
  fewer: Int,
  count: Int,
  first_length: Int,
  symbol_count: Size,
) {
  require 0 <= fewer <= count
  decreases count
  claim if members_at(data, at, count, first_length, symbol_count) is not none {
    members_at(data, at, fewer, first_length, symbol_count) is not none
  }

  if fewer < count {
    fewer_members(data, at, fewer, count - 1, first_length, symbol_count)
  }
}
