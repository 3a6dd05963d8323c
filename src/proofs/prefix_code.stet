// Why each codeword has a part of the table.

part of prefix_code

// A member's codeword comes after all the shorter ones, and the earlier ones of its own length.
proof fn codeword_fits(members: [Member], i: Size) {
  require i < members.size

  spec length = members[i].length
  claim share(members, 0, length)
      + share(members[..i], length, length + 1)
      + (max_symbols >> length)
    <= share(members, 0, max_length + 1)

  prove share(members[..i + 1], length, length + 1) <= share(members, length, length + 1)
  prove share(members, 0, length) + share(members, length, length + 1)
    <= share(members, 0, max_length + 1)
}

proof fn part_fits(first: Int, length: Length, size: Size) {
  claim if first >= 0 and first + (max_symbols >> length) <= max_symbols {
    ((first * size) >> max_length) + (size >> length) <= size
  } by {
    cases length
  }
}
