// How words, bytes and bits relate.

part of bits

spec fn are_alike(one: [u8], other: [u8], bit_count: Int) -> Bool {
  every k in 0..bit_count { bit_at(one, k) == bit_at(other, k) }
}

// The last `width` bits before `end` are the lowest of the word.
spec fn ends_with(data: [u8], end: Int, word: u64, width: Int) -> Bool {
  every k in end - width..end { bit_at(data, k) == Int(has_bit(word, end - 1 - k)) }
}

spec fn byte_at(data: [u8], at: Int) -> u64 {
  if 0 <= at < data.size { u64(data[at]) } else { 0 }
}

spec fn word_at(data: [u8], at: Int) -> u64 {
  (byte_at(data, at) <<% 56)
    | (byte_at(data, at + 1) <<% 48)
    | (byte_at(data, at + 2) <<% 40)
    | (byte_at(data, at + 3) <<% 32)
    | (byte_at(data, at + 4) <<% 24)
    | (byte_at(data, at + 5) <<% 16)
    | (byte_at(data, at + 6) <<% 8)
    | byte_at(data, at + 7)
}

proof fn loaded(data: [u8], at: Size) {
  claim if at + 8 <= data.size { data.load_be64(at) == word_at(data, at) }
  claim word_matches(word_at(data, at), data, 8 * at, 64)
}

proof fn stored(data: [u8], at: Size, word: u64, width: Int) {
  require 0 <= width < 64, at + 8 <= data.size, data.load_be64(at) == word <<% (-width & 63)
  claim ends_with(data, 8 * at + width, word, width)

  loaded(data, at)
}

proof fn appended(
  before: [u8],
  after: [u8],
  at: Size,
  word: u64,
  held: Leftover,
  value: u64,
  width: Width,
) {
  require at <= before.size, at <= after.size, before[..at] == after[..at]
  require ends_with(before, 8 * at + held, word, held)
  require ends_with(after, 8 * at + held + width, (word <<% width) | value, held + width)
  claim if value >> width == 0 { are_alike(after, before, 8 * at + held) }
  claim every data: List<u8> {
    if are_alike(data, after, 8 * at + held + width) and value >> width == 0 {
      number_at(data, 8 * at + held, width) == value
    }
  } by {
    ends_with_number(data, 8 * at + held, value, width)
  }
}

proof fn ends_with_number(data: [u8], at: Int, value: u64, width: Int) {
  require 0 <= width <= max_width, value >> width == 0, ends_with(data, at + width, value, width)
  decreases width
  claim number_at(data, at, width) == value

  if width > 0 { ends_with_number(data, at, value >> 1, width - 1) }
}

pub proof fn leads(word: u64, data: [u8], at: Int, width: Width) {
  require word_matches(word, data, at, width)
  claim leading(word, width) == number_at(data, at, width)

  stream.top_bits_are_number(word, data, at, width)
}

// How many zeros come before the next 1, up to a limit.
spec fn zeros_at(data: [u8], at: Int, most: Int) -> Int {
  decreases most
  claim 0 <= result <= max(most, 0)
  claim every k in at..at + result { bit_at(data, k) == 0 }
  claim result >= most or bit_at(data, at + result) == 1

  if most <= 0 or bit_at(data, at) == 1 { 0 } else { 1 + zeros_at(data, at + 1, most - 1) }
}

proof fn counts_zeros(word: u64, data: [u8], at: Int) {
  require word_matches(word, data, at, max_width)
  claim zeros_at(data, at, max_width) == min(word.leading_zeros(), max_width)

  prove if word.leading_zeros() < max_width { bit_at(data, at + word.leading_zeros()) == 1 }
}

proof fn all_zeros(data: [u8], at: Int, width: Int) {
  require number_at(data, at, width) == 0
  claim every k in at..at + width { bit_at(data, k) == 0 }
}

// Two numbers side by side are the high and low digits of one.
pub proof fn joins(data: [u8], at: Int, high: Int, low: Int) {
  require high >= 0, 0 <= low <= 64
  decreases low
  claim number_at(data, at, high + low)
    == (number_at(data, at, high) << low) + number_at(data, at + high, low)
  claim number_at(data, at + high, low) < 1 << low

  if low > 0 { joins(data, at, high, low - 1) }
}

proof fn gamma_reads_back(data: [u8], at: Int, size: Size) {
  spec width = (size + 1).bit_width()

  require number_at(data, at, width - 1) == 0, number_at(data, at + width - 1, width) == size + 1
  require size <= max_size, at + 2 * width - 1 <= 8 * data.size

  claim size_at(data, at) == (size, at + 2 * width - 1)

  all_zeros(data, at, width - 1)
  joins(data, at + width - 1, 1, width - 1)
  prove bit_at(data, at + width - 1) == 1
}

proof fn has_bits(data: [u8], at: Int, value: u64, width: Int) {
  require 0 <= width <= max_width, number_at(data, at, width) == value
  decreases width
  claim ends_with(data, at + width, value, width)

  if width > 0 { has_bits(data, at, value >> 1, width - 1) }
}

proof fn section_is_copied(data: [u8], aligned: Writer, copied: Writer, section: Writer) {
  require aligned.pending_width == 0,
    copied.pending_width == 0,
    copied.at == aligned.at + section.at
  require copied.bytes[..copied.at] == aligned.bytes[..aligned.at] + section.bytes[..section.at]

  spec (width, rest) =
    (section.pending_width, Int(section.pending & 0xff) % (1 << section.pending_width))

  require copied.begins(data),
    copied.bit_count() + width <= 8 * data.size,
    number_at(data, copied.bit_count(), width) == rest

  claim aligned.begins(data) and section.begins(data[aligned.at..])

  has_bits(data, copied.bit_count(), u64(rest), width)
  prove every k in 0..width { has_bit(u64(rest), k) == has_bit(section.pending, k) }

  prove every k in 0..section.bit_count() {
    bit_at(data[aligned.at..], k) == bit_at(section.bytes, k)
  } by {
    prove bit_at(data[aligned.at..], k) == bit_at(data, 8 * aligned.at + k)
  }
}

// A number in a section is also in the whole stream.
pub proof fn is_further_on(data: [u8], start: Int, at: Int, width: Int) {
  require 0 <= start <= 8 * data.size, start % 8 == 0, at >= 0
  decreases width
  claim number_at(data[start / 8..], at, width) == number_at(data, start + at, width)

  if width > 0 { is_further_on(data, start, at, width - 1) }
}

// Two numbers that were written as one can be read one after the other.
pub proof fn splits(data: [u8], at: Int, high: Int, high_width: Int, low: Int, low_width: Width) {
  require high_width >= 0, 0 <= low < 1 << low_width
  claim if number_at(data, at, high_width + low_width) == (high << low_width) + low {
    number_at(data, at, high_width) == high and number_at(data, at + high_width, low_width) == low
  } by {
    joins(data, at, high_width, low_width)
  }
}

pub proof fn is_first_byte(data: [u8]) { claim number_at(data, 0, 8) == (data.first() else 0) }
