// Codes a list of numbers whose size the decoder knows.
//
// A number's sign, its length and its leading digits are a symbol of a prefix code. The other
// digits follow no pattern, and are written as they are. Where most of the numbers are zero, only
// the others are coded, along with how many zeros come before each.

import ./bits { Corrupt, Reader, Writer }
import ./prefix_code { Code, Codeword, ShortLength }

pub type Number = Int where -(1 << 30) < it < 1 << 30

// Each batch has its own code. It takes over a byte, which bounds how much a byte can decode to.
const batch_size = 4096

const leading_digits = 3
const symbol_count = 2 * ((31 - leading_digits + 1) << (leading_digits - 1))

pub fn put(edit writer: Writer, numbers: [Number]) {
  claim writer.bit_count() >= old writer.bit_count() + least_bits(numbers)

  var done = 0
  while done < numbers.size {
    invariant done <= numbers.size
    invariant writer.bit_count() >= old writer.bit_count() + least_bits(numbers[..done])

    batch = numbers[done..].first_items(batch_size)
    put_batch(edit writer, batch)
    done += batch.size
  }
}

pub fn get(edit reader: Reader, count: Size) -> List<Number> fails Corrupt {
  claim never panics
  claim if succeeds { result.size == count and reader.is_past(old reader) }

  var numbers = List<Number>()
  while numbers.size < count {
    start = numbers.size
    numbers.grow_by(min(count - start, batch_size), 0)
    get_batch(edit reader, edit numbers[start..])
  }

  numbers
}

// Returns how many of a number's digits are written as they are. It can't take fewer bits.
pub inline fn plain_digits(number: Number) -> Size {
  max(number.abs().bit_width() - leading_digits, 0)
}

pub spec fn least_bits(numbers: [Number]) -> Int {
  claim result >= 0

  numbers.sum(number => plain_digits(number))
}

fn is_sparse(size: Size, nonzero_count: Size) -> Bool { 2 * nonzero_count < size }

simd fn put_batch(edit writer: Writer, numbers: [Number]) {
  claim writer.bit_count() >= old writer.bit_count() + least_bits(numbers)

  var nonzero_count = 0
  for number in numbers { nonzero_count += Int(number != 0) }
  prove nonzero_count == numbers.count(number => number != 0)
  writer.put(nonzero_count, numbers.size.bit_width())
  if nonzero_count == 0 { return }
  if not is_sparse(numbers.size, nonzero_count) { return put_each(edit writer, numbers) }

  // Every position is stored, and those of zeros are written over, which takes no branch.
  var skips: List<Number> = List.filled(nonzero_count + 1, 0), found = 0
  for i, number in numbers {
    invariant found == numbers[..i].count(each => each != 0) and skips.size == nonzero_count + 1
    invariant every k in 0..found { 0 <= skips[k] < i }
    invariant skips[..found].sum(at => plain_digits(numbers[at])) == least_bits(numbers[..i])

    skips[found] = i
    found += Int(number != 0)
  }

  skips.truncate(nonzero_count)
  values = skips.map(i => numbers[i])
  prove least_bits(values) == least_bits(numbers)
  for i in reverse 1..skips.size { skips[i] -= skips[i - 1] + 1 }
  put_each(edit writer, skips)
  put_each(edit writer, values)
}

fn get_batch(edit reader: Reader, edit numbers: [Number]) fails Corrupt {
  nonzero_count = reader.get(numbers.size.bit_width())
  if nonzero_count == 0 { return }
  if not is_sparse(numbers.size, nonzero_count) { return get_each(edit reader, edit numbers) }

  var skips: List<Number> = List.filled(nonzero_count, 0), values = copy skips, at = 0
  get_each(edit reader, edit skips)
  get_each(edit reader, edit values)
  for i, skip in skips {
    if not (0 <= skip < numbers.size - at) { fail Corrupt {} }
    numbers[at + skip] = values[i]
    at += skip + 1
  }
}

inline fn symbol_of(number: Number) -> Size {
  plain = plain_digits(number)
  2 * ((plain << (leading_digits - 1)) + (number.abs() >> plain)) + Int(number < 0)
}

simd fn put_each(edit writer: Writer, numbers: [Number]) {
  claim writer.bit_count() >= old writer.bit_count() + least_bits(numbers)

  var counts = [u32(0); symbol_count], highest = 0
  for number in numbers {
    symbol = symbol_of(number)
    counts[symbol] += 1
    highest = max(highest, symbol)
  }

  code = Code.of(counts[..highest + 1])
  code.put(edit writer)
  var codewords = [Codeword { bits: 0, length: 0 }; symbol_count]
  code.fill_codewords(edit codewords)

  writer.make_room(numbers.size * (prefix_code.max_length + 30))
  for i, number in numbers {
    invariant writer.bit_count() >= old writer.bit_count() + least_bits(numbers[..i])

    codeword = codewords[symbol_of(number)]
    plain = plain_digits(number)
    digits = u64(number.abs()) & ((u64(1) << plain) - 1)
    writer.put_in_room((u64(codeword.bits) << plain) | digits, codeword.length + plain)
  }
}

// What a codeword stands for: the number's least magnitude, and the digits that are added to it.
data Entry { least: u32, length: ShortLength, plain: PlainDigits, sign: Sign }
type PlainDigits = u8 where it < 32
type Sign = i8 where -1 <= it <= 1

fn Entry.of(symbol: Size, length: prefix_code.Length) -> Entry {
  plain = max((symbol >> leading_digits) - 1, 0)
  Entry {
    least: u32((symbol / 2 - (plain << (leading_digits - 1))) << plain),
    length: u8(length),
    plain: u8(plain),
    sign: if symbol % 2 == 0 { 1 } else { -1 },
  }
}

simd fn get_each(edit reader: Reader, edit numbers: [Number]) fails Corrupt {
  claim never panics
  claim if succeeds { reader.is_past(old reader) }

  code = Code.get(edit reader, symbol_count)
  var table = List.filled(1 << code.longest, Entry.of(0, 0))
  code.fill_table(edit table, (symbol, length) => Entry.of(symbol, length))

  var position = reader.position
  for i, edit number in numbers {
    invariant reader.position <= position <= reader.position + 64 * i

    word = bits.peek(reader.bytes, position)
    entry = table[bits.leading(word, code.longest)]
    magnitude = entry.least + bits.leading(word <<% entry.length, entry.plain)
    number = Number.of(entry.sign * magnitude) else fail Corrupt {}
    position += entry.length + entry.plain
  }

  reader.move_to(position)
}
