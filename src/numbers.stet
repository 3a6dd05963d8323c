// Codes a list of numbers whose size the decoder knows.
//
// A number's sign, its length and its leading digits are a symbol of a prefix code. The other
// digits follow no pattern, and are written as they are. Where most of the numbers are zero, only
// the others are coded, along with how many zeros come before each.

part proofs/numbers

import cursor/bits as stream { number_at }
import ./bits { Corrupt, Reader, Writer, field_at }
import ./bounds { max_cues, max_steps }
import ./prefix_code { Code, Codeword, Member, ShortLength, code_at, member_at }

pub type Number = Int where -(1 << 30) < it < 1 << 30

// Each batch has its own code. It takes over a byte, which bounds how much a byte can decode to.
const batch_size = 4096

const leading_digits = 3
const symbol_count = 2 * ((31 - leading_digits + 1) << (leading_digits - 1))

pub spec fn numbers_at(data: [u8], at: Int, count: Int) -> ([Int], Int)? {
  opaque

  decreases count
  claim if result is some((numbers, _)) { numbers.size == max(count, 0) }

  if count <= 0 { return ([], at) }
  done = (count - 1) / batch_size * batch_size
  (before, next) = try numbers_at(data, at, done)
  (batch, end) = try batch_at(data, next, count - done)
  (before + batch, end)
}

pub fn put(edit writer: Writer, numbers: [Number]) {
  claim never panics
  claim writer.bit_count() >= old writer.bit_count() + least_bits(numbers)
  claim every data: List<u8> {
    if writer.begins(data) {
      (old writer).begins(data)
        and numbers_at(data, old writer.bit_count(), numbers.size) == (numbers, writer.bit_count())
    }
  }

  var done = 0
  while done < numbers.size {
    invariant done == numbers.size or (done < numbers.size and done % batch_size == 0)
    invariant every data: List<u8> {
      if writer.begins(data) {
        (old writer).begins(data)
          and numbers_at(data, old writer.bit_count(), done)
            == (numbers[..done], writer.bit_count())
      }
    }

    batch = numbers[done..].first_items(batch_size)
    put_batch(edit writer, batch)
    done += batch.size
  }
}

pub fn get(edit reader: Reader, count: Size) -> List<Number> fails Corrupt {
  // A count that comes from an archive has to be tested first.
  proved require count <= 2 * max_cues
  claim never panics
  claim if succeeds { result.size == count and reader.is_past(old reader) }
  claim if numbers_at(reader.bytes, old reader.position, count) is some((numbers, end)) {
    succeeds and result == numbers and reader.position == end
  }

  var numbers = List<Number>()
  while numbers.size < count {
    invariant numbers.size == count or (numbers.size < count and numbers.size % batch_size == 0)
    invariant if numbers_at(reader.bytes, old reader.position, count) is not none {
      numbers_at(reader.bytes, old reader.position, numbers.size) == (numbers, reader.position)
    }

    start = numbers.size
    proof fewer_batches(reader.bytes, old reader.position, min(start + batch_size, count), count)
    numbers.grow_by(min(count - start, batch_size), 0)
    get_batch(edit reader, edit numbers[start..])
  }

  numbers
}

// Reads the same into an eighth of the memory, and fails unless each number fits in a byte.
pub simd fn get_bytes(edit reader: Reader, count: Size) -> List<u8> fails Corrupt {
  proved require count <= max_steps
  claim never panics
  claim if succeeds { result.size == count and reader.is_past(old reader) }
  claim if numbers_at(reader.bytes, old reader.position, count) is some((numbers, end))
      and every number in numbers { 0 <= number < 256 } {
    succeeds and result == numbers and reader.position == end
  }

  var bytes = List<u8>()
  while bytes.size < count {
    invariant bytes.size == count or (bytes.size < count and bytes.size % batch_size == 0)
    invariant if numbers_at(reader.bytes, old reader.position, count) is not none {
      numbers_at(reader.bytes, old reader.position, bytes.size) == (bytes, reader.position)
    }

    proof fewer_batches(
      reader.bytes,
      old reader.position,
      min(bytes.size + batch_size, count),
      count,
    )
    var batch: List<Number> = List.filled(min(count - bytes.size, batch_size), 0)
    get_batch(edit reader, edit batch)
    if batch.count(number => number >> 8 != 0) > 0 { fail Corrupt {} }
    bytes.append(batch.map(number => u8.wrap(number)))
  }

  bytes
}

// Returns how many of a number's digits are written as they are. It can't take fewer bits.
pub inline fn plain_digits(number: Number) -> Size {
  max(number.abs().bit_width() - leading_digits, 0)
}

pub spec fn least_bits(numbers: [Number]) -> Int {
  claim result >= 0

  numbers.sum(number => plain_digits(number))
}

fn is_sparse(size: Size, nonzero_count: Size) -> Bool { 2 * nonzero_count < size }

simd fn put_batch(edit writer: Writer, numbers: [Number]) {
  proved require numbers.size <= batch_size
  claim never panics
  claim writer.bit_count() >= old writer.bit_count() + least_bits(numbers)
  claim every data: List<u8> {
    if writer.begins(data) {
      (old writer).begins(data)
        and batch_at(data, old writer.bit_count(), numbers.size) == (numbers, writer.bit_count())
    }
  }

  var nonzero_count = 0
  for number in numbers { nonzero_count += Int(number != 0) }
  prove nonzero_count == numbers.count(number => number != 0)
  writer.put(nonzero_count, numbers.size.bit_width())
  if nonzero_count == 0 { return }
  if not is_sparse(numbers.size, nonzero_count) { return put_each(edit writer, numbers) }

  // Every position is stored, and those of zeros are written over, which takes no branch.
  var skips: List<Number> = List.filled(nonzero_count + 1, 0), found = 0
  for i, number in numbers {
    invariant found == numbers[..i].count(each => each != 0) and skips.size == nonzero_count + 1
    invariant every k in 0..found { 0 <= skips[k] < i }
    invariant are_nonzero_places(skips[..found], numbers[..i])
    invariant skips[..found].sum(at => plain_digits(numbers[at])) == least_bits(numbers[..i])

    prove found <= nonzero_count
    skips[found] = i
    found += Int(number != 0)
  }

  skips.truncate(nonzero_count)
  values = skips.map(i => numbers[i])
  prove least_bits(values) == least_bits(numbers)
  spec places = skips
  for i in reverse 1..skips.size {
    invariant skips.size == places.size
    invariant every k in 0..skips.size {
      skips[k] == places[k] - if k < i { 0 } else { place_after(places, k) }
    }

    skips[i] -= skips[i - 1] + 1
  }

  proof spreads_back(numbers, places, skips, values)
  put_each(edit writer, skips)
  put_each(edit writer, values)
}

fn get_batch(edit reader: Reader, edit numbers: [Number]) fails Corrupt {
  proved require numbers.size <= batch_size and every number in numbers { number == 0 }
  claim never panics
  claim if succeeds { reader.is_past(old reader) }
  claim if batch_at(reader.bytes, old reader.position, numbers.size) is some((batch, end)) {
    succeeds and numbers == batch and reader.position == end
  }

  nonzero_count = reader.get(numbers.size.bit_width())
  if nonzero_count == 0 { return }
  if not is_sparse(numbers.size, nonzero_count) { return get_each(edit reader, edit numbers) }

  var skips: List<Number> = List.filled(nonzero_count, 0), values = copy skips, at = 0
  get_each(edit reader, edit skips)
  get_each(edit reader, edit values)
  for i, skip in skips {
    invariant 0 <= at <= numbers.size and numbers[..at] == spread(skips, values, i)
    invariant every k in at..numbers.size { numbers[k] == 0 }

    proof spread_grows(skips, values, i + 1, skips.size)
    if not (0 <= skip < numbers.size - at) { fail Corrupt {} }
    numbers[at + skip] = values[i]
    at += skip + 1
  }
}

inline fn symbol_of(number: Number) -> Size {
  claim result < symbol_count

  plain = plain_digits(number)
  2 * ((plain << (leading_digits - 1)) + (number.abs() >> plain)) + Int(number < 0)
}

simd fn put_each(edit writer: Writer, numbers: [Number]) {
  proved require numbers.size <= batch_size
  claim never panics
  claim writer.bit_count() >= old writer.bit_count() + least_bits(numbers)
  claim every data: List<u8> {
    if writer.begins(data) {
      (old writer).begins(data)
        and each_at(data, old writer.bit_count(), numbers.size) == (numbers, writer.bit_count())
    }
  }

  var counts = [u32(0); symbol_count], highest = 0
  for i, number in numbers {
    invariant every k in 0..i {
      symbol_of(numbers[k]) <= highest and counts[symbol_of(numbers[k])] > 0
    }

    symbol = symbol_of(number)
    counts[symbol] += 1
    highest = max(highest, symbol)
  }

  code = Code.of(counts[..highest + 1])
  code.put(edit writer)
  var codewords = [Codeword { bits: 0, length: 0 }; symbol_count]
  code.fill_codewords(edit codewords)

  spec head = writer
  writer.make_room(numbers.size * (prefix_code.max_length + 30))
  for i, number in numbers {
    invariant writer.room() >= (numbers.size - i) * (prefix_code.max_length + 30)
    invariant every data: List<u8> {
      if writer.begins(data) {
        head.begins(data)
          and run_at(data, head.bit_count(), code.members, i) == (numbers[..i], writer.bit_count())
      }
    }

    invariant writer.bit_count() >= old writer.bit_count() + least_bits(numbers[..i])

    codeword = codewords[symbol_of(number)]
    plain = plain_digits(number)
    digits = u64(number.abs()) & ((u64(1) << plain) - 1)
    value = (u64(codeword.bits) << plain) | digits
    prove prefix_code.has_symbol(code.members, symbol_of(number))
    proof number_reads_back(writer.bit_count(), code.members, number, codeword, value)
    writer.put_in_room(value, codeword.length + plain)
  }
}

// What a codeword stands for: the number's least magnitude, and the digits that are added to it.
data Entry { least: u32, length: ShortLength, plain: PlainDigits, sign: Sign }
type PlainDigits = u8 where it < 32
type Sign = i8 where -1 <= it <= 1

fn Entry.of(symbol: Size, length: prefix_code.Length) -> Entry {
  claim result.stands_for(Member { symbol, length })

  plain = max((symbol >> leading_digits) - 1, 0)
  Entry {
    least: u32((symbol / 2 - (plain << (leading_digits - 1))) << plain),
    length: u8(length),
    plain: u8(plain),
    sign: if symbol % 2 == 0 { 1 } else { -1 },
  }
}

inline fn make_table(code: Code) -> List<Entry> {
  proved require code.is_valid(symbol_count)
  claim never panics
  claim is_table_of(result, code)

  var table = List.filled(1 << code.longest, Entry.of(0, 0))
  code.fill_table(edit table, (symbol, length) => Entry.of(symbol, length))
  prove every member in code.members { Entry.of(member.symbol, member.length).stands_for(member) }
  table
}

simd fn get_each(edit reader: Reader, edit numbers: [Number]) fails Corrupt {
  claim never panics
  claim if succeeds { reader.is_past(old reader) }
  claim if each_at(reader.bytes, old reader.position, numbers.size) is some((all, end)) {
    succeeds and numbers == all and reader.position == end
  }

  code = Code.get(edit reader, symbol_count)
  table = make_table(code)
  var position = reader.position
  for i, edit number in numbers {
    invariant if run_at(reader.bytes, reader.position, code.members, numbers.size) is not none {
      run_at(reader.bytes, reader.position, code.members, i) == (numbers[..i], position)
        and position <= 8 * reader.bytes.size
    }

    proof shorter_run(reader.bytes, reader.position, code.members, i + 1, numbers.size)
    word = bits.peek(reader.bytes, position)
    proof entry_decodes(reader.bytes, position, word, code, table)
    entry = table[bits.leading(word, code.longest)]
    magnitude = entry.least + bits.leading(word <<% entry.length, entry.plain)
    number = Number.of(entry.sign * magnitude) else fail Corrupt {}
    position += entry.length + entry.plain
  }

  reader.move_to(position)
}
