// How a batch of numbers is laid out, and why each part of it reads back.

part of numbers

spec fn batch_at(data: [u8], at: Int, size: Int) -> ([Int], Int)? {
  opaque

  claim if result is some((numbers, _)) { numbers.size == size }

  if not (0 <= size <= batch_size) { return none }
  (nonzero_count, next) = try field_at(data, at, size.bit_width())
  if nonzero_count == 0 { return (zeros(size), next) }
  if 2 * nonzero_count >= size { return each_at(data, next, size) }

  (skips, values_start) = try each_at(data, next, nonzero_count)
  (values, end) = try each_at(data, values_start, nonzero_count)
  numbers = spread(skips, values, nonzero_count)
  if numbers.size > size or skips.any(skip => skip < 0) { return none }
  (numbers + zeros(size - numbers.size), end)
}

spec fn zeros(count: Int) -> [Int] {
  decreases count
  claim result.size == max(count, 0) and every number in result { number == 0 }

  if count <= 0 { [] } else { zeros(count - 1) + [0] }
}

// The first `count` values, each after its skip's worth of zeros.
spec fn spread(skips: [Int], values: [Int], count: Int) -> [Int] {
  decreases count

  if count <= 0 { return [] }
  spread(skips, values, count - 1)
    + zeros(skips.get(count - 1) else 0)
    + [values.get(count - 1) else 0]
}

// A code, and then each number in that code.
spec fn each_at(data: [u8], at: Int, count: Int) -> ([Int], Int)? {
  opaque

  claim if result is some((numbers, _)) { numbers.size == max(count, 0) }

  (members, next) = try code_at(data, at, symbol_count)
  run_at(data, next, members, count)
}

spec fn run_at(data: [u8], at: Int, members: [Member], count: Int) -> ([Int], Int)? {
  decreases count
  claim if result is some((numbers, _)) { numbers.size == max(count, 0) }

  if count <= 0 { return ([], at) }
  (before, next) = try run_at(data, at, members, count - 1)
  (number, end) = try one_at(data, next, members)
  (before + [number], end)
}

spec fn one_at(data: [u8], at: Int, members: [Member]) -> (Int, Int)? {
  opaque

  claim if result is some((number, end)) { -(1 << 30) < number < 1 << 30 and end <= 8 * data.size }

  member = members[try member_at(data, at, members)]
  if member.symbol >= symbol_count { return none }
  (digits, end) = try field_at(data, at + member.length, plain_of(member.symbol))
  magnitude = least_of(member.symbol) + digits
  if magnitude >= 1 << 30 { return none }
  (if member.symbol % 2 == 0 { magnitude } else { -magnitude }, end)
}

spec fn plain_of(symbol: Int) -> Int { ((symbol >> leading_digits) - 1).clamp(0, 31) }

spec fn least_of(symbol: Int) -> Int {
  (symbol / 2 - (plain_of(symbol) << (leading_digits - 1))) << plain_of(symbol)
}

spec fn Entry.stands_for(self, member: Member) -> Bool {
  opaque

  @length == member.length
    and @plain == plain_of(member.symbol)
    and @least == least_of(member.symbol)
    and @sign == if member.symbol % 2 == 0 { 1 } else { -1 }
}

proof fn fewer_batches(data: [u8], at: Int, fewer: Int, count: Int) {
  require fewer == count or (0 <= fewer < count and fewer % batch_size == 0)
  decreases count
  claim if numbers_at(data, at, count) is some((all, _)) {
    numbers_at(data, at, fewer) is some((first, _)) and first == all[..first.size]
  }

  if fewer < count {
    fewer_batches(data, at, fewer, (count - 1) / batch_size * batch_size)
  }
}

proof fn shorter_run(data: [u8], at: Int, members: [Member], fewer: Int, count: Int) {
  require 0 <= fewer <= count
  decreases count
  claim run_at(data, at, members, count) is none or run_at(data, at, members, fewer) is not none

  if fewer < count { shorter_run(data, at, members, fewer, count - 1) }
}

proof fn spread_grows(skips: [Int], values: [Int], fewer: Int, count: Int) {
  require 0 <= fewer <= count
  decreases count
  claim spread(skips, values, fewer).size <= spread(skips, values, count).size

  if fewer < count { spread_grows(skips, values, fewer, count - 1) }
}

// Where the run of zeros before the kth place begins.
spec fn place_after(places: [Int], k: Int) -> Int {
  if 0 < k <= places.size { places[k - 1] + 1 } else { 0 }
}

// The places are in order, and the numbers at no other place are zero.
spec fn are_nonzero_places(places: [Int], numbers: [Int]) -> Bool {
  (every k, place in places { 0 <= place_after(places, k) <= place < numbers.size })
    and (every k, place in places {
      every i in place_after(places, k)..place { numbers[i] == 0 }
    })
    and every i in place_after(places, places.size)..numbers.size { numbers[i] == 0 }
}

proof fn spreads_back(numbers: [Int], places: [Int], skips: [Int], values: [Int]) {
  require are_nonzero_places(places, numbers), skips.size == places.size, values.size == places.size
  require every k, place in places {
    skips[k] == place - place_after(places, k) and values[k] == numbers[place]
  }

  spec front = spread(skips, values, places.size)
  claim front.size <= numbers.size and front + zeros(numbers.size - front.size) == numbers

  prove every count in 0..=places.size {
    spread(skips, values, count) == numbers[..place_after(places, count)]
  }
}

// A number's symbol has all of it but its plain digits.
proof fn symbol_keeps(number: Number) {
  spec (plain, symbol) = (plain_digits(number), symbol_of(number))
  claim symbol < symbol_count and plain_of(symbol) == plain and symbol % 2 == Int(number < 0)
  claim least_of(symbol) + number.abs() % (1 << plain) == number.abs()
}

proof fn number_reads_back(
  at: Int,
  members: [Member],
  number: Number,
  codeword: Codeword,
  value: u64,
) {
  spec plain = plain_digits(number)

  require any i, member in members {
    member.symbol == symbol_of(number) and codeword.is_of(members, i)
  }

  require codeword.bits >> codeword.length == 0
  require value == (u64(codeword.bits) << plain) | (u64(number.abs()) & ((u64(1) << plain) - 1))

  spec width = codeword.length + plain
  claim value >> width == 0
  claim every data: List<u8> {
    if at + width <= 8 * data.size and number_at(data, at, width) == value {
      one_at(data, at, members) == (number, at + width)
    }
  } by {
    bits.joins(data, at, codeword.length, plain)

    prove every i, member in members {
      if member.symbol == symbol_of(number) and codeword.is_of(members, i) {
        one_at(data, at, members) == (number, at + width)
      }
    } by {
      prefix_code.codeword_reads_back(data, at, members, i, codeword)
    }
  }

  symbol_keeps(number)
  prove value == (codeword.bits << plain) + number.abs() % (1 << plain)
}

spec fn is_table_of(table: [Entry], code: Code) -> Bool {
  table.size == 1 << code.longest and every i, member in code.members {
    every k in 0..table.size {
      if prefix_code.is_entry_of(k, table.size, code.members, i) { table[k].stands_for(member) }
    }
  }
}

proof fn entry_decodes(data: [u8], at: Int, word: u64, code: Code, table: [Entry]) {
  require stream.word_matches(word, data, at, 57),
    code.is_valid(symbol_count),
    is_table_of(table, code)

  spec entry = table[bits.leading(word, code.longest)]
  claim if one_at(data, at, code.members) is some((number, end)) {
    number == entry.sign * (entry.least + bits.leading(word <<% entry.length, entry.plain))
      and end == at + entry.length + entry.plain
  }

  if member_at(data, at, code.members) is some(i) {
    prefix_code.table_finds(data, at, code.members, i, code.longest)
    bits.leads(word, data, at, code.longest)
    prove entry.stands_for(code.members[i])
    stream.shift_matches(word, data, at, 57, entry.length)
    bits.leads(word <<% entry.length, data, at + entry.length, entry.plain)
  }
}
