// How a time is spelled.

part of subtitles

// The lowest comes first.
spec fn bytes_of(word: u64) -> [u8] {
  [
    u8.wrap(word),
    u8.wrap(word >> 8),
    u8.wrap(word >> 16),
    u8.wrap(word >> 24),
    u8.wrap(word >> 32),
    u8.wrap(word >> 40),
    u8.wrap(word >> 48),
    u8.wrap(word >> 56),
  ]
}

spec fn last_digit(number: Int) -> u8 { u8('0' + number.abs() % 10) }

spec fn clock_text(time: Int) -> [u8] {
  claim result.size == 8

  (hours, minutes, seconds) = (time / 3_600_000, time / 60_000 % 60, time / 1000 % 60)
  [
    last_digit(hours / 10),
    last_digit(hours),
    ':',
    last_digit(minutes / 10),
    last_digit(minutes),
    ':',
    last_digit(seconds / 10),
    last_digit(seconds),
  ]
}

spec fn fraction_text(time: Int, has_comma: Bool) -> [u8] {
  millis = time % 1000
  [
    if has_comma { ',' } else { '.' },
    last_digit(millis / 100),
    last_digit(millis / 10),
    last_digit(millis),
  ]
}

spec fn time_text(time: Int, spelling: Spelling) -> [u8] {
  claim result.size == clock_size(spelling.hour_digits) + 4
  claim every byte in result { byte != '\n' and byte != '>' }

  clock_text(time)[8 - clock_size(spelling.hour_digits)..] + fraction_text(time, spelling.has_comma)
}

spec fn Timestamp.text(self) -> [u8] { time_text(@time, @spelling) }

// A line begins with these two times, and the tip of the arrow between them is at `tip`.
spec fn are_times_at(file: [u8], line: Size, tip: Size, start: Timestamp, end: Timestamp) -> Bool {
  tip == line + start.size + 3
    and tip + 2 + end.size <= file.size
    and (line == 0 or file[line - 1] == '\n')
    and file[line..tip - 3] == start.text()
    and file[tip - 3..tip + 2] == arrow.bytes
    and file[tip + 2..tip + 2 + end.size] == end.text()
}

spec fn is_clock(text: [u8]) -> Bool {
  text.size == 8
    and text[2] == ':'
    and text[5] == ':'
    and '0' <= text[0] <= '9'
    and '0' <= text[1] <= '9'
    and '0' <= text[3] <= '5'
    and '0' <= text[4] <= '9'
    and '0' <= text[6] <= '5'
    and '0' <= text[7] <= '9'
}

spec fn two_digits(text: [u8], at: Int) -> Int {
  10 * (text.get(at) else 0) + (text.get(at + 1) else 0) - 11 * '0'
}

proof fn clock_digits(clock: u64) {
  spec (digits, text) = (clock ^ zero_clock, bytes_of(clock))
  spec pairs = digits *% 10 +% (digits >> 8)

  require (digits | (digits +% 0x767a_7f76_7a7f_7676) | 0) & 0x8080_8080_8080_8080 == 0

  claim is_clock(text)
  claim pairs & 0xff == two_digits(text, 0)
    and (pairs >> 24) & 0xff == two_digits(text, 3)
    and (pairs >> 48) & 0xff == two_digits(text, 6)

  spec values = bytes_of(digits)
  prove is_clock(text)
  prove digits == digits & 0x0f07_000f_0700_0f0f
  prove every k in 0..8 {
    values[k] == text[k] - if k % 3 == 2 { ':' } else { '0' }
  } by {
    cases k
  }

  pairs_add_up(digits)
}

proof fn pairs_add_up(word: u64) {
  spec digits = word & 0x0f07_000f_0700_0f0f
  spec (pairs, values) = (digits *% 10 +% (digits >> 8), bytes_of(digits))
  claim pairs & 0xff == 10 * values[0] + values[1]
  claim (pairs >> 24) & 0xff == 10 * values[3] + values[4]
  claim (pairs >> 48) & 0xff == 10 * values[6] + values[7]
}

proof fn fraction_digits(fraction: u32) {
  spec (millis, text) = ((fraction ^ 0x3030_3000) >> 8, bytes_of(fraction))

  require (millis | (millis +% 0x76_7676)) & 0x8080_8080 == 0

  claim '0' <= text[1] <= '9' and '0' <= text[2] <= '9' and '0' <= text[3] <= '9'
  claim millis & 0xf == text[1] - '0'
    and (millis >> 8) & 0xf == text[2] - '0'
    and (millis >> 16) & 0xf == text[3] - '0'
}

proof fn spelled_back(clock: [u8], fraction: [u8], time: Int) {
  require is_clock(clock), fraction.size == 4, fraction[0] == ',' or fraction[0] == '.'
  require '0' <= fraction[1] <= '9' and '0' <= fraction[2] <= '9' and '0' <= fraction[3] <= '9'
  require time
    == ((two_digits(clock, 0) * 60 + two_digits(clock, 3)) * 60 + two_digits(clock, 6)) * 1000
      + 10 * two_digits(fraction, 1)
      + fraction[3]
      - '0'
  claim clock == clock_text(time) and fraction == fraction_text(time, fraction[0] == ',')
}

// The build works this out.
const table_is_right: Bool = is_right(three_digits)

fn is_right(table: [u32]) -> Bool {
  table.size == 1000
    and List
      .filled_by(
        1000,
        n => table[n] == 0x30_3030 + n / 100 + 256 * (n / 10 % 10) + 65536 * (n % 10),
      )
      .all(ok => ok)
}

proof fn table_has(number: Int) {
  require 0 <= number < 1000
  claim bytes_of(three_digits[number])
    == [last_digit(number / 100), last_digit(number / 10), last_digit(number), 0, 0, 0, 0, 0]

  prove table_is_right
  prove three_digits[number]
    == 0x30_3030 + number / 100 + 256 * (number / 10 % 10) + 65536 * (number % 10)
}
