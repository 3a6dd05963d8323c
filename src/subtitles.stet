// Separates a SubRip or WebVTT file into its cues' times and its words, and joins them again.
//
// The words are the whole file, with a two-byte mark in place of each cue's number and times. The
// mark says how they were spelled. Whatever isn't recognized simply stays among the words, so any
// file comes back exactly, even if it isn't subtitles.

part proofs/subtitles
part proofs/timestamps

import masks
import ./bounds { least_cue_size }
import ./cue { Cue, Time }

// A mark is this byte, and then either a Layout or `literal_escape`.
const escape = u8(1)
const literal_escape = u8(0xff)

const arrow = " --> "
const arrow_bytes = arrow.bytes.load_le64_padded()
const zero_clock = "00:00:00".bytes.load_le64_padded()
const max_number_digits = 9

// The numbers up to this one are written and compared as one u64.
const quick_numbers = 999_999

// The most that a cue's number and times can take.
const max_cue_size = 41

// The cues are in the file's order, and the words have a mark for each.
pub data Subtitles { cues: List<Cue>, words: List<u8> }

// The words have a mark that means nothing, or more or fewer marks than there are cues.
pub data BadMarks {}

type HourDigits = Int where 0 <= it <= 2
type CueNumber = Int where 0 <= it < 1_000_000_000

// How a time is spelled: 01:02:03,456 in SubRip, and 01:02:03.456 or 02:03.456 in WebVTT.
data Spelling { hour_digits: HourDigits, has_comma: Bool }

// Whether the line above the times has the next cue number, and how that line ends.
table Numbering | line_end: Str {
  unnumbered    | ""
  with_lf       | "\n"
  with_crlf     | "\r\n"
}

data Layout { numbering: Numbering, start: Spelling, end: Spelling }

data Timestamp { time: Time, spelling: Spelling, size: Size }

// Text is searched and copied this many bytes at once, which is more than most cues have.
const window = 128

// The cues and the words stand for this file.
pub spec fn make_up(cues: [Cue], words: [u8], file: [u8]) -> Bool {
  opaque

  joined(cues, words) is some(all)
    and all.file == file
    and all.done == cues.size
    and not all.is_in_mark
}

// No file with this many cues and bytes of words is smaller.
pub fn least_file_size(cue_count: Size, words_size: Size) -> Int {
  cue_count * (least_cue_size - 1) + words_size.ceil_div(2)
}

pub simd fn separate(file: [u8]) -> Subtitles {
  claim never panics
  claim make_up(result.cues, result.words, file)
  claim 2 * result.cues.size <= result.words.size
    and least_file_size(result.cues.size, result.words.size) <= file.size

  has_escapes = file.has(escape)
  var words = List.filled(file.size * (1 + Int(has_escapes)) + window, u8(0)), at = 0
  var cues = List<Cue>(), copied = 0, searched = 0, number: CueNumber = 0
  cues.reserve(file.size / 64)
  while find_from(file, searched, '>') is some(tip) {
    invariant searched <= file.size and words.size == file.size * (1 + Int(has_escapes)) + window
    invariant at <= copied * (1 + Int(has_escapes))
    invariant 0 <= at <= words.size and 0 <= copied <= file.size and searched >= 0
    invariant joined(cues, words[..at]) == Joined { file: file[..copied], done: cues.size, number }
    invariant copied == 0 or (searched > 0 and is_in_times(file, searched, copied))

    spec (before, tried) = (words[..at], searched)
    searched = tip + 1
    (line, start, end) = times_around(file, tip) else continue
    proof comes_after(file, tried, copied, line, tip, start, end)
    (numbering, number_size, last_number) =
      quick_numbering(file, copied, line, number) else any_numbering(file, copied, line, number)
    at = put_plain(file, copied, line - number_size, has_escapes, edit words, at)
    layout = Layout { numbering, start: start.spelling, end: end.spelling }
    words.store_le16(at, u16(escape) | (u16(layout.to_byte()) << 8))
    at += 2
    proof adds_cue(cues, before, file, copied, number, line, tip, number_size, layout, start, end)
    prove words[..at]
      == before + escaped(file[copied..line - number_size]) + [escape, layout.to_byte()]
    cues.push(Cue { start: start.time, end: end.time })
    number = last_number
    copied = line + start.size + arrow.size + end.size
  }

  proof adds_plain(cues, words[..at], file[copied..])
  words.truncate(put_plain(file, copied, file.size, has_escapes, edit words, at))
  cues.shrink_to_fit()
  Subtitles { cues, words }
}

pub simd fn join(cues: [Cue], words: [u8]) -> List<u8> fails BadMarks {
  claim never panics
  claim every file: List<u8> {
    if make_up(cues, words, file) { succeeds and result == file }
  }

  if cues.size > words.size / 2 { fail BadMarks {} }
  var file = List.filled(words.size + cues.size * max_cue_size + window, u8(0)), at = 0
  var copied = 0, done = 0, number: CueNumber = 0
  loop {
    invariant 0 <= copied <= words.size and 0 <= done <= cues.size
    invariant 0 <= at <= copied + done * max_cue_size
    invariant file.size == words.size + cues.size * max_cue_size + window
    invariant joined(cues, words[..copied]) == Joined { file: file[..at], done, number }

    mark_at = find_from(words, copied, escape) else words.size
    proof up_to_mark(cues, words, copied, mark_at)
    at = put_plain(words, copied, mark_at, false, edit file, at)
    if mark_at == words.size { break }
    mark = words.get(mark_at + 1) else fail BadMarks {}
    copied = mark_at + 2
    if mark == literal_escape {
      file[at] = escape
      at += 1
      continue
    }

    layout = Layout.look_up(mark) else fail BadMarks {}
    cue = cues.get(done) else fail BadMarks {}
    done += 1
    (at, number) = put_cue(cue, layout, number, edit file, at)
  }

  if done != cues.size { fail BadMarks {} }
  file.truncate(at)
  file
}

inline fn find_from(bytes: [u8], from: Size, wanted: u8) -> Size? {
  claim if result is some(found) { from <= found < bytes.size and bytes[found] == wanted }
  claim every k in from..(result else bytes.size) { bytes[k] != wanted }

  var at = from
  while at + window <= bytes.size {
    invariant at >= from and every k in from..at { k < bytes.size and bytes[k] != wanted }

    part = bytes[at..at + window]
    first = masks.bitmask_x64(k => part[k] == wanted)
    second = masks.bitmask_x64(k => part[64 + k] == wanted)
    if first | second != 0 {
      return at + first.trailing_zeros() + Int(first == 0) * second.trailing_zeros()
    }

    at += window
  }

  at + try bytes[at..].find(wanted)
}

// Copies `source[from..to]` to `at`, and returns where it ends. It may write a window beyond that.
inline fn put_plain(
  source: [u8],
  from: Size,
  to: Size,
  has_escapes: Bool,
  edit target: [u8],
  at: Size,
) -> Size {
  proved require from <= to <= source.size
    and at + (to - from) * (1 + Int(has_escapes)) + window <= target.size
  claim result <= at + (to - from) * (1 + Int(has_escapes))
  claim has_escapes or result == at + to - from
  claim if from <= to and at <= target.size and (has_escapes or not source[from..to].has(escape)) {
    result <= target.size and target[..result] == (old target)[..at] + escaped(source[from..to])
  }

  if has_escapes { return at + put_escaped(source[from..to], edit target[at..]) }
  if to - from <= window and from + window <= source.size {
    target[at..at + window].copy_from(source[from..from + window])
  } else {
    target[at..at + to - from].copy_from(source[from..to])
  }

  at + to - from
}

// Returns how many bytes it wrote.
fn put_escaped(plain: [u8], edit words: [u8]) -> Size {
  proved require words.size >= 2 * plain.size + 2
  claim never panics
  claim result <= 2 * plain.size
  claim result <= words.size and words[..result] == escaped(plain)

  var at = 0
  for byte in plain {
    words.store_le16(at, u16(byte) | (u16(literal_escape) << 8))
    at += 1 + Int(byte == escape)
  }

  at
}

// Both of these look at the line before `line`. They return its numbering, how many bytes that
// takes, and the number to count on from. This one returns none unless the line is just the next
// number, or doesn't end with a digit.
inline fn quick_numbering(
  file: [u8],
  copied: Size,
  line: Size,
  number: CueNumber,
) -> (Numbering, Size, CueNumber)? {
  claim if result is some(found) and copied <= line <= file.size and file[line - 1] == '\n' {
    is_numbered(file[..line], copied, number, found.0, found.1, found.2)
  }

  if line < 10 or number >= quick_numbers { return none }
  is_crlf = file[line - 2] == '\r'
  before = file.load_le64(line - 9 - Int(is_crlf))
  proof has_no_number(file, line)
  if not u8(before >> 56).is_digit() { return (:unnumbered, 0, number) }

  (digits, count) = decimal(number + 1)
  size = count + 1 + Int(is_crlf)
  if before >> (56 - 8 * count) != (digits <<% 8) | '\n' or line - size < copied { return none }
  numbering: Numbering = if is_crlf { :with_crlf } else { :with_lf }
  proof ends_with_digits(before, digits, count)
  prove bytes_of(before) == file[line - 9 - Int(is_crlf)..line - 1 - Int(is_crlf)]
  prove if line <= file.size and file[line - 1] == '\n' {
    file[..line] == file[..line - size] + number_text(numbering, number)
  }

  proof has_number(file[..line - size], numbering, number)
  (numbering, size, number + 1)
}

fn any_numbering(
  file: [u8],
  copied: Size,
  line: Size,
  number: CueNumber,
) -> (Numbering, Size, CueNumber) {
  proved require copied <= line <= file.size
  claim never panics
  claim is_numbered(file[..line], copied, number, result.0, result.1, result.2)

  (numbering, size) = find_numbering(file[copied..line], number + 1)
  (numbering, size, last_line_number(file[..line]) else number)
}

// Returns where the cue's times end, and the number to count on from.
inline fn put_cue(
  cue: Cue,
  layout: Layout,
  number: CueNumber,
  edit file: [u8],
  at: Size,
) -> (Size, CueNumber) {
  proved require at + window <= file.size
  spec above = (old file)[..at] + number_text(layout.numbering, number)
  claim at <= result.0 <= at + max_cue_size
  claim file[..result.0] == above + times_text(cue, layout)
    and result.1 == (line_number(above) else number)

  (line, next) = put_number(layout.numbering, number, edit file, at)
  (line + put_times(cue, layout, edit file[line..line + 32]), next)
}

// Writes the next number at `at`, if the cue has one. Returns where it ends, and the number to
// count on from.
inline fn put_number(
  numbering: Numbering,
  number: CueNumber,
  edit file: [u8],
  at: Size,
) -> (Size, CueNumber) {
  claim at <= result.0 <= at + 12
  claim if at <= file.size {
    result.0 <= file.size
      and file[..result.0] == (old file)[..at] + number_text(numbering, number)
      and result.1 == (line_number(file[..result.0]) else number)
  }

  var end = at
  if numbering is :unnumbered {
    if at >= 3 and not file[at - 2 - Int(file[at - 2] == '\r')].is_digit() { return (at, number) }
  } else if number < quick_numbers and at > 0 and not file[at - 1].is_digit() {
    (digits, count) = decimal(number + 1)
    proof has_number(file[..at], numbering, number)
    file.store_le64(at, digits)
    file.store_le16(at + count, if numbering is :with_crlf { 0x0a0d } else { 0x0a })
    return (at + count + 1 + Int(numbering is :with_crlf), number + 1)
  } else {
    line = "{number + 1}{numbering.line_end}"
    end += line.size
    file[at..end].copy_from(line)
  }

  (end, last_line_number(file[..end]) else number)
}

// Returns a number's digits, with the first as the lowest byte, and how many there are.
inline fn decimal(number: Int) -> (u64, Size) {
  require 0 < number <= quick_numbers
  claim 1 <= result.1 <= 6 and bytes_of(result.0)[..result.1] == signed_decimal(number)
  claim result.0 >> (8 * result.1) == 0

  padded = u64(three_digits[number / 1000]) | (u64(three_digits[number % 1000]) << 24)
  zeros = min((padded & 0x0f0f_0f0f_0f0f).trailing_zeros() / 8, 5)
  proof table_has(number / 1000)
  proof table_has(number % 1000)
  prove bytes_of(padded) == six_digits(number) + [0, 0]
  proof drops_zeros(number, padded)
  (padded >> (8 * zeros), 6 - zeros)
}

// The digits of 000 to 999, with the first as the lowest byte.
const three_digits: List<u32> =
  List.filled_by(1000, n => u32(n.zero_pad(3).bytes.load_le64_padded()))

// Looks for a last line with the expected number, and also returns how many bytes it takes.
fn find_numbering(above: [u8], expected: Int) -> (Numbering, Size) {
  numbering: Numbering = if above.ends_with("\r\n") { :with_crlf } else { :with_lf }
  line = "{expected}{numbering.line_end}"
  if above.ends_with(line) { (numbering, line.size) } else { (:unnumbered, 0) }
}

// Returns the number at the end of the last line. Counting goes on from there, so a gap in a file's
// numbers only leaves one of them among the words.
fn last_line_number(above: [u8]) -> CueNumber? {
  claim result == line_number(above)

  line = try above.strip_suffix("\n")
  tail = (line.strip_suffix("\r") else line).last_items(max_number_digits)
  first_digit = if tail.find_last_where(byte => not byte.is_digit()) is some(at) {
    at + 1
  } else {
    0
  }

  CueNumber.of(try tail[first_digit..].parse_digits(10))
}

// Reads "START --> END" at the beginning of a line, given the arrow's tip. Anything may follow.
// Also returns where the line begins.
inline fn times_around(file: [u8], tip: Size) -> (Size, Timestamp, Timestamp)? {
  proved require tip < file.size
  claim if result is some((line, start, end)) { are_times_at(file, line, tip, start, end) }

  // Nearly every line has two digits for both of its hours.
  if file.slice(tip - 16, tip + 14) is some(usual)
      and usual[0] == '\n'
      and usual.load_le64(13) & 0xff_ffff_ffff == arrow_bytes
      and parse_time(usual.load_le64(1), usual.load_le32(9), 2) is some(start)
      and parse_time(usual.load_le64(18), usual.load_le32(26), 2) is some(end) {
    return (tip - 15, start, end)
  }

  any_times_around(file, tip)
}

fn any_times_around(file: [u8], tip: Size) -> (Size, Timestamp, Timestamp)? {
  proved require tip < file.size
  claim never panics
  claim if result is some((line, start, end)) { are_times_at(file, line, tip, start, end) }

  if tip < 3 or file.le32(tip - 3) != u32.wrap(arrow_bytes) or file.get(tip + 1) != ' ' {
    return none
  }

  end = try read_time(file, tip + 2)
  for size in [12, 9, 11] {
    line = tip - 3 - size
    if line < 0 or (line > 0 and file[line - 1] != '\n') { continue }
    if read_time(file, line) is some(start) and start.size == size { return (line, start, end) }
  }

  none
}

inline fn read_time(file: [u8], at: Size) -> Timestamp? {
  claim if result is some(time) {
    at + time.size <= file.size and file[at..at + time.size] == time.text()
  }

  if at + 9 > file.size { return none }
  first = file.load_le64(at)

  // Hours that aren't spelled are filled in.
  if u8.wrap(first >> 8) == ':' {
    parse_time((first <<% 8) | '0', try file.le32(at + 7), 1)
  } else if u8.wrap(first >> 40) == ':' {
    parse_time(first, try file.le32(at + 8), 2)
  } else {
    parse_time((first <<% 24) | (zero_clock & 0xff_ffff), try file.le32(at + 5), 0)
  }
}

// Takes HH:MM:SS and then ,mmm or .mmm, each with its first byte lowest.
inline fn parse_time(clock: u64, fraction: u32, hour_digits: HourDigits) -> Timestamp? {
  // Only a time that would be spelled just the same way again is taken for one.
  claim if result is some(parsed) {
    bytes_of(clock) == clock_text(parsed.time)
      and bytes_of(fraction)[..4] == fraction_text(parsed.time, parsed.spelling.has_comma)
      and parsed.spelling.hour_digits == hour_digits
      and parsed.size == clock_size(hour_digits) + 4
  }

  has_comma = u8.wrap(fraction) == ','
  digits = clock ^ zero_clock
  millis = (fraction ^ 0x3030_3000) >> 8

  // What's added to each byte sets its highest bit if it's above the greatest digit allowed there.
  // 00:75 would come back as 01:15, so it's left among the words.
  excess = digits | (digits +% 0x767a_7f76_7a7f_7676) | u64(millis | (millis +% 0x76_7676))
  if excess & 0x8080_8080_8080_8080 != 0 or not (has_comma or u8.wrap(fraction) == '.') {
    return none
  }

  pairs = digits *% 10 +% (digits >> 8)
  seconds = (Int(pairs & 0xff) * 60 + Int((pairs >> 24) & 0xff)) * 60 + Int((pairs >> 48) & 0xff)
  thousandths = Int(millis & 0xf) * 100 + Int((millis >> 8) & 0xf) * 10 + Int((millis >> 16) & 0xf)
  proof clock_digits(clock)
  proof fraction_digits(fraction)
  proof spelled_back(bytes_of(clock), bytes_of(fraction)[..4], seconds * 1000 + thousandths)
  Timestamp {
    time: i32(seconds * 1000 + thousandths),
    spelling: Spelling { hour_digits, has_comma },
    size: clock_size(hour_digits) + 4,
  }
}

// Both of these return how many bytes they take.
inline fn put_times(cue: Cue, layout: Layout, edit text: [u8]) -> Size {
  require text.size == 32
  claim result <= 29 and text[..result] == times_text(cue, layout)

  start_size = put_time(cue.start, layout.start, edit text[..12])
  text.store_le64(start_size, arrow_bytes)
  end_at = start_size + arrow.size
  end_at + put_time(cue.end, layout.end, edit text[end_at..end_at + 12])
}

inline fn put_time(time: Time, spelling: Spelling, edit text: [u8]) -> Size {
  require text.size == 12
  claim result <= 12 and text[..result] == time_text(time, spelling)

  (seconds, minutes, hours) = (time / 1000, time / 60_000, time / 3_600_000)
  clock = u64(three_digits[hours] >> 8)
    | (u64(three_digits[minutes - 60 * hours]) << 16)
    | (u64(three_digits[seconds - 60 * minutes]) << 40)
    | zero_clock
  proof table_has(hours)
  proof table_has(minutes - 60 * hours)
  proof table_has(seconds - 60 * minutes)
  proof table_has(time - 1000 * seconds)
  prove bytes_of(clock) == clock_text(time)
  size = clock_size(spelling.hour_digits)
  text.store_le64(0, clock >> (64 - 8 * size))
  mark: u32 = if spelling.has_comma { ',' } else { '.' }
  text.store_le32(size, mark | (three_digits[time - 1000 * seconds] << 8))
  size + 4
}

inline fn clock_size(hour_digits: HourDigits) -> Size {
  if hour_digits == 0 { 5 } else { 6 + hour_digits }
}

const layouts: List<Layout> =
  List.filled_by(256, byte => u8(byte)).filter_map(byte => Layout.from_byte(byte))

inline fn Layout.look_up(byte: u8) -> Layout? {
  claim result == Layout.from_byte(byte)

  layouts.get(byte)
}

fn Layout.to_byte(self) -> u8 {
  // Every layout reads back, and none is taken for a literal escape.
  claim Layout.from_byte(result) == self and result != literal_escape

  u8((Int(@numbering) * 6 + @start.index()) * 6 + @end.index())
}

fn Layout.from_byte(byte: u8) -> Layout? {
  Layout {
    numbering: try Numbering.all.get(byte / 36),
    start: Spelling.at(byte / 6 % 6),
    end: Spelling.at(byte % 6),
  }
}

fn Spelling.index(self) -> Int { @hour_digits * 2 + Int(@has_comma) }

fn Spelling.at(index: Int) -> Spelling {
  require 0 <= index < 6

  Spelling { hour_digits: index / 2, has_comma: index % 2 == 1 }
}
