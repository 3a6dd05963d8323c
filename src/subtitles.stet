// Separates a SubRip or WebVTT file into its cues' times and its words, and joins them again.
//
// The words are the whole file, with a two-byte mark in place of each cue's number and times. The
// mark says how they were spelled. Whatever isn't recognized simply stays among the words, so any
// file comes back exactly, even if it isn't subtitles.

import ./cue { Cue, Time }

// A mark is this byte, and then either a Layout or `literal_escape`.
const escape = u8(1)
const literal_escape = u8(0xff)

const arrow = " --> "
const max_number_digits = 9

// The cues are in the file's order, and the words have a mark for each.
pub data Subtitles { cues: List<Cue>, words: List<u8> }

// The words have a mark that means nothing, or more or fewer marks than there are cues.
pub data BadMarks {}

type HourDigits = Int where 0 <= it <= 2
type CueNumber = Int where 0 <= it < 1_000_000_000

// How a time is spelled: 01:02:03,456 in SubRip, and 01:02:03.456 or 02:03.456 in WebVTT.
data Spelling { hour_digits: HourDigits, has_comma: Bool }

// Whether the line above the times has the next cue number, and how that line ends.
table Numbering | line_end: Str {
  unnumbered    | ""
  with_lf       | "\n"
  with_crlf     | "\r\n"
}

data Layout { numbering: Numbering, start: Spelling, end: Spelling }

data Timestamp { time: Time, spelling: Spelling, size: Size }

pub fn separate(file: [u8]) -> Subtitles {
  var cues = List<Cue>(), words = List<u8>()
  var copied = 0, line = 0, number: CueNumber = 0
  while line < file.size {
    if read_times(file[line..]) is some((start, end)) {
      (numbering, number_size) = find_numbering(file[copied..line], number + 1)
      put_escaped(file[copied..line - number_size], edit words)
      layout = Layout { numbering, start: start.spelling, end: end.spelling }
      words.extend([escape, layout.to_byte()])
      cues.push(Cue { start: start.time, end: end.time })
      number = last_line_number(file[..line]) else number
      copied = line + start.size + arrow.size + end.size
    }

    line += file[line..].find_or_end('\n') + 1
  }

  put_escaped(file[copied..], edit words)
  Subtitles { cues, words }
}

pub fn join(cues: [Cue], words: [u8]) -> List<u8> fails BadMarks {
  var file = List<u8>(), rest = words, cues_left = cues, number: CueNumber = 0
  loop {
    (plain, after) = rest.cut(escape)
    file.extend(plain)
    marked = after else break
    mark = marked.first() else fail BadMarks {}
    rest = marked[1..]
    if mark == literal_escape {
      file.push(escape)
      continue
    }

    layout = Layout.from_byte(mark) else fail BadMarks {}
    cue = cues_left.first() else fail BadMarks {}
    cues_left = cues_left[1..]
    if layout.numbering is not :unnumbered {
      file.extend("{number + 1}{layout.numbering.line_end}")
    }

    number = last_line_number(file) else number
    put_time(cue.start, layout.start, edit file)
    file.extend(arrow)
    put_time(cue.end, layout.end, edit file)
  }

  if not cues_left.is_empty() { fail BadMarks {} }
  file
}

fn put_escaped(plain: [u8], edit words: List<u8>) {
  var rest = plain
  loop {
    (before, after) = rest.cut(escape)
    words.extend(before)
    rest = after else return
    words.extend([escape, literal_escape])
  }
}

// Looks for a last line with the expected number, and also returns how many bytes it takes.
fn find_numbering(above: [u8], expected: Int) -> (Numbering, Size) {
  numbering: Numbering = if above.ends_with("\r\n") { :with_crlf } else { :with_lf }
  line = "{expected}{numbering.line_end}"
  if above.ends_with(line) { (numbering, line.size) } else { (:unnumbered, 0) }
}

// Returns the number at the end of the last line. Counting goes on from there, so a gap in a file's
// numbers only leaves one of them among the words.
fn last_line_number(above: [u8]) -> CueNumber? {
  line = try above.strip_suffix("\n")
  tail = (line.strip_suffix("\r") else line).last_items(max_number_digits)
  first_digit = if tail.find_last_where(byte => not byte.is_digit()) is some(at) {
    at + 1
  } else {
    0
  }

  CueNumber.of(try tail[first_digit..].parse_digits(10))
}

// Reads "START --> END" at the beginning of a line. Anything may follow.
fn read_times(line: [u8]) -> (Timestamp, Timestamp)? {
  start = try read_time(line)
  end = try read_time(try line[start.size..].strip_prefix(arrow))
  (start, end)
}

fn read_time(text: [u8]) -> Timestamp? {
  claim if result is some(timestamp) { timestamp.size <= text.size }

  if text.size < 9 or not text[0].is_digit() { return none }
  hour_digits: HourDigits = if text[1] == ':' { 1 } else if text[5] == ':' { 2 } else { 0 }
  var hours = 0, at = 0
  if hour_digits > 0 {
    if text[hour_digits] != ':' { return none }
    hours = try text[..hour_digits].parse_digits(10)
    at = hour_digits + 1
  }

  clock = try text.slice(at, at + 9)
  if clock[2] != ':' or clock[5] is not ',' | '.' { return none }
  minutes = try clock[..2].parse_digits(10)
  seconds = try clock[3..5].parse_digits(10)
  millis = try clock[6..].parse_digits(10)

  // 00:75 would come back as 01:15, so it's left among the words.
  if minutes > 59 or seconds > 59 { return none }
  Timestamp {
    time: ((hours * 60 + minutes) * 60 + seconds) * 1000 + millis,
    spelling: Spelling { hour_digits, has_comma: clock[5] == ',' },
    size: at + 9,
  }
}

fn put_time(time: Time, spelling: Spelling, edit file: List<u8>) {
  seconds = time / 1000
  if spelling.hour_digits == 2 { file.push(digit(seconds / 36_000)) }
  if spelling.hour_digits > 0 { file.extend([digit(seconds / 3600), ':']) }
  file.extend([digit(seconds / 600 % 6), digit(seconds / 60), ':'])
  file.extend([digit(seconds / 10 % 6), digit(seconds)])
  file.push(if spelling.has_comma { ',' } else { '.' })
  file.extend([digit(time / 100), digit(time / 10), digit(time)])
}

// Returns the last decimal digit.
fn digit(number: Size) -> u8 { '0' + u8(number % 10) }

fn Layout.to_byte(self) -> u8 {
  // Every layout reads back, and none is taken for a literal escape.
  claim Layout.from_byte(result) == self and result != literal_escape

  u8((Int(@numbering) * 6 + @start.index()) * 6 + @end.index())
}

fn Layout.from_byte(byte: u8) -> Layout? {
  Layout {
    numbering: try Numbering.all.get(byte / 36),
    start: Spelling.at(byte / 6 % 6),
    end: Spelling.at(byte % 6),
  }
}

fn Spelling.index(self) -> Int { @hour_digits * 2 + Int(@has_comma) }

fn Spelling.at(index: Int) -> Spelling {
  require 0 <= index < 6

  Spelling { hour_digits: index / 2, has_comma: index % 2 == 1 }
}
