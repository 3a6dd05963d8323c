import ./samples { timestamp }

fn times_in(file: [u8]) -> List<(Int, Int)> {
  separate(file).cues.map(cue => (Int(cue.start), Int(cue.end)))
}

fn round_trip(file: [u8]) -> List<u8> {
  parts = separate(file)
  expect parts == plain_separate(file)
  join(parts.cues, parts.words)
}

test "SubRip's numbers and times become marks" {
  file = "1\r\n00:00:01,000 --> 01:02:03,456\r\nHi\r\n\r\n2\r\n00:00:00,500 --> 00:00:00,400\r\nHo"
  expect times_in(file) == [(1000, 3_723_456), (500, 400)]
  expect separate(file).words == concat([[1, 107], "\r\nHi\r\n\r\n", [1, 107], "\r\nHo"])
  expect round_trip(file) == file.bytes
}

test "WebVTT's header, names and settings stay among the words" {
  file = "WEBVTT\n\nintro\n59:59.999 --> 01:00:00.000 line:0\nHi\n"
  expect times_in(file) == [(3_599_999, 3_600_000)]
  expect separate(file).words == concat(["WEBVTT\n\nintro\n", [1, 4], " line:0\nHi\n"])
  expect round_trip(file) == file.bytes
}

test "counting goes on after a gap in the numbers" {
  times = "00:00:01,000 --> 00:00:02,000"
  file = "7\n{times}\n8\n{times}\n"
  expect separate(file).words == concat(["7\n", [1, 35], "\n", [1, 71], "\n"])
  expect round_trip(file) == file.bytes
}

test "times that wouldn't be spelled the same way again aren't cues" {
  start = each("00:60:00,000", "00:00:60,000", "100:00:00,000", "00:00:01,00", "0:0:01,000")
  file = "{start} --> 00:00:02,000\n"
  expect times_in(file) == []
  expect round_trip(file) == file.bytes
}

test "times are read and written as plain formatting gives them" (cue: Cue) {
  file = "{timestamp(cue.start)} --> {timestamp(cue.end)}"
  expect separate(file).cues == [cue]
  expect round_trip(file) == file.bytes
}

// Random bytes seldom look like subtitles, so files are also made from these pieces.
table Piece | text: Str {
  subrip    | "99:59:59,999 --> 00:00:00,000"
  webvtt    | "00:01.000 --> 1:00:02.003"
  time      | "00:00:01,000"
  an_arrow  | " --> "
  zero      | "0"
  one       | "1"
  first     | "1\n"
  second    | "2\r\n"
  nines     | "999999999\n"
  lf        | "\n"
  cr        | "\r"
  an_escape | "\u{1}"
  word      | "naïve"
  blank     | "\n\n"
  third     | "3\n"
  million   | "\n999999\n"
  colon     | ":"
  long_line | "This line is so long that two of them don't fit in the window that's searched.\n"
}

test "any mix of subtitles' pieces comes back exactly" (pieces: List<Piece>) {
  file = pieces.map(piece => piece.text).join("")
  expect round_trip(file) == file.bytes
}

test "any bytes come back exactly" (file: List<u8>) { expect round_trip(file) == file }

test "marks that don't fit the cues are refused" {
  cue = Cue { start: 0, end: 1 }
  expect join([], [1, 0]) fails BadMarks {}
  expect join([cue], []) fails BadMarks {}
  expect join([cue], [1]) fails BadMarks {}
  expect join([cue], [1, 108]) fails BadMarks {}
}

test "changing any byte of a cue does just what it does in the plain version" {
  times =
    each("00:59:09,990 --> 10:00:59,009", "59:09.990 --> 1:00:59.009", "1:09:50,900 --> 00:00.000")
  cue = "8\n{times}\nHi\n\n"
  file = concat([cue, "9\r\n{times}\n\n10\n{times}"])
  for at in cue.size - 2..file.size {
    for byte in concat(["\n ,/0569:>", [0, 0xb0]]) {
      var changed = copy file
      changed[at] = byte
      expect round_trip(changed) == changed
    }
  }
}

test "numbers of every length are counted" {
  first = 10.pow(each(1..=9)) - 3
  times = "00:00:01,000 --> 00:00:02,000"
  file = List.filled_by(5, i => "{first + i}\n{times}\nHi\n\n").join("")
  expect round_trip(file) == file.bytes
}

test "any marks are joined as in the plain version" (parts: List<(Piece, u8, Cue)>) {
  words = parts.flat_map(((piece, mark, _)) => {
    concat([piece.text.replace("\u{1}", ""), [escape, mark % 108]])
  })

  cues = parts.map(part => part.2)
  expect join(cues, words) == plain_join(cues, words)
}

// The plain versions, which go a line and a digit at a time.

fn plain_separate(file: [u8]) -> Subtitles {
  var cues = List<Cue>(), words = List<u8>()
  var copied = 0, line = 0, number: CueNumber = 0
  while line < file.size {
    if read_times(file[line..]) is some((start, end)) {
      (numbering, number_size) = find_numbering(file[copied..line], number + 1)
      plain_put_escaped(file[copied..line - number_size], edit words)
      layout = Layout { numbering, start: start.spelling, end: end.spelling }
      words.extend([escape, layout.to_byte()])
      cues.push(Cue { start: start.time, end: end.time })
      number = last_line_number(file[..line]) else number
      copied = line + start.size + arrow.size + end.size
    }

    line += file[line..].find_or_end('\n') + 1
  }

  plain_put_escaped(file[copied..], edit words)
  Subtitles { cues, words }
}

fn plain_join(cues: [Cue], words: [u8]) -> List<u8> fails BadMarks {
  var file = List<u8>(), rest = words, cues_left = cues, number: CueNumber = 0
  loop {
    (plain, after) = rest.cut(escape)
    file.extend(plain)
    marked = after else break
    mark = marked.first() else fail BadMarks {}
    rest = marked[1..]
    if mark == literal_escape {
      file.push(escape)
      continue
    }

    layout = Layout.from_byte(mark) else fail BadMarks {}
    cue = cues_left.first() else fail BadMarks {}
    cues_left = cues_left[1..]
    if layout.numbering is not :unnumbered {
      file.extend("{number + 1}{layout.numbering.line_end}")
    }

    number = last_line_number(file) else number
    plain_put_time(cue.start, layout.start, edit file)
    file.extend(arrow)
    plain_put_time(cue.end, layout.end, edit file)
  }

  if not cues_left.is_empty() { fail BadMarks {} }
  file
}

fn plain_put_escaped(plain: [u8], edit words: List<u8>) {
  var rest = plain
  loop {
    (before, after) = rest.cut(escape)
    words.extend(before)
    rest = after else return
    words.extend([escape, literal_escape])
  }
}

// Reads "START --> END" at the beginning of a line. Anything may follow.
fn read_times(line: [u8]) -> (Timestamp, Timestamp)? {
  start = try plain_read_time(line)
  end = try plain_read_time(try line[start.size..].strip_prefix(arrow))
  (start, end)
}

fn plain_read_time(text: [u8]) -> Timestamp? {
  if text.size < 9 or not text[0].is_digit() { return none }
  hour_digits: HourDigits = if text[1] == ':' { 1 } else if text[5] == ':' { 2 } else { 0 }
  var hours = 0, at = 0
  if hour_digits > 0 {
    if text[hour_digits] != ':' { return none }
    hours = try text[..hour_digits].parse_digits(10)
    at = hour_digits + 1
  }

  clock = try text.slice(at, at + 9)
  if clock[2] != ':' or clock[5] is not ',' | '.' { return none }
  minutes = try clock[..2].parse_digits(10)
  seconds = try clock[3..5].parse_digits(10)
  millis = try clock[6..].parse_digits(10)

  // 00:75 would come back as 01:15, so it's left among the words.
  if minutes > 59 or seconds > 59 { return none }
  Timestamp {
    time: i32(((hours * 60 + minutes) * 60 + seconds) * 1000 + millis),
    spelling: Spelling { hour_digits, has_comma: clock[5] == ',' },
    size: at + 9,
  }
}

fn plain_put_time(time: Time, spelling: Spelling, edit file: List<u8>) {
  seconds = time / 1000
  if spelling.hour_digits == 2 { file.push(digit(seconds / 36_000)) }
  if spelling.hour_digits > 0 { file.extend([digit(seconds / 3600), ':']) }
  file.extend([digit(seconds / 600 % 6), digit(seconds / 60), ':'])
  file.extend([digit(seconds / 10 % 6), digit(seconds)])
  file.push(if spelling.has_comma { ',' } else { '.' })
  file.extend([digit(time / 100), digit(time / 10), digit(time)])
}

// Returns the last decimal digit.
fn digit(number: Size) -> u8 { '0' + u8(number % 10) }
