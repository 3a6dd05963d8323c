import ./samples { timestamp }

fn times_in(file: [u8]) -> List<(Int, Int)> {
  separate(file).cues.map(cue => (Int(cue.start), Int(cue.end)))
}

fn round_trip(file: [u8]) -> List<u8> {
  parts = separate(file)
  join(parts.cues, parts.words)
}

test "SubRip's numbers and times become marks" {
  file = "1\r\n00:00:01,000 --> 01:02:03,456\r\nHi\r\n\r\n2\r\n00:00:00,500 --> 00:00:00,400\r\nHo"
  expect times_in(file) == [(1000, 3_723_456), (500, 400)]
  expect separate(file).words == concat([[1, 107], "\r\nHi\r\n\r\n", [1, 107], "\r\nHo"])
  expect round_trip(file) == file.bytes
}

test "WebVTT's header, names and settings stay among the words" {
  file = "WEBVTT\n\nintro\n59:59.999 --> 01:00:00.000 line:0\nHi\n"
  expect times_in(file) == [(3_599_999, 3_600_000)]
  expect separate(file).words == concat(["WEBVTT\n\nintro\n", [1, 4], " line:0\nHi\n"])
  expect round_trip(file) == file.bytes
}

test "counting goes on after a gap in the numbers" {
  times = "00:00:01,000 --> 00:00:02,000"
  file = "7\n{times}\n8\n{times}\n"
  expect separate(file).words == concat(["7\n", [1, 35], "\n", [1, 71], "\n"])
  expect round_trip(file) == file.bytes
}

test "times that wouldn't be spelled the same way again aren't cues" {
  start = each("00:60:00,000", "00:00:60,000", "100:00:00,000", "00:00:01,00", "0:0:01,000")
  file = "{start} --> 00:00:02,000\n"
  expect times_in(file) == []
  expect round_trip(file) == file.bytes
}

test "times are read and written as plain formatting gives them" (cue: Cue) {
  file = "{timestamp(cue.start)} --> {timestamp(cue.end)}"
  expect separate(file).cues == [cue]
  expect round_trip(file) == file.bytes
}

// Random bytes seldom look like subtitles, so files are also made from these pieces.
table Piece | text: Str {
  subrip    | "99:59:59,999 --> 00:00:00,000"
  webvtt    | "00:01.000 --> 1:00:02.003"
  time      | "00:00:01,000"
  an_arrow  | " --> "
  zero      | "0"
  one       | "1"
  first     | "1\n"
  second    | "2\r\n"
  nines     | "999999999\n"
  lf        | "\n"
  cr        | "\r"
  an_escape | "\u{1}"
  word      | "naïve"
}

test "any mix of subtitles' pieces comes back exactly" (pieces: List<Piece>) {
  file = pieces.map(piece => piece.text).join("")
  expect round_trip(file) == file.bytes
}

test "any bytes come back exactly" (file: List<u8>) { expect round_trip(file) == file }

test "marks that don't fit the cues are refused" {
  cue = Cue { start: 0, end: 1 }
  expect join([], [1, 0]) fails BadMarks {}
  expect join([cue], []) fails BadMarks {}
  expect join([cue], [1]) fails BadMarks {}
  expect join([cue], [1, 108]) fails BadMarks {}
}
