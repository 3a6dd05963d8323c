// What a file's words and cues stand for, a byte at a time.

part of subtitles

// The file so far, how many cues it has, and the number to count on from.
spec data Joined { file: List<u8>, done: Int, number: Int, is_in_mark: Bool = false }

spec fn joined(cues: [Cue], words: [u8]) -> Joined? {
  opaque

  claim if result is some(all) {
    0 <= all.done
      and 2 * all.done + Int(all.is_in_mark) <= words.size
      and words.size + 2 * (least_cue_size - 1) * all.done
        <= 2 * all.file.size + Int(all.is_in_mark)
  }

  byte = words.last() else return Joined { file: [], done: 0, number: 0 }
  before = try joined(cues, words[..words.size - 1])
  if not before.is_in_mark {
    return if byte == escape {
      Joined { ..before, is_in_mark: true }
    } else {
      Joined { ..before, file: before.file + [byte] }
    }
  }

  if byte == literal_escape {
    return Joined { ..before, file: before.file + [escape], is_in_mark: false }
  }

  layout = try Layout.from_byte(byte)
  above = before.file + number_text(layout.numbering, before.number)
  Joined {
    file: above + times_text(try cues.get(before.done), layout),
    done: before.done + 1,
    number: line_number(above) else before.number,
  }
}

spec fn escaped(plain: [u8]) -> [u8] {
  opaque

  claim if not plain.has(escape) { result == plain }

  byte = plain.last() else return []
  escaped(plain[..plain.size - 1]) + if byte == escape { [escape, literal_escape] } else { [byte] }
}

spec fn times_text(cue: Cue, layout: Layout) -> [u8] {
  opaque

  claim result.size >= least_cue_size

  time_text(cue.start, layout.start) + arrow.bytes + time_text(cue.end, layout.end)
}

spec fn number_text(numbering: Numbering, last: Int) -> [u8] {
  opaque

  if numbering is :unnumbered { [] } else { signed_decimal(last + 1) + numbering.line_end.bytes }
}

// The number that the last line ends with.
spec fn line_number(above: [u8]) -> Int? {
  opaque

  if above.last() != '\n' { return none }
  end = above.size - 1 - Int(above.get(above.size - 2) == '\r')
  tail = above[max(end - max_number_digits, 0)..end]
  first_digit = (tail.find_last_where(byte => not byte.is_digit()) else -1) + 1
  number = try tail[first_digit..].parse_digits(10)
  if 0 <= number < 1_000_000_000 { number } else { none }
}

// Its last `size` bytes haven't been copied, and are the number after `last`, if it has one.
spec fn is_numbered(
  above: [u8],
  copied: Int,
  last: Int,
  numbering: Numbering,
  size: Size,
  next: Int,
) -> Bool {
  0 <= copied <= above.size - size
    and above[above.size - size..] == number_text(numbering, last)
    and next == (line_number(above) else last)
}

proof fn has_no_number(file: [u8], end: Int) {
  claim if 3 <= end <= file.size and not file[end - 2 - Int(file[end - 2] == '\r')].is_digit() {
    line_number(file[..end]) is none
  }
}

proof fn has_number(above: [u8], numbering: Numbering, last: Int) {
  require 0 <= last < quick_numbers, numbering is not :unnumbered
  claim if above.last() is some(byte) and not byte.is_digit() {
    line_number(above + number_text(numbering, last)) == last + 1
  }

  spec (digits, all) = (signed_decimal(last + 1), above + number_text(numbering, last))
  spec end = above.size + digits.size
  if above.last() is some(byte) and not byte.is_digit() {
    spec tail = all[max(end - max_number_digits, 0)..end]
    prove tail[tail.size - digits.size..] == digits and tail[tail.size - digits.size - 1] == byte
  }
}

spec fn six_digits(number: Int) -> [u8] {
  [
    last_digit(number / 100_000),
    last_digit(number / 10_000),
    last_digit(number / 1000),
    last_digit(number / 100),
    last_digit(number / 10),
    last_digit(number),
  ]
}

spec fn digit_count(number: Int) -> Int {
  1
    + Int(number >= 10)
    + Int(number >= 100)
    + Int(number >= 1000)
    + Int(number >= 10_000)
    + Int(number >= 100_000)
}

proof fn is_shortened(number: Int) {
  require 0 < number <= quick_numbers
  claim signed_decimal(number) == six_digits(number)[6 - digit_count(number)..]

  claim every byte in signed_decimal(number) { byte.is_digit() }
}

proof fn drops_zeros(number: Int, padded: u64) {
  require 0 < number <= quick_numbers, bytes_of(padded) == six_digits(number) + [0, 0]

  spec zeros = min((padded & 0x0f0f_0f0f_0f0f).trailing_zeros() / 8, 5)
  claim bytes_of(padded >> (8 * zeros))[..6 - zeros] == signed_decimal(number)
  claim padded >> 48 == 0

  is_shortened(number)
  prove every k in 0..6 {
    (bytes_of(padded)[k] & 0xf == 0) == (six_digits(number)[k] == '0')
  } by {
    cases k
  }

  prove every k in 0..zeros { bytes_of(padded)[k] & 0xf == 0 } by { cases k }
  prove zeros == 5 or bytes_of(padded)[zeros] & 0xf != 0 by { cases zeros }
  prove zeros == 6 - digit_count(number) by { cases digit_count(number) }
  prove bytes_of(padded >> (8 * zeros))[..6 - zeros] == bytes_of(padded)[zeros..6] by {
    cases zeros
  }
}

proof fn ends_with_digits(word: u64, digits: u64, count: Int) {
  require 1 <= count <= 6, word >> (56 - 8 * count) == (digits <<% 8) | '\n'
  claim bytes_of(word)[7 - count] == '\n'
      and bytes_of(word)[8 - count..] == bytes_of(digits)[..count] by {
    cases count
  }
}

// The search has passed the tip of the last cue's arrow, and no line begins before that cue's end.
spec fn is_in_times(file: [u8], searched: Int, copied: Int) -> Bool {
  any tip in 0..min(searched, copied) {
    copied <= file.size and file[tip] == '>' and every k in tip..copied { file[k] != '\n' }
  }
}

// So cues don't overlap.
proof fn comes_after(
  file: [u8],
  searched: Int,
  copied: Size,
  line: Size,
  tip: Size,
  start: Timestamp,
  end: Timestamp,
) {
  require are_times_at(file, line, tip, start, end),
    searched <= tip,
    copied == 0 or is_in_times(file, searched, copied)
  claim copied <= line and is_in_times(file, tip + 1, tip + 2 + end.size)

  // This line has no tip before its own, so the last cue's tip is on an earlier line.
  prove every k in line..tip { file[k] != '>' } by {
    prove if k < tip - 3 {
      file[k] == start.text()[k - line]
    } else {
      file[k] == arrow.bytes[k - (tip - 3)]
    }
  }
}

proof fn adds_plain(cues: [Cue], words: [u8], plain: [u8]) {
  claim if joined(cues, words) is some(before) and not before.is_in_mark {
    joined(cues, words + escaped(plain)) == Joined { ..before, file: before.file + plain }
  }

  if plain.last() is some(byte) {
    adds_plain(cues, words, plain[..plain.size - 1])
    spec front = words + escaped(plain[..plain.size - 1])
    prove words + escaped(plain)
      == if byte == escape { front + [escape] + [literal_escape] } else { front + [byte] }
  }
}

proof fn more_cues(cues: [Cue], cue: Cue, words: [u8]) {
  claim joined(cues, words) is none or joined(cues + [cue], words) == joined(cues, words)

  if words.size > 0 { more_cues(cues, cue, words[..words.size - 1]) }
}

proof fn adds_cue(
  cues: [Cue],
  words: [u8],
  file: [u8],
  copied: Size,
  number: Int,
  line: Size,
  tip: Size,
  number_size: Size,
  layout: Layout,
  start: Timestamp,
  end: Timestamp,
) {
  require are_times_at(file, line, tip, start, end),
    layout.start == start.spelling,
    layout.end == end.spelling

  spec next = line_number(file[..line]) else number

  require is_numbered(file[..line], copied, number, layout.numbering, number_size, next)
  require joined(cues, words) == Joined { file: file[..copied], done: cues.size, number }

  spec (cue, plain) = (Cue { start: start.time, end: end.time }, file[copied..line - number_size])
  claim joined(cues + [cue], words + escaped(plain) + [escape, layout.to_byte()])
    == Joined { file: file[..tip + 2 + end.size], done: cues.size + 1, number: next }

  more_cues(cues, cue, words)
  adds_plain(cues + [cue], words, plain)
  prove file[..tip + 2 + end.size] == file[..line] + times_text(cue, layout)
}

proof fn up_to_mark(cues: [Cue], words: [u8], copied: Size, mark_at: Size) {
  require copied <= mark_at <= words.size, every k in copied..mark_at { words[k] != escape }
  require mark_at == words.size or words[mark_at] == escape

  spec before = joined(cues, words[..copied])
    else Joined { file: [], done: 0, number: 0, is_in_mark: true }

  require not before.is_in_mark

  spec after = Joined { ..before, file: before.file + words[copied..mark_at] }
  claim joined(cues, words[..mark_at]) == after
  claim mark_at == words.size
    or joined(cues, words[..mark_at + 1]) == Joined { ..after, is_in_mark: true }
  claim mark_at + 2 > words.size
    or joined(cues, words) is none
    or joined(cues, words[..mark_at + 2]) is not none

  adds_plain(cues, words[..copied], words[copied..mark_at])
}
