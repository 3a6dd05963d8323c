// Streams of bits, with the highest bit of each byte first.

part proofs/bits

import cursor/bits as stream { bit_at, number_at, word_matches }

// The bytes aren't anything that an encoder wrote.
pub data Corrupt {}

// How many bits can be written or read at once.
pub const max_width = 56
pub type Width = Int where 0 <= it <= max_width

// The greatest size that can be written or read. No list that fits in memory comes near it.
pub const max_size = 1 << 40

// The last `pending_width` bits of `pending` belong in the byte `at`, which isn't full yet.
pub type Writer { bytes: List<u8>, at: Size = 0, pending: u64 = 0, pending_width: Leftover = 0 }
  claim @bit_count() <= 8 * @bytes.size
  claim ends_with(@bytes, @bit_count(), @pending, @pending_width)

type Leftover = Int where 0 <= it < 8

pub fn Writer.new() -> Writer { Writer { bytes: [] } }

pub fn Writer.bit_count(self) -> Int { 8 * @at + @pending_width }

// The stream's first bits are those that have been written. A writer's claims say what can be read
// from any such stream, so they go on holding whatever is written next.
pub spec fn Writer.begins(self, data: [u8]) -> Bool {
  opaque

  claim if result { @bit_count() <= 8 * data.size }

  @bit_count() <= 8 * data.size and are_alike(data, @bytes, @bit_count())
}

// How many more bits can be written without making room.
pub spec fn Writer.room(self) -> Int { 8 * @bytes.size - @bit_count() - 64 }

// Each write stores eight bytes, however few of them it fills.
pub inline fn Writer.make_room(edit self, bit_count: Size) {
  claim @room() >= bit_count
  claim @bit_count() == old @bit_count()
  claim every data: List<u8> {
    if @begins(data) { (old self).begins(data) }
  }

  needed = @at + bit_count / 8 + 16
  if needed > @bytes.size { @bytes.grow_to(needed + 256, 0) }
}

// This is for hot loops, which call `make_room` before they start. The value has to fit the width.
// If no bits are pending, what's stored is rubbish, but it's beyond the end.
pub inline fn Writer.put_in_room(edit self, value: u64, width: Width) {
  proved require @room() >= 0
  claim @room() == old @room() - width
  claim @bit_count() == old @bit_count() + width
  claim every data: List<u8> {
    if value >> width == 0 and @begins(data) {
      (old self).begins(data) and number_at(data, old @bit_count(), width) == value
    }
  }

  filled = @pending_width + width
  @pending = (@pending <<% width) | value
  @bytes.store_be64(@at, @pending <<% (-filled & 63))
  proof stored(@bytes, @at, @pending, filled)
  proof appended(old @bytes, @bytes, @at, old @pending, @pending_width, value, width)
  @at += filled >> 3
  @pending_width = filled & 7
}

pub inline fn Writer.put(edit self, value: Size, width: Width) {
  require value >> width == 0
  claim @bit_count() == old @bit_count() + width
  claim every data: List<u8> {
    if @begins(data) {
      (old self).begins(data) and number_at(data, old @bit_count(), width) == value
    }
  }

  @make_room(width)
  @put_in_room(u64(value), width)
}

// The format is written out in functions such as these, whose names end in `_at`. Each returns
// what's at a position, and where it ends, or none if that makes no sense. An encoder claims that
// what it was given is there, and a decoder that it returns what's there. So the one undoes the
// other.
pub spec fn field_at(data: [u8], at: Int, width: Int) -> (Int, Int)? {
  if at + width > 8 * data.size { return none }
  (number_at(data, at, width), at + width)
}

pub spec fn size_at(data: [u8], at: Int) -> (Int, Int)? {
  opaque

  claim if result is some((size, _)) { 0 <= size <= max_size }

  zeros = zeros_at(data, at, max_width)
  (number, end) = try field_at(data, at + zeros, zeros + 1)
  if zeros >= max_width or not (0 < number <= max_size + 1) { return none }
  (number - 1, end)
}

pub spec fn signed_at(data: [u8], at: Int) -> (Int, Int)? {
  (size, end) = try size_at(data, at)
  (if size % 2 == 0 { size / 2 } else { -(size / 2) - 1 }, end)
}

// Returns where its bits start, and where they end.
pub spec fn section_at(data: [u8], at: Int) -> (Int, Int)? {
  claim if result is some((start, end)) { start % 8 == 0 and 0 <= start <= end <= 8 * data.size }

  (size, next) = try size_at(data, at)
  start = (next + 7) / 8 * 8
  if start >= 0 and start + size <= 8 * data.size { (start, start + size) } else { none }
}

// Writes Elias's gamma code, in which 0 takes one bit, 1 and 2 take three, and so on.
pub fn Writer.put_size(edit self, size: Size) {
  require size <= max_size
  claim never panics
  claim @bit_count() > old @bit_count()
  claim every data: List<u8> {
    if @begins(data) {
      (old self).begins(data) and size_at(data, old @bit_count()) == (size, @bit_count())
    }
  } by {
    gamma_reads_back(data, old @bit_count(), size)
  }

  width = (size + 1).bit_width()
  @put(0, width - 1)
  @put(size + 1, width)
}

pub fn Writer.put_signed(edit self, number: Int) {
  require -(1 << 39) <= number <= 1 << 39
  claim never panics
  claim @bit_count() > old @bit_count()
  claim every data: List<u8> {
    if @begins(data) {
      (old self).begins(data) and signed_at(data, old @bit_count()) == (number, @bit_count())
    }
  }

  @put_size(2 * number.abs() - Int(number < 0))
}

// Adds another writer's bits, so that a reader can pass over them or read them side by side with
// others.
pub fn Writer.put_section(edit self, section: Writer) {
  require section.bit_count() <= max_size
  claim never panics
  claim every data: List<u8> {
    if @begins(data) {
      (old self).begins(data)
        and section_at(data, old @bit_count()) == (@bit_count() - section.bit_count(), @bit_count())
        and section.begins(data[(@bit_count() - section.bit_count()) / 8..])
    }
  }

  @put_size(section.bit_count())
  @put(0, (8 - @pending_width) % 8)
  @make_room(section.bit_count())
  spec aligned = self
  @bytes[@at..@at + section.at].copy_from(section.bytes[..section.at])
  @at += section.at
  spec copied = self
  rest = Int(section.pending & 0xff) % (1 << section.pending_width)
  @put(rest, section.pending_width)
  prove every data: List<u8> {
    if copied.begins(data)
        and @bit_count() <= 8 * data.size
        and number_at(data, copied.bit_count(), section.pending_width) == rest {
      aligned.begins(data) and section.begins(data[aligned.at..])
    }
  } by {
    section_is_copied(data, aligned, copied, section)
  }
}

// Fills the last byte with zeros.
pub fn Writer.finish(take self) -> List<u8> {
  claim never panics
  claim result.size == (old @bit_count() + 7) / 8 and (old self).begins(result)

  copy @bytes[..@at + Int(@pending_width > 0)]
}

// Returns at least `max_width` bits from a position, as the highest of a u64. There are zeros past
// the end, which `Reader.move_to` notices afterward.
pub inline fn peek(bytes: [u8], position: Size) -> u64 {
  claim word_matches(result, bytes, position, 57)

  at = position >> 3
  word = if at + 8 <= bytes.size { bytes.load_be64(at) } else { last_bytes(bytes, at) }
  proof loaded(bytes, at)
  proof stream.shift_matches(word, bytes, 8 * at, 64, position & 7)
  word <<% (position & 7)
}

inline fn last_bytes(bytes: [u8], at: Size) -> u64 {
  claim result == word_at(bytes, at)

  var word = u64(0)
  for i in at..at + 8 { word = (word <<% 8) | u64(bytes.get(i) else 0) }
  word
}

// Returns the highest bits of what `peek` gave.
pub inline fn leading(word: u64, width: Width) -> Size { Int(word >> 8 >> (max_width - width)) }

pub type Reader { pub readonly bytes: [u8], pub readonly position: Size }
  claim @position <= 8 * @bytes.size

pub fn Reader.new(bytes: [u8]) -> Reader { Reader { bytes, position: 0 } }

// It reads the same bytes, and hasn't gone back.
pub spec fn Reader.is_past(self, earlier: Reader) -> Bool {
  @bytes == earlier.bytes and @position >= earlier.position
}

// Goes on from where a hot loop that called `peek` has got to.
pub inline fn Reader.move_to(edit self, position: Int) fails Corrupt {
  if position > 8 * @bytes.size { fail Corrupt {} }
  @position = Size.of(position) else fail Corrupt {}
}

pub inline fn Reader.get(edit self, width: Width) -> Size fails Corrupt {
  claim succeeds == (old @position + width <= 8 * @bytes.size)
  claim @bytes == old @bytes
  claim if succeeds {
    result == number_at(@bytes, old @position, width) and @position == old @position + width
  }

  value = leading(peek(@bytes, @position), width)
  proof leads(peek(@bytes, @position), @bytes, @position, width)
  @move_to(@position + width)
  value
}

// Fails if the size is above `most`.
pub fn Reader.get_size(edit self, most: Int = max_size) -> Size fails Corrupt {
  claim @bytes == old @bytes
  claim if succeeds { result <= most and @position >= old @position }
  claim if size_at(@bytes, old @position) is some((size, end)) and size <= most {
    succeeds and result == size and @position == end
  }

  zeros = peek(@bytes, @position).leading_zeros()
  proof counts_zeros(peek(@bytes, @position), @bytes, @position)
  if zeros >= max_width { fail Corrupt {} }
  @move_to(@position + zeros)
  size = @get(zeros + 1) - 1
  if not (0 <= size <= most) { fail Corrupt {} }
  size
}

pub fn Reader.get_signed(edit self) -> Int fails Corrupt {
  claim if succeeds { -(1 << 40) <= result <= 1 << 40 }
  claim if signed_at(@bytes, old @position) is some((number, end)) {
    succeeds and result == number and @position == end
  }

  size = @get_size()
  if size % 2 == 0 { size / 2 } else { -(size / 2) - 1 }
}

// The positions of a section's first bit, and of the one after its last.
pub data Section { start: Size, end: Size }

pub fn Reader.skip_section(edit self) -> Section fails Corrupt {
  claim @bytes == old @bytes
    and if succeeds {
      old @position <= result.start <= result.end and result.end == @position
    }

  claim if section_at(@bytes, old @position) is some((start, end)) {
    succeeds and result.start == start and result.end == end
  }

  size = @get_size()
  @move_to(@position.round_up(8))
  start = @position
  @move_to(start + size)
  Section { start, end: @position }
}

// Fails unless the reader is in the last byte that the writer wrote.
pub fn Reader.finish(self) fails Corrupt {
  if (@position + 7) / 8 != @bytes.size { fail Corrupt {} }
}
