// A binary arithmetic coder, which spends less than a bit on a bit that was expected.
//
// Both sides keep a range of 32-bit codes. Each bit narrows it in proportion to the bit's chance,
// and a leading byte is written as soon as the range's ends agree on it.

import /src/bits { Corrupt }

// The chance that a bit is 1, in 65,536ths.
pub type Chance = Int where 0 < it < 65_536
pub type Bit = Int where 0 <= it <= 1

// The decoder looks this many bytes past the encoder's last, and sees zeros there.
const lookahead = 3

type Range { low: u32 = 0, high: u32 = 0xffff_ffff } where low < high

// Codes up to this one stand for a 1, and those above it for a 0.
inline fn Range.middle(self, chance: Chance) -> u32 {
  // Both bits always have a code, however unlikely one of them is.
  claim @low <= result < @high

  @low + u32((Int(@high - @low) * chance) >> 16)
}

// Keeps the bit's side of the middle, and passes on each leading byte that this settles.
inline fn Range.narrowed(self, middle: u32, bit: Bit, settled: fn(u8)) -> Range {
  proved require @low <= middle < @high

  var low = if bit == 1 { @low } else { middle + 1 }, high = if bit == 1 { middle } else { @high }
  while low >> 24 == high >> 24 {
    invariant low <= high
    decreases 0xffff_ffff - (high - low)

    settled(u8(low >> 24))
    (low, high) = ((low & 0xff_ffff) << 8, ((high & 0xff_ffff) << 8) + 0xff)
  }

  Range { low, high }
}

pub type Encoder { range: Range, output: List<u8> }

pub fn Encoder.new() -> Encoder { Encoder { range: Range {}, output: [] } }

pub inline fn Encoder.put(edit self, bit: Bit, chance: Chance) {
  @range = @range.narrowed(@range.middle(chance), bit, byte => @output.push(byte))
}

pub fn Encoder.finish(take self) -> List<u8> {
  // The ends differ in their leading byte, so this one is in the range when zeros follow it.
  @output.push(u8(@range.high >> 24))
  take @output
}

pub type Decoder { range: Range, code: u32, input: [u8], position: Size }

pub fn Decoder.new(input: [u8]) -> Decoder {
  var decoder = Decoder { range: Range {}, code: 0, input, position: 0 }
  for _ in 0..=lookahead { decoder.read_byte() }
  decoder
}

// This can't fail, to keep it fast. A loop over a count from the input has to call
// `check_not_past_end`.
pub inline fn Decoder.get(edit self, chance: Chance) -> Bit {
  middle = @range.middle(chance)
  bit = Int(@code <= middle)
  range = @range
  @range = range.narrowed(middle, bit, _ => @read_byte())
  bit
}

pub fn Decoder.check_not_past_end(self) fails Corrupt {
  if @position > @input.size + lookahead { fail Corrupt {} }
}

// Fails unless the decoder has read just what the encoder wrote.
pub fn Decoder.finish(self) fails Corrupt {
  if @position != @input.size + lookahead { fail Corrupt {} }
}

inline fn Decoder.read_byte(edit self) {
  @code = (@code <<% 8) | u32(@input.get(@position) else 0)

  // One byte too far is enough to tell that the input has run out.
  if @position <= @input.size + lookahead { @position += 1 }
}
