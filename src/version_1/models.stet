// Models that learn what to expect from what they have coded. A decoder's model sees the same
// values as the encoder's did, so nothing about it needs to be stored.

import ./range_coder { Bit, Chance, Decoder, Encoder }

const even_chance = 32_768

// No bit is ever taken as more certain than this, which bounds how much a byte can decode to.
const least_chance = 32
const memory = 250

pub type Flag { chance: Chance = even_chance, seen: Seen = 0 }
type Seen = Int where 0 <= it <= memory

pub fn Flag.new() -> Flag { Flag {} }

pub fn Flag.put(edit self, edit encoder: Encoder, is_set: Bool) {
  encoder.put(Int(is_set), @chance)
  @learn(Int(is_set))
}

pub fn Flag.get(edit self, edit decoder: Decoder) -> Bool {
  bit = decoder.get(@chance)
  @learn(bit)
  bit == 1
}

// The chance is the average of the bits so far, until there are enough to start forgetting.
fn Flag.learn(edit self, bit: Bit) {
  target = if bit == 1 { 65_536 - least_chance } else { least_chance }
  @chance += (target - @chance) / (@seen + 2)
  if @seen < memory { @seen += 1 }
}

pub type Number = Int where -(1 << 32) < it < 1 << 32

// A number is coded as whether it's zero, its sign, how many binary digits it has, and those
// digits. Only the leading digits follow any pattern, so the others take a whole bit each.
pub type Numbers {
  is_zero: Flag,
  is_negative: Flag,
  widths: [[Flag; 1 << width_bits]; 2],
  leading_digits: [[Flag; 1 << learned_digits]; 1 << width_bits],
}

const width_bits = 5
const learned_digits = 3

pub fn Numbers.new() -> Numbers {
  Numbers {
    is_zero: Flag(),
    is_negative: Flag(),
    widths: [[Flag(); 1 << width_bits]; 2],
    leading_digits: [[Flag(); 1 << learned_digits]; 1 << width_bits],
  }
}

pub fn Numbers.put(edit self, edit encoder: Encoder, number: Number) {
  @is_zero.put(edit encoder, number == 0)
  if number == 0 { return }
  @is_negative.put(edit encoder, number < 0)

  // The first digit is always 1, so it isn't counted or stored.
  magnitude = number.abs()
  width = magnitude.bit_width() - 1
  put_tree(edit @widths[Int(number < 0)], edit encoder, width, width_bits)
  plain_digits = max(width - learned_digits, 0)
  leading = magnitude >> plain_digits
  put_tree(edit @leading_digits[width], edit encoder, leading, width - plain_digits)
  for place in reverse 0..plain_digits { encoder.put((magnitude >> place) & 1, even_chance) }
}

pub fn Numbers.get(edit self, edit decoder: Decoder) -> Number {
  if @is_zero.get(edit decoder) { return 0 }
  is_negative = @is_negative.get(edit decoder)

  width = get_tree(edit @widths[Int(is_negative)], edit decoder, width_bits) - (1 << width_bits)
  plain_digits = max(width - learned_digits, 0)
  var magnitude = get_tree(edit @leading_digits[width], edit decoder, width - plain_digits)
  for done in 0..plain_digits {
    invariant 0 <= magnitude < 2 << (learned_digits + done)

    magnitude = 2 * magnitude + decoder.get(even_chance)
  }

  if is_negative { -magnitude } else { magnitude }
}

// Codes the last `count` binary digits, each with a flag that's chosen by the ones before it.
fn put_tree(edit flags: [Flag], edit encoder: Encoder, digits: Size, count: Size) {
  var node = 1
  for place in reverse 0..count {
    bit = (digits >> place) & 1
    flags[node].put(edit encoder, bit == 1)
    node = 2 * node + bit
  }
}

// Returns the digits, with a 1 before them.
fn get_tree(edit flags: [Flag], edit decoder: Decoder, count: Size) -> Size {
  require count <= width_bits, 1 << count <= flags.size
  claim 1 << count <= result < 2 << count

  var node = 1
  for done in 0..count {
    invariant 1 << done <= node < 2 << done

    node = 2 * node + Int(flags[node].get(edit decoder))
  }

  node
}
