// Divides many numbers by the same one, with a multiplication in place of each division.

pub type Dividend = Int where 0 <= it < 1 << 42

// The reciprocal is 2^63 / the divisor, rounded up. That adds under 2^-21 to a quotient, which is
// too little to reach the next whole number.
pub type Divisor { reciprocal: u64, pub readonly value: ProofOnly<Int> } where reciprocal <= 1 << 63
  claim 1 <= @value <= 1 << 20
  claim 1 << 63 <= @reciprocal * @value < (1 << 63) + @value

pub fn Divisor.new(divisor: Int) -> Divisor {
  require 1 <= divisor <= 1 << 20
  claim result.value == divisor

  Divisor { reciprocal: (u64(1) << 63).ceil_div(u64(divisor)), value: proof_only(divisor) }
}

pub inline fn Divisor.divide(self, dividend: Dividend) -> Dividend {
  claim result == dividend / @value

  Int(u64(2 * dividend).mul_high(@reciprocal))
}
