type Small = Int where 1 <= it <= 1 << 20

test "a divisor agrees with plain division" (dividend: Dividend, divisor: Small) {
  multiple = dividend - dividend % divisor
  for near in [dividend, multiple, max(multiple - 1, 0)] {
    expect Divisor(divisor).divide(near) == near / divisor
  }
}
