import random

// Returns how many bytes they took.
fn expect_round_trip(symbols: [Symbol], contexts: Int) -> Size {
  var writer = Writer()
  put(edit writer, symbols, (symbol, _) => symbol % contexts)
  coded = writer.finish()
  var reader = Reader(coded)
  expect get(edit reader, symbols.size) == symbols
  expect reader.finish() succeeds
  coded.size
}

test "symbols come back" (symbols: List<Symbol>, contexts: u8) {
  _ = expect_round_trip(symbols, Int(contexts) + 1)
}

test "symbols come back in lanes, however many are left over" {
  size = least_size_for_lanes + each(-1..=lane_count * burst)
  var rng = random.new(size)
  symbols = List.filled_by(size, _ => Symbol(rng.below(1 + rng.below(alphabet_size))))
  _ = expect_round_trip(symbols, 1 + size % 5 * 30)
}

test "a symbol that always follows the one before costs nothing" {
  cycle = List.filled_by(8000, i => Symbol(i % 16))
  expect expect_round_trip(cycle, 1) > 4000

  // Context 0 also has each lane's first symbol, so there a sixteenth of the symbols take a bit.
  expect expect_round_trip(cycle, 16) < 500 / 8 + 60
}

test "forged symbols are refused or come out, and never panic" {
  var rng = random.new(1), writer = Writer()
  symbols = List.filled_by(each(100, 1100), _ => Symbol(rng.below(1 + rng.below(6))))
  put(edit writer, symbols, (symbol, _) => symbol)
  coded = writer.finish()
  for bit in 0..8 * 40 {
    var forged = copy coded
    forged[bit / 8] ^= u8(1) << (bit % 8)
    var reader = Reader(forged)
    found = get(edit reader, 2000) catch _ { [] }
    expect found.size <= 2000
  }
}
