fn codewords_of(counts: [u32]) -> List<Codeword> {
  var codewords = List.filled(max(counts.size, 1), Codeword { bits: 0, length: 0 })
  Code.of(counts).fill_codewords(edit codewords)
  codewords
}

fn expect_codewords_lead_to_their_symbols(counts: [u32]) {
  var writer = Writer()
  Code.of(counts).put(edit writer)
  coded = writer.finish()
  var reader = Reader(coded)
  code = Code.get(edit reader, max(counts.size, 1))
  var table = List.filled(1 << code.longest, (0, 0))
  code.fill_table(edit table, (symbol, length) => (Int(symbol), Int(length)))

  for symbol, codeword in codewords_of(counts) {
    if counts.get(symbol) is none | some(0) { continue }
    spare = code.longest - codeword.length
    for rest in 0..1 << spare {
      expect table[(Int(codeword.bits) << spare) + rest] == (symbol, Int(codeword.length))
    }
  }
}

test "each symbol's codeword leads back to it" (counts: List<u32>) {
  expect_codewords_lead_to_their_symbols(counts.first_items(max_symbols))
}

test "each symbol's codeword leads back to it in the most lopsided codes" {
  size = each(12, 33, 500, max_symbols)
  expect_codewords_lead_to_their_symbols(List.filled_by(size, i => u32(1) << max(31 - i, 0)))
}

// The plain version joins the two lightest weights until one is left.
fn least_bits(counts: [u32]) -> Int {
  var weights = counts.filter(count => count > 0).map(count => Int(count)), total = 0
  while weights.size > 1 {
    weights.sort()
    joined = weights.remove(0) + weights.remove(0)
    weights.push(joined)
    total += joined
  }

  total
}

test "no code is shorter, if none of its codewords had to be cut" (any_counts: List<u16>) {
  counts = any_counts.first_items(max_length + 1).map(count => u32(count))
  codewords = codewords_of(counts)
  expect List.filled_by(counts.size, i => Int(counts[i]) * codewords[i].length).sum()
    == least_bits(counts)
}

test "a code with too few or too many codewords is refused" {
  lengths: List<Length> = each([1], [1, 2], [1, 1, 1], [0, 1])
  members = List.filled_by(lengths.size, symbol => Member { symbol, length: lengths[symbol] })
  var writer = Writer()
  Code { members, longest: 2 }.put(edit writer)
  coded = writer.finish()
  var reader = Reader(coded)
  expect Code.get(edit reader, 3) fails Corrupt {}
}
