test "bits come back, whatever their chances" (bits: List<(Bit, Chance)>) {
  var encoder = Encoder()
  for (bit, chance) in bits { encoder.put(bit, chance) }
  coded = encoder.finish()

  var decoder = Decoder(coded)
  for (bit, chance) in bits { expect decoder.get(chance) == bit }
  expect decoder.finish() succeeds
}

test "a bit costs what its chance says" {
  (chance, size) = each((32_768, 1000), (16_384, 2000), (61_858, 83), (1, 16_000))
  var encoder = Encoder()
  for _ in 0..8000 { encoder.put(1, chance) }
  expect (encoder.finish().size - size).abs() <= 1
}

test "reading too much or too little is noticed" {
  var decoder = Decoder([1, 2, 3])
  expect decoder.finish() fails Corrupt {}
  expect decoder.check_not_past_end() succeeds
  for _ in 0..32 { _ = decoder.get(32_768) }
  expect decoder.check_not_past_end() fails Corrupt {}
}
