test "an order that would lose a cue is refused" {
  var encoder = Encoder(), jumps = Numbers()
  jumps.put(edit encoder, 0)
  jumps.put(edit encoder, each(-2, -1, 1))
  coded = encoder.finish()
  var decoder = Decoder(coded)
  expect get(edit decoder, List.filled(2, Cue { start: 0, end: 1 })) fails Corrupt {}
}
