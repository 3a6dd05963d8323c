fn encoded(numbers: [Number]) -> List<u8> {
  var encoder = Encoder(), model = Numbers()
  for number in numbers { model.put(edit encoder, number) }
  encoder.finish()
}

fn expect_round_trip(numbers: [Number]) {
  coded = encoded(numbers)
  var decoder = Decoder(coded), model = Numbers()
  for number in numbers { expect model.get(edit decoder) == number }
  expect decoder.finish() succeeds
}

test "numbers come back" (numbers: List<Number>) { expect_round_trip(numbers) }

test "the least and greatest number of every width come back" {
  for width in 0..32 {
    least = 1 << width
    expect_round_trip([least, -least, 2 * least - 1, 1 - 2 * least])
  }
}

test "a number that keeps coming costs almost nothing" {
  number: Number = each(0, 1, -13)
  expect encoded(List.filled(1000, number)).size <= 16
}
