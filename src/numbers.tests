fn encoded(numbers: [Number]) -> List<u8> {
  var writer = Writer()
  put(edit writer, numbers)
  writer.finish()
}

fn decoded(coded: [u8], count: Size) -> List<Number> {
  var reader = Reader(coded)
  numbers = get(edit reader, count)
  reader.finish()
  numbers
}

fn expect_round_trip(numbers: [Number]) {
  expect decoded(encoded(numbers), numbers.size) == numbers
  expect 8 * encoded(numbers).size >= numbers.sum(number => plain_digits(number))
}

test "numbers come back" (numbers: List<Number>) { expect_round_trip(numbers) }

test "numbers come back among runs of zeros, across several batches" (runs: List<(u8, Number)>) {
  var numbers: List<Number> = List.filled(batch_size - 100, 0)
  for (zeros, number) in runs {
    numbers.grow_by(zeros, 0)
    numbers.push(number)
  }

  expect_round_trip(numbers)
}

test "the least and greatest number of every width come back" {
  for width in 0..30 {
    least = 1 << width
    expect_round_trip([least, -least, 2 * least - 1, 1 - 2 * least])
  }
}

test "a small number that keeps coming costs almost nothing" {
  number: Number = each(0, 1, -7)
  expect encoded(List.filled(1000, number)).size <= 4
}

test "numbers come back as bytes, unless one doesn't fit" (bytes: List<u8>, last: Number) {
  numbers: List<Number> =
    List.filled(batch_size - 3, Number(1)) + bytes.map(byte => Number(byte)) + [last]
  coded = encoded(numbers)
  var reader = Reader(coded)
  if 0 <= last < 256 {
    expect get_bytes(edit reader, numbers.size) == numbers.map(number => u8(number))
  } else {
    expect get_bytes(edit reader, numbers.size) fails Corrupt {}
  }
}

type Count = Int where 0 <= it <= 2 * max_cues

test "bytes that no encoder wrote don't panic or fill the memory" (coded: List<u8>, count: Count) {
  numbers = decoded(coded, count) catch _ { [] }
  expect numbers.size <= batch_size * coded.size
}
