test "values of any width come back" (values: List<(u64, Width)>) {
  var writer = Writer()
  for (value, width) in values { writer.put(leading(value, width), width) }
  expect writer.bit_count() == values.sum(value => value.1)
  coded = writer.finish()

  var reader = Reader(coded)
  for (value, width) in values { expect reader.get(width) == leading(value, width) }
  expect reader.finish() succeeds
}

test "sizes and signed numbers come back" (numbers: List<(u32, i32)>) {
  var writer = Writer()
  for (size, signed) in numbers {
    writer.put_size(size)
    writer.put_signed(signed)
  }

  coded = writer.finish()
  var reader = Reader(coded)
  for (size, signed) in numbers {
    expect reader.get_size() == size and reader.get_signed() == signed
  }
}

test "reading too much or too little is noticed" {
  var reader = Reader([0x20, 0])
  expect reader.finish() fails Corrupt {}
  expect reader.get_size(most: 2) fails Corrupt {}
  expect reader.get_size() fails Corrupt {}
  expect reader.get(12) fails Corrupt {}
}
