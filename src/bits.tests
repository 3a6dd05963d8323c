test "values of any width come back" (values: List<(u64, Width)>) {
  var writer = Writer()
  for (value, width) in values { writer.put(leading(value, width), width) }
  expect writer.bit_count() == values.sum(value => value.1)
  coded = writer.finish()

  var reader = Reader(coded)
  for (value, width) in values { expect reader.get(width) == leading(value, width) }
  expect reader.finish() succeeds
}

test "sizes and signed numbers come back" (numbers: List<(u32, i32)>) {
  var writer = Writer()
  for (size, signed) in numbers {
    writer.put_size(size)
    writer.put_signed(signed)
  }

  coded = writer.finish()
  var reader = Reader(coded)
  for (size, signed) in numbers {
    expect reader.get_size() == size and reader.get_signed() == signed
  }
}

test "a section can be passed over, and read later" (before: u32, inside: u32, after: u32) {
  var writer = Writer(), section = Writer()
  section.put_size(inside)
  writer.put_size(before)
  writer.put_section(section)
  writer.put_size(after)
  coded = writer.finish()

  var reader = Reader(coded)
  expect reader.get_size() == before
  found = reader.skip_section()
  expect reader.get_size() == after
  reader.move_to(found.start)
  expect reader.get_size() == inside and reader.position == found.end
}

test "reading too much or too little is noticed" {
  var reader = Reader([0x20, 0])
  expect reader.finish() fails Corrupt {}
  expect reader.get_size(most: 2) fails Corrupt {}
  expect reader.get_size() fails Corrupt {}
  expect reader.get(12) fails Corrupt {}
}
