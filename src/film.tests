fn expect_round_trip(files: [File]) {
  expect unpack(pack(files)) == files.map(file => Outcome.restored(file))
}

test "any files come back exactly" (contents: List<List<u8>>) {
  expect_round_trip(List.filled_by(contents.size, i => File {
    name: i.zero_pad(6),
    contents: contents[i],
  }))
}
