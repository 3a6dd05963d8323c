fn expect_routes_reach_their_bytes(census: Census) {
  tree = CodeTree(census)
  routes = tree.routes()
  for byte, width in census.widths {
    if width == 0 { continue }
    route = routes[byte]
    var node = 0
    for place in reverse 0..route.count {
      node = tree.children[node][Int((route.turns >> place) & 1)]
    }

    expect node == first_leaf + byte
  }
}

test "each byte's route leads to its leaf" (census: Census) {
  expect_routes_reach_their_bytes(census)
}

test "each byte's route leads to its leaf in the most lopsided trees" {
  var census = Census.of("")
  for byte, edit width in census.widths { width = (byte + 1).clamp(1, max_count_width) }
  expect_routes_reach_their_bytes(census)
  for byte, edit width in census.widths { width = max(max_count_width - byte, 1) }
  expect_routes_reach_their_bytes(census)
}

test "commoner bytes take fewer turns" {
  tree = CodeTree(Census.of("e".repeat(64) + "t".repeat(16) + "q"))
  expect ['e', 't', 'q'].map(byte => tree.routes()[u8(byte)].count) == [1, 2, 3]
}

test "a census comes back" (text: List<u8>) {
  var encoder = Encoder()
  Census.of(text).put(edit encoder)
  coded = encoder.finish()
  var decoder = Decoder(coded)
  expect Census.get(edit decoder) == Census.of(text)
}
