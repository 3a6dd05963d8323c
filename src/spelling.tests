// Returns how many bytes the words took.
fn expect_round_trip(text: [u8]) -> Size {
  found = tokens.cut(text) else panic("too many words")
  var writer = Writer()
  put(edit writer, found)
  coded = writer.finish()
  var reader = Reader(coded)
  spelled = get(edit reader, 2 * text.size)
  expect spelled.pieces.size == found.words.size
  for i, word in found.words {
    piece = spelled.pieces[i]
    space = if found.is_spaced(word) { " " } else { "" }
    expect spelled.bytes[piece.start..piece.start + piece.size]
      == concat([found.padded[word.start()..word.start() + word.size()], space])
    expect piece.starts_spaced == found.is_spaced(word)
  }

  coded.size
}

test "the words of any bytes come back" (text: List<u8>) { _ = expect_round_trip(text) }

test "any bytes come back among words of a script's page" (noise: List<u8>, script: u8) {
  words = ["да нет ёж мой", "ναι όχι ώρα", "हाँ नहीं मेरे", "ไปไหนมา", "どこへ"][script % 5]
  _ = expect_round_trip(concat([words, noise, words]))
}

test "a letter costs about the same in any script" {
  sizes = ["abcdefgh", "абвгдежз", "कखगघचछजझ"].map(alphabet => {
    chars = alphabet.char_list()
    words = List.filled_by(512, i => "{chars[i / 64]}{chars[i / 8 % 8]}{chars[i % 8]}")
    expect_round_trip(words.join(" "))
  })

  expect sizes.all(size => size < sizes[0] + 8)
}
