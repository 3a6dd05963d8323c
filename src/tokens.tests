fn Tokenized.bytes_of(self, word: Word) -> List<u8> {
  copy @padded[word.start()..word.start() + word.size()]
}

fn pieces(text: [u8]) -> List<List<u8>> {
  found = cut(text) else panic("too many words")
  found.tokens.map(token => found.bytes_of(found.words[token]))
}

// The plain version of what the decoder does.
fn expect_tokens_spell(text: [u8]) {
  found = cut(text) else panic("too many words")
  var joined = List<u8>(), was_spaced = false, seen = 0
  for token in found.tokens {
    word = found.words[token]
    if was_spaced and found.is_spaced(word) { joined.push(' ') }
    joined.extend(found.bytes_of(word))
    was_spaced = found.is_spaced(word)
    expect token <= seen
    seen = max(seen, Int(token) + 1)
  }

  expect joined == text and seen == found.words.size
}

test "words, what's between them, and characters without spaces are tokens" {
  expect pieces("Who's there, мой друг?\n\u{1}k\n今夜 ไป").map(piece => piece.utf8_lossy())
    == ["Who's", "there", ", ", "мой", "друг", "?\n\u{1}k\n", "今", "夜", " ", "ไ", "ป"]
}

test "a word that comes again has the same number" {
  expect cut("to be or not to be")?.tokens == [0, 1, 2, 3, 0, 1]
}

test "any bytes are spelled by their tokens" (text: List<u8>) { expect_tokens_spell(text) }

// Random bytes seldom look like words, so texts are also made from these.
type Piece = word | russian | chinese | thai | lead | space | mark | zero | long_word | long_gap

fn Piece.bytes(self) -> List<u8> {
  match self {
    :word => concat(["ab"])
    :russian => concat(["да"])
    :chinese => concat(["今"])
    :thai => concat(["ป"])
    :lead => [0xe4]
    :space => [' ']
    :mark => [1]
    :zero => [0]
    :long_word => List.filled(31, u8('x'))
    :long_gap => List.filled(31, u8('-'))
  }
}

test "any mix of pieces is spelled by its tokens, at the start or across two batches" (
  mix: List<Piece>,
  is_late: Bool,
) {
  before = if is_late { "a ".repeat(windows_at_once * stride / 2 - 10) } else { "" }
  expect_tokens_spell(concat([before, mix.flat_map(piece => piece.bytes())]))
}

test "words that all have the same hash are spelled by their tokens" {
  expect_tokens_spell(List.filled_by(200, i => "aaaaaaaa{(i % 50).zero_pad(2)}aaaaaaaa").join(" "))
}

test "a text with too many words is refused" {
  expect cut(List.filled_by(max_words + 1, i => "{i}").join(" ")) is none
}
